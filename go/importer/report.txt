Alder: "1.2 kt CO2e" -> 1200 t CO2e
    × 1000000 = 1200000 kg of CO2e  [1 kt = 1000000 kg]
    × 1/1000 = 1200 t CO2e  [1 t = 1000 kg]
Birch: "340 g per kWh" -> 94.4 kg CO2e/GJ (exactly 850/9)
    × 1 = 340 g CO2e/kWh  ['g/kWh' is taken as 'g CO2e/kWh', since that's what was asked for]
    × 1/1000 = 17/50 kg of CO2e per kWh  [1 g = 1/1000 kg, 1 kWh = 1 kWh]
    × 2500/9 = 850/9 kg CO2e/GJ  [1 kg = 1 kg, 1 GJ = 2500/9 kWh]
Cedar: "12,500 US gal diesel" -> 126.81 t CO2e (exactly 31702823691/250000000)
    × 473176473/125000000000 = 473176473/10000000 m^3 of diesel  [1 US gal = 473176473/125000000000 m^3]
    × 2680 = 31702823691/250000 kg of CO2e  [multiplied by 2.68 kg CO2e/L diesel]
    × 1/1000 = 31702823691/250000000 t CO2e  [1 t = 1000 kg]
Damson: "4.5 tCH₄" -> 126 t CO2e
    × 1000 = 4500 kg of CH4  [1 t = 1000 kg]
    × 28 = 126000 kg of CO2e  [multiplied by 28 kg CO2e/kg CH4]
    × 1/1000 = 126 t CO2e  [1 t = 1000 kg]
Elm: "62 gCO2e per tonne-km" -> 0.062 kg CO2e/tkm
    × 1/1000000000 = 31/500000000 kg of CO2e per kg × m  [1 g = 1/1000 kg, 1 tonne = 1000 kg, 1 km = 1000 m]
    × 1000000 = 31/500 kg CO2e/tkm  [1 kg = 1 kg, 1 tkm = 1000000 kg × m]
Fir: "80 tons CO2e" -> ambiguous: 'tons' could mean tonne or short ton or long ton
Gorse: "15 t N2O" -> different substance: 't N2O' doesn't fit 't CO2e': no factor converts mass of N2O into mass of CO2e
Hazel: "900 MWh" -> different dimension: 'MWh' doesn't fit 't CO2e': no factor converts energy into mass of CO2e
Ivy: "10.5 t diesel" -> 33.5 t CO2e
    × 1000 = 10500 kg of diesel  [1 t = 1000 kg]
    × 1/840 = 25/2 m^3 of diesel  [divided by 0.84 kg diesel/L diesel]
    × 2680 = 33500 kg of CO2e  [multiplied by 2.68 kg CO2e/L diesel]
    × 1/1000 = 67/2 t CO2e  [1 t = 1000 kg]
Juniper: "12,500 US GAL DIESEL" -> 126.81 t CO2e (exactly 31702823691/250000000)
    × 473176473/125000000000 = 473176473/10000000 m^3 of diesel  [1 US gal = 473176473/125000000000 m^3]
    × 2680 = 31702823691/250000 kg of CO2e  [multiplied by 2.68 kg CO2e/L diesel]
    × 1/1000 = 31702823691/250000000 t CO2e  [1 t = 1000 kg]
