supplier,entry,unit,factors
Alder,1.2 kt CO2e,t CO2e,
Birch,340 g per kWh,kg CO2e/GJ,
Cedar,"12,500 US gal diesel",t CO2e,2.68 kg CO2e/L diesel;28 kg CO2e/kg CH4
Damson,4.5 tCH₄,t CO2e,2.68 kg CO2e/L diesel;28 kg CO2e/kg CH4
Elm,62 gCO2e per tonne-km,kg CO2e/tkm,
Fir,80 tons CO2e,t CO2e,
Gorse,15 t N2O,t CO2e,28 kg CO2e/kg CH4
Hazel,900 MWh,t CO2e,
Ivy,10.5 t diesel,t CO2e,2.68 kg CO2e/L diesel;0.84 kg diesel/L diesel
Juniper,"12,500 US GAL DIESEL",t CO2e,2.68 kg CO2e/L diesel
