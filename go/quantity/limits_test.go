package quantity

// These tests are of the figures that README.md warns of, which follow the rules but weren't meant.

import (
	"testing"
)

func TestAWordForARateIsTurnedOverBelowTheLine(t *testing.T) {
	checkText(t, sampleTable(t, defined("pa", "1 per yr")), "1.7 kg CO2e/m2", "5 kg CO2e per m2 pa", "kg CO2e/m2", "3 yr")
}

func TestPlainUnitsLinkWhateverTheyWereMeantFor(t *testing.T) {
	table := sampleTable(t)
	checkText(t, table, "1000 kg CO2e", "500 L diesel", "kg CO2e", "10 kWh/L diesel", grid)
	checkRefused(t, table, InEntry, DifferentDimension, "500 L diesel", "kg CO2e", "10 kWh diesel/L diesel", grid)
}

func TestAMultiplierStaysOnItsSideOfTheLine(t *testing.T) {
	checkText(t, sampleTable(t), "0.005 t CO2e/yr", "5 t CO2e/yr (thousand)", "t CO2e/yr")
}

func TestAnMThatIsNotTheFirstWordIsAMetre(t *testing.T) {
	checkText(t, sampleTable(t), "5000 t CO2e/tkm", "5 t CO2e per M tonnes", "t CO2e/tkm")
}

func TestAnExactWordIsTrustedAmongCapitals(t *testing.T) {
	checkText(t, sampleTable(t), "500000000 L diesel", "500 ML DIESEL", "L diesel")
}

func TestAListedWordHidesAPower(t *testing.T) {
	table := sampleTable(t, Unit{Name: "m2", Spellings: list("m2"), Definition: "1 m^2", Prefixes: list("kilo")})
	checkText(t, table, "5000 m2", "5 km2", "m2")
	checkText(t, table, "5000000 m2", "5 km²", "m2")
}

func TestAChainCanGiveJustOneGas(t *testing.T) {
	table, factors := sampleTable(t), list("2.63 kg CO2/L diesel", "0.1 g CH4/L diesel", warming)
	checkText(t, table, "0.002800 t CO2e", "1000 L diesel", "t CO2e", factors...)
	checkRefused(t, table, InFactor, SeveralFactors, "1000 L diesel", "t CO2e", append(factors, "1 kg CO2e/kg CO2")...)
}
