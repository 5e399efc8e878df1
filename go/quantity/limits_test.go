package quantity

// These tests are of the figures that README.md warns of, which follow the rules but weren't meant.

import (
	"testing"
)

func TestAWordForARateIsTurnedOverBelowTheLine(t *testing.T) {
	checkText(t, sampleTable(t, defined("pa", "1 per yr")), "1.7 kg CO2e/m2", "5 kg CO2e per m2 pa", "kg CO2e/m2", "3 yr")
}

func TestPlainUnitsLinkWhateverTheyWereMeantFor(t *testing.T) {
	table := sampleTable(t)
	checkText(t, table, "1000 kg CO2e", "500 L diesel", "kg CO2e", "10 kWh/L diesel", grid)
	checkRefused(t, table, InEntry, DifferentDimension, "500 L diesel", "kg CO2e", "10 kWh diesel/L diesel", grid)
}
