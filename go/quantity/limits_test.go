package quantity

// These tests are of the figures that README.md warns of, which follow the rules but weren't meant.

import (
	"testing"
)

func TestAWordForARateIsTurnedOverBelowTheLine(t *testing.T) {
	checkText(t, sampleTable(t, defined("pa", "1 per yr")), "1.7 kg CO2e/m2", "5 kg CO2e per m2 pa", "kg CO2e/m2", "3 yr")
}

func TestPlainUnitsLinkWhateverTheyWereMeantFor(t *testing.T) {
	table := sampleTable(t)
	if got, err := table.Read("500 L diesel", "kg CO2e", "10 kWh/L diesel", grid); err != nil || got.Text != "1000 kg CO2e" {
		t.Errorf("got %+v, %v", got, err)
	}
	if got, err := table.Read("500 L diesel", "kg CO2e", "10 kWh diesel/L diesel", grid); !isRefusal(err, InEntry, DifferentDimension) {
		t.Errorf("got %+v, %v", got, err)
	}
}
