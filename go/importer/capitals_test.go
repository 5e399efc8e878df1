package main

// These tests read entries whatever their capitals, with the importer's sample table.

import "testing"

func TestMTAndMgAreTheTonne(t *testing.T) {
	table := sampleTable(t)
	for entry, want := range map[string]string{
		"5 MT CO2e": "5 t CO2e",
		"5 Mg CO2e": "5 t CO2e",
		"5 Mt CO2e": "5000000 t CO2e",
		"5 mg CO2e": "0.000000005 t CO2e",
	} {
		if got, err := table.Read(entry, "t CO2e"); err != nil || got.Text != want {
			t.Errorf("%q: got %+v, %v", entry, got, err)
		}
	}
}
