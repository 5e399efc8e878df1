package main

// These tests are of wording that could give a wrong figure, with the importer's sample table.

import (
	"math/big"
	"strings"
	"testing"

	"quantity.example/quantity"
)

func defined(spelling, definition string) quantity.Unit {
	return quantity.Unit{Name: spelling, Spellings: list(spelling), Definition: definition}
}

func checkText(t *testing.T, table *quantity.Table, want, entry, expected string, factors ...string) {
	t.Helper()
	if got, err := table.Read(entry, expected, factors...); err != nil || got.Text != want {
		t.Errorf("%q as %q: got %+v, %v, want %s", entry, expected, got, err, want)
	}
}

// checkBadUnit checks that the entry is at fault, and returns the message.
func checkBadUnit(t *testing.T, table *quantity.Table, entry, expected string, factors ...string) string {
	t.Helper()
	got, err := table.Read(entry, expected, factors...)
	if !isRefusal(err, quantity.InEntry, quantity.BadUnit) {
		t.Errorf("%q as %q: got %+v, %v", entry, expected, got, err)
		return ""
	}
	return err.Error()
}

func TestAMillionIsNotReadAsAMetre(t *testing.T) {
	table := sampleTable(t)
	for _, entry := range list("1.2M tonnes", "1.2m tonnes", "1.2 M t", "1.2 m·t", "1.2 (M) TONNES", "1.2M CO2e tonnes") {
		checkBadUnit(t, table, entry, "t CO2e", "62 g CO2e/tkm")
		message := checkBadUnit(t, table, entry, "tkm")
		if !strings.Contains(message, "write 'million'") || !strings.Contains(message, "put the length last") {
			t.Errorf("%q: got the message %q", entry, message)
		}
	}
	checkText(t, sampleTable(t, defined("M", "1e6")), "1200000 t", "1.2M tonnes", "t")
	checkBadUnit(t, sampleTable(t, defined("M", "1e6")), "1.2m tonnes", "tkm")
}

func TestAnyOtherMetreIsRead(t *testing.T) {
	table := sampleTable(t)
	checkText(t, table, "0.0012 tkm", "1.2 t m", "tkm")
	checkText(t, table, "0.500 km", "500 M", "km")
	checkText(t, table, "0.005 km/h", "5 m h-1", "km/h")
	checkText(t, table, "0.005 km/t h", "5 m per t h", "km/t h")
	checkText(t, table, "40000 L water", "40 M3 Water", "L water")
	checkText(t, table, "0.0012 tkm", "1.2 m^1 t", "tkm")
	checkText(t, table, "0.0012 tkm", "1.2 metre t", "tkm")
	checkText(t, table, "5 m water t", "5 mwater t", "m water t")

	// The office's own texts may have the length first.
	checkText(t, table, "1200 m t", "1.2 tkm", "m t")
	checkText(t, table, "2 m t/h", "1 EUR/h", "m t/h", "2 m t/EUR")
	if got, err := table.Convert(big.NewRat(1200, 1), "m t", "tkm"); err != nil || got.Value.RatString() != "6/5" {
		t.Errorf("got %+v, %v", got, err)
	}
}

func TestAnAmountIsNotScaledByItsPercentage(t *testing.T) {
	table := sampleTable(t)
	checkBadUnit(t, table, "1,200 MWh / 45%", "MWh")
	for _, entry := range list("120 t CO2e/%", "120 t CO2e %", "15% (t CO2e)", "120 T CO2E per 15 Percent") {
		checkBadUnit(t, table, entry, "t CO2e")
	}
	checkBadUnit(t, table, "45 % kg/kg", "kg/kg")
	checkBadUnit(t, table, "45 %CH4 t", "% CH4 t")
	checkBadUnit(t, table, "45 million %", "%")
	checkBadUnit(t, sampleTable(t, defined("half", "1/2")), "5 half t", "t")
}

func TestAPercentageByItselfIsRead(t *testing.T) {
	table := sampleTable(t, defined("each", "1"), defined("ppmw", "1 mg/kg"))
	checkText(t, table, "45 %", "45 per cent", "%")
	checkText(t, table, "4.2 %/yr", "4.2% per year", "%/yr")
	checkText(t, table, "4.2 %/yr", "4.2 % yr-1", "%/yr")
	checkText(t, table, "45 % CH4", "45 % CH4", "% CH4")

	// The rule isn't for a number of 1 or more, a share, or the office's own texts.
	checkText(t, table, "5 t CO2e/MEUR", "5 t CO2e per million EUR", "t CO2e/MEUR")
	checkText(t, table, "5 t", "5 t/each", "t")
	checkText(t, table, "5 ppmw h", "5 ppmw h", "ppmw h")
	checkText(t, table, "500 % t", "5 t", "% t")
	checkText(t, table, "50 t/h", "5 EUR/h", "t/h", "0.1 t/% EUR")
	if got, err := table.Convert(big.NewRat(15, 1), "% t", "kg"); err != nil || got.Value.RatString() != "150" {
		t.Errorf("got %+v, %v", got, err)
	}
}

func TestPerAnnumIsNotTurnedUpsideDown(t *testing.T) {
	for _, spelling := range list("per annum", "Per annum", "PER-ANNUM") {
		_, err := quantity.NewTable(sampleRows(t, defined(spelling, "1 per yr")))
		if !isRefusal(err, quantity.InTable, quantity.BadTable) || !strings.Contains(err.Error(), "such as 'annum'") {
			t.Errorf("%q: got the error %v", spelling, err)
		}
	}

	table := sampleTable(t, defined("annum", "1 yr"), defined("per mille", "0.001"), defined("per tonne", "1 kg/t"), defined("perch", "5.0292 m"))
	checkText(t, table, "15 kg CO2e/m2", "5 kg CO2e per m2 per annum", "kg CO2e/m2", "3 yr")
	checkText(t, table, "0.5 %", "5 per mille", "%")
}

// README.md warns of this.
func TestAWordForARateIsTurnedOverBelowTheLine(t *testing.T) {
	checkText(t, sampleTable(t, defined("pa", "1 per yr")), "1.7 kg CO2e/m2", "5 kg CO2e per m2 pa", "kg CO2e/m2", "3 yr")
}

func TestAReadingWithACountConvertsBack(t *testing.T) {
	table := sampleTable(t, defined("100 km", "100 km"), defined("km3", "1e9 m3"), defined("200 L drums", "200 L"))
	for _, c := range []struct{ entry, expected, value, original string }{
		{"16 L per 2 (100 km)", "L/km", "2/25", "16"},
		{"5 kg/100 (km3)·yr", "kg/km3/yr", "1/20", "5"},
		{"5 kg per 2 (200 L drums)", "kg/L", "1/80", "5"},
	} {
		got, err := table.Read(c.entry, c.expected)
		if err != nil || got.Value.RatString() != c.value {
			t.Fatalf("%q: got %+v, %v", c.entry, got, err)
		}
		if back, err := table.Convert(got.Value, c.expected, got.OriginalUnit); err != nil || back.Value.RatString() != c.original {
			t.Errorf("%q came back from %q as %+v, %v", c.entry, got.OriginalUnit, back, err)
		}
	}
}

func TestANumberTakesNoPowerOfOne(t *testing.T) {
	table := sampleTable(t)
	want := checkBadUnit(t, table, "2 million2 t", "t")
	for _, entry := range list("2 million1 t", "2 million^1 t", "2 million¹ t") {
		if got := checkBadUnit(t, table, entry, "t"); got != want {
			t.Errorf("%q: got the message %q", entry, got)
		}
	}
	checkText(t, table, "2000000 t", "2 million t", "t")
	checkText(t, table, "2 t", "2 t1", "t")
	checkText(t, table, "45 % CH4", "45 %CH4", "% CH4")
}
