package main

// These tests call the library with the importer's sample table.

import (
	"encoding/json"
	"errors"
	"math/big"
	"os"
	"strings"
	"testing"

	"quantity.example/quantity"
)

const grid = "0.2 kg CO2e/kWh"

func sampleRows(t *testing.T, added ...quantity.Unit) (rows quantity.Rows) {
	t.Helper()
	text, err := os.ReadFile("units.json")
	if err := errors.Join(err, json.Unmarshal(text, &rows)); err != nil {
		t.Fatal(err)
	}
	rows.Units = append(rows.Units, added...)
	return rows
}

func sampleTable(t *testing.T, added ...quantity.Unit) *quantity.Table {
	t.Helper()
	table, err := quantity.NewTable(sampleRows(t, added...))
	if err != nil {
		t.Fatal(err)
	}
	return table
}

func isRefusal(err error, input quantity.Input, reason quantity.Reason) bool {
	var refusal *quantity.Refusal
	return errors.As(err, &refusal) && refusal.Input == input && refusal.Reason == reason
}

func TestNoFactorLeadsToOrFromABareNumber(t *testing.T) {
	table := sampleTable(t)
	for _, c := range []struct{ entry, expected, factor string }{
		{"50 %", "kg CO2e/kWh", grid},
		{"340 g CO2e/kWh", "%", grid},
		{"2 million", "kg CO2e/EUR", "0.3 kg CO2e/EUR"},
		{"50 %", "t CO2e", "1200 t CO2e"},
		{"50 %", "% CO2e/yr", "2 per yr"}, // A label that's filled in doesn't let it take one.
	} {
		reading, err := table.Read(c.entry, c.expected, c.factor)
		if !isRefusal(err, quantity.InEntry, quantity.DifferentDimension) {
			t.Errorf("%q as %q: got %+v, %v", c.entry, c.expected, reading, err)
		}
	}

	for _, c := range []struct {
		value    *big.Rat
		from, to string
	}{
		{big.NewRat(1, 10), "kg CO2e/kWh", "%"},
		{big.NewRat(50, 1), "%", "kg CO2e/kWh"},
	} {
		conversion, err := table.Convert(c.value, c.from, c.to, grid)
		if !isRefusal(err, quantity.InEntry, quantity.DifferentDimension) {
			t.Errorf("%q to %q: got %+v, %v", c.from, c.to, conversion, err)
		}
	}

	if _, err := table.Read("50 %", "%", "0.2 kg CO2e/kwh"); !isRefusal(err, quantity.InFactor, quantity.UnknownWord) {
		t.Errorf("a badly written factor: got %v", err)
	}
}

func TestNumbersAndSharesAreRead(t *testing.T) {
	table := sampleTable(t)
	for _, c := range []struct{ entry, expected, factor, want string }{
		{"2 million kWh", "t CO2e", grid, "400 t CO2e"},
		{"50 kWh/MWh", "kg CO2e/MWh", grid, "10.0 kg CO2e/MWh"},
		{"3 thousand", "million", grid, "0.003 million"},
		{"50 % CH4", "% CO2e", "28 % CO2e/% CH4", "1400 % CO2e"},
		{"50 %", "% CO2e", "2 % CO2e", "50 % CO2e"}, // The factor can't make its label unclear.
	} {
		if reading, err := table.Read(c.entry, c.expected, c.factor); err != nil || reading.Text != c.want {
			t.Errorf("%q as %q: got %+v, %v", c.entry, c.expected, reading, err)
		}
	}
}

func TestAMismatchQuotesBothUnits(t *testing.T) {
	table := sampleTable(t, quantity.Unit{Name: "ppmv", Spellings: []string{"ppmv"}, Definition: "1 mL/m3"})
	for _, c := range []struct{ number, unit, expected string }{
		{"1.9", "ppmv CH4", "mL CH4/L CH4"},
		{"120", "g/km CO2", "g CO2/km"},
	} {
		_, err := table.Read(c.number+" "+c.unit, c.expected)
		if !isRefusal(err, quantity.InEntry, quantity.DifferentSubstance) ||
			!strings.Contains(err.Error(), c.unit) || !strings.Contains(err.Error(), c.expected) {
			t.Errorf("%q as %q: got the error %v", c.unit, c.expected, err)
		}
	}
}

// slowEntry takes seconds to work out, since its unit's size has hundreds of thousands of digits.
var slowEntry = "1 t " + strings.Repeat("lb9 ", 2000) + "/" + strings.Repeat("kg9 ", 2000)

func spaces(count int) string { return strings.Repeat(" ", count) }

func TestALongEntryIsRefused(t *testing.T) {
	table := sampleTable(t)
	if reading, err := table.Read("5 t"+spaces(997), "kg"); err != nil || reading.Text != "5000 kg" {
		t.Errorf("1,000 bytes: got %+v, %v", reading, err)
	}

	for _, c := range []struct{ entry, expected string }{
		{"5 t" + spaces(998), "kg"},
		{"5 ton" + spaces(996), "kg"},
		{"5 m\xb3" + spaces(997), "L"},
		{slowEntry, "t"},
	} {
		if _, err := table.Read(c.entry, c.expected); !isRefusal(err, quantity.InEntry, quantity.TooLong) {
			t.Errorf("%.10q, of %d bytes: got the error %.100v", c.entry, len(c.entry), err)
		}
	}

	if _, err := table.Read("5 t"+spaces(998), "parsec"); !isRefusal(err, quantity.InExpectedUnit, quantity.UnknownWord) {
		t.Errorf("the office's mistake: got %v", err)
	}
}

func TestTheOfficesTextsHaveNoLimit(t *testing.T) {
	table, padding := sampleTable(t), spaces(2000)
	if got, err := table.Convert(big.NewRat(5, 1), "t"+padding, "kg"+padding); err != nil || got.Value.RatString() != "5000" {
		t.Errorf("got %+v, %v", got, err)
	}
	if got, err := table.Read("5 MWh", "t CO2e"+padding, grid+padding); err != nil || got.Text != "1.0 t CO2e" {
		t.Errorf("got %+v, %v", got, err)
	}
}
