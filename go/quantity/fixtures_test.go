package quantity

// The tables and factors that the tests share.

import (
	"encoding/json"
	"errors"
	"os"
	"slices"
	"testing"
)

const (
	density      = "0.84 kg diesel/L diesel"
	burning      = "2.68 kg CO2e/L diesel"
	warming      = "28 kg CO2e/kg CH4"
	heatPerLitre = "36 MJ diesel/L diesel"
	heatPerKilo  = "43 MJ diesel/kg diesel"
	mileage      = "8 L diesel/100 km"
	slip         = "3.9 kg CH4/TJ diesel"
	grid         = "0.2 kg CO2e/kWh"

	warmingWithPer = "28 kg CO2e per kg CH4"
)

// sampleRows returns the rows of the importer's sample table, with some units added.
func sampleRows(t *testing.T, added ...Unit) (rows Rows) {
	t.Helper()
	text, err := os.ReadFile("../importer/units.json")
	if err := errors.Join(err, json.Unmarshal(text, &rows)); err != nil {
		t.Fatal(err)
	}
	rows.Units = append(rows.Units, added...)
	return rows
}

func sampleTable(t *testing.T, added ...Unit) *Table {
	t.Helper()
	return mustBuild(t, sampleRows(t, added...))
}

func defined(spelling, definition string) Unit {
	return Unit{Name: spelling, Spellings: list(spelling), Definition: definition}
}

func (rows Rows) withSubstances(names ...string) Rows {
	added := mapped(names, func(name *string) Substance { return Substance{*name, list(*name)} })
	rows.Substances = slices.Concat(rows.Substances, added)
	return rows
}

// smallTable has a few units of mass, energy and length.
func smallTable(t *testing.T) *Table {
	t.Helper()
	large := []string{"kilo", "mega"}
	return mustBuild(t, Rows{
		Prefixes: []Prefix{{"kilo", []string{"k"}, "1000"}, {"mega", []string{"M"}, "1e6"}},
		Units: []Unit{
			{Name: "gram", Spellings: []string{"g"}, Dimension: "mass", Prefixes: large},
			{Name: "joule", Spellings: []string{"J"}, Dimension: "energy", Prefixes: large},
			{Name: "metre", Spellings: []string{"m"}, Dimension: "length", Prefixes: large},
			{Name: "tonne", Spellings: []string{"t", "ton"}, Definition: "1000 kg", Prefixes: []string{"kilo"}},
			{Name: "pound", Spellings: []string{"lb"}, Definition: "453.59237 g"},
			{Name: "short ton", Spellings: []string{"short ton", "ton"}, Definition: "2000 lb"},
			{Name: "watt-hour", Spellings: []string{"Wh"}, Definition: "3600 J", Prefixes: large},
			{Name: "mile", Spellings: []string{"mi"}, Definition: "1609.344 m"},
		},
		Substances: []Substance{{"CO2e", []string{"CO2e"}}, {"methane", []string{"CH4"}}},
	})
}

// The sizes of some of smallTable's units in grams, joules or metres, worked out by hand.
var smallUnits = [][][2]string{
	{{"g", "1"}, {"kg", "1000"}, {"kt", "1e9"}, {"lb", "453.59237"}, {"short ton", "907184.74"}},
	{{"J", "1"}, {"MJ", "1e6"}, {"kWh", "3.6e6"}, {"MWh", "3.6e9"}},
	{{"m", "1"}, {"km", "1000"}, {"mi", "1609.344"}},
}

var (
	mass, energy, length = dimensions{"mass": {power: 1}}, dimensions{"energy": {power: 1}}, dimensions{"length": {power: 1}}
	duration, volume     = dimensions{"time": {power: 1}}, dimensions{"length": {power: 3}}
	energyRate           = dimensions{"energy": {power: 1}, "time": {power: -1}}
)

// The words of compoundRows, worked out by hand. Those in a line measure the same thing.
var compoundWords = [][]word{
	{{"g", rat("1"), mass}, {"kg", rat("1000"), mass}, {"t", rat("1e6"), mass}, {"short ton", rat("907184.74"), mass}},
	{{"J", rat("1"), energy}, {"kWh", rat("3.6e6"), energy}},
	{{"m", rat("1"), length}, {"km", rat("1000"), length}},
	{{"L", rat("0.001"), volume}},
	{{"s", rat("1"), duration}, {"h", rat("3600"), duration}},
	{{"W", rat("1"), energyRate}, {"kW", rat("1000"), energyRate}},
	{{"%", rat("0.01"), nil}, {"per cent", rat("0.01"), nil}, {"million", rat("1e6"), nil}},
	{{"ppmw", rat("1e-6"), dimensions{"mass": {share: 1}}}},
	{{"ppmv", rat("1e-6"), dimensions{"length": {share: 3}}}},
}

// compoundRows has rates, shares and bare numbers too.
var compoundRows = Rows{
	Prefixes: []Prefix{{"kilo", []string{"k"}, "1000"}},
	Units: []Unit{
		{Name: "gram", Spellings: []string{"g"}, Dimension: "mass", Prefixes: []string{"kilo"}},
		{Name: "joule", Spellings: []string{"J"}, Dimension: "energy"},
		{Name: "metre", Spellings: []string{"m"}, Dimension: "length", Prefixes: []string{"kilo"}},
		{Name: "second", Spellings: []string{"s"}, Dimension: "time"},
		{Name: "tonne", Spellings: []string{"t", "ton"}, Definition: "1000 kg"},
		{Name: "short ton", Spellings: []string{"short ton", "ton"}, Definition: "907.18474 kg"},
		{Name: "litre", Spellings: []string{"L"}, Definition: "1/1000 m3"},
		{Name: "hour", Spellings: []string{"h"}, Definition: "3600 s"},
		{Name: "watt", Spellings: []string{"W"}, Definition: "1 J/s", Prefixes: []string{"kilo"}},
		{Name: "watt-hour", Spellings: []string{"Wh"}, Definition: "1 W h", Prefixes: []string{"kilo"}},
		{Name: "percent", Spellings: []string{"%", "per cent"}, Definition: "0.01"},
		{Name: "million", Spellings: []string{"million"}, Definition: "1e6"},
		{Name: "ppm by mass", Spellings: []string{"ppmw", "ppm"}, Definition: "1 g/t"},
		{Name: "ppm by volume", Spellings: []string{"ppmv", "ppm"}, Definition: "0.001 L/m3"},
	},
	Substances: []Substance{{"CO2e", []string{"CO2e", "CO2-eq"}}, {"CH4", []string{"CH4"}}, {"diesel", []string{"diesel"}}},
}

func compoundTable(t *testing.T) *Table {
	t.Helper()
	return mustBuild(t, compoundRows)
}

// compoundVocabulary is every word of compoundRows, worked out by hand.
func compoundVocabulary() vocabulary {
	v := vocabulary{
		"Wh":     {{word: word{"Wh", rat("3600"), energy}}},
		"ton":    {{name: "tonne", word: compoundWords[0][2]}, {name: "short ton", word: compoundWords[0][3]}},
		"ppm":    {{name: "ppm by mass", word: compoundWords[7][0]}, {name: "ppm by volume", word: compoundWords[8][0]}},
		"CO2-eq": {{name: "CO2e", substance: "CO2e"}},
	}
	for _, w := range slices.Concat(compoundWords...) {
		v[w.spelling] = []meaning{{word: w}}
	}
	for _, name := range []string{"CO2e", "CH4", "diesel"} {
		v[name] = []meaning{{name: name, substance: name}}
	}
	return v
}
