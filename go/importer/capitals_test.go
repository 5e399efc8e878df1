package main

// These tests read entries whatever their capitals, with the importer's sample table.

import (
	"errors"
	"fmt"
	"math/big"
	"slices"
	"strings"
	"testing"

	"quantity.example/quantity"
)

func TestMTAndMgAreTheTonne(t *testing.T) {
	table := sampleTable(t)
	for entry, want := range map[string]string{
		"5 MT CO2e": "5 t CO2e",
		"5 Mg CO2e": "5 t CO2e",
		"5 Mt CO2e": "5000000 t CO2e",
		"5 mg CO2e": "0.000000005 t CO2e",
	} {
		if got, err := table.Read(entry, "t CO2e"); err != nil || got.Text != want {
			t.Errorf("%q: got %+v, %v", entry, got, err)
		}
	}
}

func TestCapitalsGiveWhatTheTablesSpellingDoes(t *testing.T) {
	table := sampleTable(t)
	for _, c := range []struct {
		entries             []string
		own, expected, want string
		factors             []string
	}{
		{list("900 KWH", "900 kwh", "900 Kwh"), "900 kWh", "MWh", "0.900 MWh", nil},
		{list("1.2 KT CO2E", "1.2 ktco2e"), "1.2 kt CO2e", "t CO2e", "1200 t CO2e", nil},
		{list("1.2 Kilotonnes co2e"), "1.2 kilotonnes CO2e", "t CO2e", "1200 t CO2e", nil},
		{list("62 GCO2E PER TONNE-KM"), "62 gCO2e per tonne-km", "kg CO2e/tkm", "0.062 kg CO2e/tkm", nil},
		{list("40 M3 Water"), "40 m3 water", "L water", "40000 L water", nil},
		{list("5 Metric Tons CO2 Equivalent"), "5 metric tons CO2 equivalent", "t CO2e", "5 t CO2e", nil},
		{list("12,500 us GAL Diesel", "12,500 US GAL Diesel"), "12,500 US gal diesel", "t CO2e", "126.81 t CO2e", list(burning)},
		{list("5 Tonnes co2e", "5 TONNESCO2E"), "5 tonnes CO2e", "t CO2e", "5 t CO2e", nil},
		{list("5 MT co2E"), "5 MT CO2e", "t CO2e", "5 t CO2e", nil},
		{list("5 KL Diesel", "5 KLDIESEL"), "5 kL diesel", "L diesel", "5000 L diesel", nil},
		{list("5 mW"), "5 MW", "kW", "5000 kW", nil},
	} {
		want, err := table.Read(c.own, c.expected, c.factors...)
		if err != nil || want.Text != c.want {
			t.Fatalf("%q: got %+v, %v", c.own, want, err)
		}
		for _, entry := range c.entries {
			if got, err := table.Read(entry, c.expected, c.factors...); fmt.Sprint(got) != fmt.Sprint(want) {
				t.Errorf("%q: got %+v, %v, want %+v", entry, got, err, want)
			}
		}
	}
}

func TestTheOriginalUnitHasTheTablesCapitals(t *testing.T) {
	table := sampleTable(t)
	for _, entry := range list("900 KWH", "900 kwh", "900 Kwh") {
		got, err := table.Read(entry, "MWh")
		if err != nil || got.Value.RatString() != "9/10" || got.OriginalUnit != "kWh" {
			t.Fatalf("%q: got %+v, %v", entry, got, err)
		}
		if back, err := table.Convert(got.Value, "MWh", got.OriginalUnit); err != nil || back.Value.RatString() != "900" {
			t.Errorf("%q came back as %+v, %v", entry, back, err)
		}
	}
}

func TestTheOfficesCapitalsAreStrict(t *testing.T) {
	table := sampleTable(t)
	if _, err := table.Read("900 kWh", "MWH"); !isRefusal(err, quantity.InExpectedUnit, quantity.UnknownWord) {
		t.Errorf("an expected unit: got %v", err)
	}
	if _, err := table.Read("4 t CH4", "t CO2e", "28 kg co2e/kg CH4"); !isRefusal(err, quantity.InFactor, quantity.UnknownWord) {
		t.Errorf("a factor: got %v", err)
	}
	if _, err := table.Convert(big.NewRat(900, 1), "KWH", "MWh"); !isRefusal(err, quantity.InEntry, quantity.UnknownWord) {
		t.Errorf("a conversion: got %v", err)
	}
}

func TestARefusalHasTheSuppliersCapitals(t *testing.T) {
	table := sampleTable(t)
	for _, c := range []struct {
		entry       string
		reason      quantity.Reason
		quote, word string
		meanings    []string
	}{
		{"5 T ch4", quantity.DifferentSubstance, "T ch4", "", nil},
		{"5 Tonez CO2e", quantity.UnknownWord, "Tonez", "Tonez", nil},
		{"5 TONS CO2E", quantity.Ambiguous, "TONS", "TONS", list("tonne", "short ton", "long ton")},
		{"5 MG CO2e", quantity.Ambiguous, "MG", "MG", list("gram with the prefix milli", "tonne")},
		{"5 mt CO2e", quantity.Ambiguous, "mt", "mt", list("tonne", "tonne with the prefix mega")},
		{"5 MTCO2E", quantity.Ambiguous, "MTCO2E", "MTCO2E", list("tonne of CO2e", "tonne with the prefix mega of CO2e")},
	} {
		_, err := table.Read(c.entry, "t CO2e")
		var got *quantity.Refusal
		if !errors.As(err, &got) || !isRefusal(err, quantity.InEntry, c.reason) || got.Word != c.word ||
			!strings.Contains(got.Message, "'"+c.quote+"'") || !slices.Equal(got.Meanings, c.meanings) {
			t.Errorf("%q: got %#v", c.entry, err)
		}
	}
}

func withSubstances(t *testing.T, rows quantity.Rows, names ...string) *quantity.Table {
	t.Helper()
	for _, name := range names {
		rows.Substances = append(rows.Substances, quantity.Substance{Name: name, Spellings: list(name)})
	}
	table, err := quantity.NewTable(rows)
	if err != nil {
		t.Fatal(err)
	}
	return table
}

func TestAListedWordInOtherCapitalsIsNotAJoin(t *testing.T) {
	table := withSubstances(t, sampleRows(t), "Ethane", "Methanol", "Ethanol")
	checkText(t, table, "5 t CH4", "5 t Methane", "t CH4")
	checkText(t, table, "5 t CH4", "5 t METHANE", "t CH4")
	checkText(t, table, "500 L Methanol", "500 L methanol", "L Methanol")

	table = withSubstances(t, sampleRows(t, defined("tC", "1 t")), "S", "C")
	checkText(t, table, "5 t CO2e", "5 Tonnes co2e", "t CO2e")
	checkText(t, table, "5 L", "5 LITRES", "L")
	checkText(t, table, "5000 t", "5 KILOTONNES", "t")
}

func TestAJoinIsStillReadOrAmbiguous(t *testing.T) {
	table := withSubstances(t, sampleRows(t, defined("tC", "1 t")), "S", "C")
	checkText(t, table, "5000 kg S", "5 TS", "kg S")
	checkText(t, table, "5000 kg S", "5 tonneS", "kg S")
	for _, entry := range list("5 tC", "5 TC", "5 MG", "5 MTCO2E") {
		if got, err := table.Read(entry, "t"); !isRefusal(err, quantity.InEntry, quantity.Ambiguous) {
			t.Errorf("%q: got %+v, %v", entry, got, err)
		}
	}
}
