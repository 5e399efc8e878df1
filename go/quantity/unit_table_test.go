package quantity

// These tests are of which tables are accepted, and what their words mean. The made-up tables have
// few spellings, so that their words often collide.

import (
	"errors"
	"fmt"
	"maps"
	"math/big"
	"math/rand/v2"
	"slices"
	"strings"
	"testing"
)

func TestPerAnnumIsNotTurnedUpsideDown(t *testing.T) {
	for _, spelling := range list("per annum", "Per annum", "PER-ANNUM") {
		_, err := NewTable(sampleRows(t, defined(spelling, "1 per yr")))
		if !isRefusal(err, InTable, BadTable) || !strings.Contains(err.Error(), "such as 'annum'") {
			t.Errorf("%q: got the error %v", spelling, err)
		}
	}

	table := sampleTable(t, defined("annum", "1 yr"), defined("per mille", "0.001"), defined("per tonne", "1 kg/t"), defined("perch", "5.0292 m"))
	checkText(t, table, "15 kg CO2e/m2", "5 kg CO2e per m2 per annum", "kg CO2e/m2", "3 yr")
	checkText(t, table, "0.5 %", "5 per mille", "%")
}

func TestTablesAreChecked(t *testing.T) {
	_, err := NewTable(Rows{Units: []Unit{{Name: "tonne", Spellings: []string{"t"}, Definition: "1000 kg"}}})
	if got := refusalOf(t, err); got.Input != InTable || got.Reason != BadTable || got.Word != "kg" {
		t.Errorf("got %#v", got)
	}

	_, err = mustBuild(t, Rows{}).Read("5 t", "t")
	if got := refusalOf(t, err); got.Reason != UnknownWord {
		t.Errorf("got %#v", got)
	}
}

func TestARowNeedsANameAndJustOneOfADimensionAndADefinition(t *testing.T) {
	for _, c := range []struct {
		row  Unit
		want string
	}{
		{Unit{Name: "stone", Spellings: list("st"), Dimension: "weight", Definition: "14 lb"},
			"unit 'stone': it needs either a dimension or a definition"},
		{Unit{Spellings: list("st"), Definition: "14 lb"}, "unit '': it needs a name"},
	} {
		_, err := NewTable(sampleRows(t, c.row))
		if got := refusalOf(t, err); got.Reason != BadTable || got.Message != c.want {
			t.Errorf("got %#v, want %s", got, c.want)
		}
	}
}

var (
	unitSpellings  = strings.Split("a|b|c|d|f|g|h|i|j|ka|kb|Ma|a b|c d|a2|aX|b-c|x.y|ä|a^2|10 a", "|")
	labelSpellings = []string{"X", "Y", "X2", "b", "a X", "cX"}
)

func randomRows(r *rand.Rand) Rows {
	rows := Rows{
		Prefixes: []Prefix{{"kilo", []string{"k"}, "1000"}, {"other", []string{"M", pick(r, "k", "m")}, pick(r, "1000", "1/8")}},
		Units: []Unit{
			{Name: "base a", Spellings: []string{"a"}, Dimension: "mass", Prefixes: pick(r, nil, []string{"kilo"})},
			{Name: "base", Spellings: []string{pick(r, "b", "c")}, Dimension: "time"},
		},
	}
	for range 1 + r.IntN(3) {
		rows.Substances = append(rows.Substances, Substance{pick(r, "gas", "oil"), []string{pick(r, "X", pick(r, labelSpellings...))}})
	}

	known := []string{"a", rows.Units[1].Spellings[0]}
	for i := range 1 + r.IntN(6) {
		row := Unit{
			Name:       fmt.Sprint("row ", i),
			Spellings:  []string{pick(r, unitSpellings[3:]...), pick(r, "z", "z", pick(r, unitSpellings...))}[:1+r.IntN(2)],
			Definition: pick(r, "1", "1", "1", "1000", "1/8", "0.125") + pick(r, "", " "+randomText(r, known), " "+randomText(r, known), " a/a"),
			Prefixes:   pick(r, nil, nil, []string{"kilo"}, []string{"other", "kilo"}),
		}
		rows.Units, known = append(rows.Units, row), append(known, row.Spellings[0])
	}
	return rows
}

func TestMadeUpTablesMatchThePlainModel(t *testing.T) {
	t.Parallel()
	r, seen := rand.New(rand.NewPCG(11, 12)), tally{}
	for range 2000 {
		rows := randomRows(r)
		words, fault := plainTable(rows)
		table, err := NewTable(rows)
		if fault != "" {
			seen[fault]++
			if got := refusalOf(t, err); got.Input != InTable || got.Reason != BadTable {
				t.Fatalf("%+v has %s, but got %#v", rows, fault, got)
			}
			continue
		}
		if err != nil {
			t.Fatalf("%+v: %v", rows, err)
		}
		if err := errors.Join(checkDefinitions(table, rows, seen), checkWords(t, r, table, words, seen)); err != nil {
			t.Fatalf("%+v: %v", rows, err)
		}
	}
	seen.require(t, 10, "a bad definition", "a definition that became unreadable", "a definition that changed",
		"a unit that is its definition", "a share", "an ambiguous word", "an ambiguous joined word", "an unreadable entry",
		"[to base units from base units]", string(DifferentDimension), string(DifferentSubstance))
}

// checkDefinitions needs no model. One of a defined unit is what its row says, unless it's ambiguous.
func checkDefinitions(table *Table, rows Rows, seen tally) error {
	for _, row := range rows.Units {
		amount, text, _ := strings.Cut(row.Definition, " ")
		if text == "" {
			continue
		}
		for _, spelling := range row.Spellings {
			got, err := table.Convert(big.NewRat(1, 1), spelling, text)
			if refusal := new(*Refusal); errors.As(err, refusal) && (*refusal).Reason == Ambiguous && (*refusal).Word == spelling {
				continue
			}
			if err != nil || got.Value.Cmp(rat(amount)) != 0 {
				return fmt.Errorf("1 %s is %+v, %v, and not %s", spelling, got, err, row.Definition)
			}
			seen["a unit that is its definition"]++
		}
	}
	return nil
}

// checkWords reads each word, alone and in made-up units, in a unit that's likely to fit.
func checkWords(t *testing.T, r *rand.Rand, table *Table, words vocabulary, seen tally) error {
	listed := slices.Sorted(maps.Keys(words))
	texts := slices.Clone(listed)
	for range 8 {
		texts = append(texts, pick(r, unitSpellings...), pick(r, "k", "M", "m")+pick(r, listed...),
			pick(r, listed...)+pick(r, labelSpellings...), randomText(r, listed))
	}

	var readable []string
	units := map[string]unit{}
	for _, text := range texts {
		if u, refusal := words.unit(text); refusal == nil {
			readable, units[text] = append(readable, text), u
		}
	}
	if readable == nil {
		return nil
	}

	for _, text := range texts {
		_, _, from, refusal := words.entry("2.5 " + text)
		toText := pick(r, readable...)
		for _, other := range readable {
			if refusal == nil && other != text && r.IntN(2) == 0 && units[other].isSameAs(from) {
				toText = other
				break
			}
		}

		reading, err := table.Read("2.5 "+text, toText)
		if refusal == nil {
			want := plainRead(from, units[toText], nil)
			seen[want.String()]++
			if slices.ContainsFunc(slices.Collect(maps.Values(from.measure())), func(e exponent) bool { return e.share > 0 }) {
				seen["a share"]++
			}
			if err == nil {
				checkReading(t, table, reading, toText, nil)
			}
			err = want.differsFromReading(rat("2.5"), rat("0.1"), reading, err)
		} else {
			switch {
			case refusal == unreadable:
				seen["an unreadable entry"]++
			case words[refusal.Word] == nil:
				seen["an ambiguous joined word"]++
			default:
				seen["an ambiguous word"]++
			}
			err = differsFromRefusal(refusal, err)
		}
		if err != nil {
			return fmt.Errorf("%q as %q: %w", text, toText, err)
		}
	}
	return nil
}

// This needs no model. Whoever reads "per b per x" takes it to measure what "per x per b" does, so a
// table that lists "per x" either keeps to that or is refused. Only such a word makes it refused.
func TestNoSpellingTurnsAPerOver(t *testing.T) {
	t.Parallel()
	r, seen := rand.New(rand.NewPCG(29, 30)), tally{}
	for range 2000 {
		gap := pick(r, " ", " ", "  ", "\u00a0", "-", "–", ".", " (", "(", "")
		spelling := recapitalised(r, "per"+gap+pick(r, "x", "x y", "100 x"))
		row := Unit{Name: "row", Spellings: []string{"z", spelling}}
		if r.IntN(5) == 0 {
			row.Dimension = "people"
		} else {
			row.Definition = pick(r, "1 per b", "1 b-1", "2 b", "1 a/b", "1 a/a b", "0.01", "1000", "1 a/a", "1 b2/b2")
		}
		rows := Rows{Units: []Unit{
			{Name: "a", Spellings: []string{"a"}, Dimension: "mass"},
			{Name: "b", Spellings: []string{"b"}, Dimension: "time"},
		}}
		if cut := r.IntN(6); cut == 1 || cut == 2 {
			rows.Prefixes = []Prefix{{"prefix", []string{spelling[:cut]}, "1000"}}
			row.Spellings[1], row.Prefixes = spelling[cut:], []string{"prefix"}
		}

		rows.Units = append(rows.Units, row)
		table, err := NewTable(rows)
		if err == nil {
			seen["accepted"]++
			if _, err := table.Convert(rat("1"), "a per b "+spelling, "a "+spelling+" per b"); err != nil && gap != "" {
				t.Fatalf("%+v: %v", rows, err)
			}
			continue
		}

		seen["refused"]++
		row.Spellings, row.Prefixes = []string{"z"}, nil
		plain, plainErr := NewTable(Rows{Units: append(rows.Units[:2:2], row)})
		if plainErr != nil {
			t.Fatal(plainErr)
		}
		if _, turned := plain.Convert(rat("1"), "a per b z", "a z per b"); turned == nil || gap == "" || refusalOf(t, err).Reason != BadTable {
			t.Fatalf("%+v: %v", rows, err)
		}
	}
	seen.require(t, 100, "accepted", "refused")
}
