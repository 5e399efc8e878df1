package quantity

// These tests convert an answer back to the unit that it came from.

import (
	"fmt"
	"math/rand/v2"
	"slices"
	"strings"
	"testing"
)

func TestTheOriginalUnitHasItsCountAsWritten(t *testing.T) {
	table := sampleTable(t)
	for _, c := range []struct{ entry, expected, text, original, originalUnit string }{
		{"3 kg per 1,000 m² per yr", "g/m2/yr", "3 g/m2/yr", "3", "kg/1,000 m^2/yr"},
		{"6 per 100 km", "/km", "0.06 /km", "6", "/100 km"},
	} {
		got, err := table.Read(c.entry, c.expected)
		if err != nil || got.Text != c.text || got.OriginalUnit != c.originalUnit {
			t.Fatalf("%q: got %+v, %v", c.entry, got, err)
		}
		checkConverted(t, table, c.original, got.Value.RatString(), c.expected, c.originalUnit)
	}
}

func TestAReadingWithACountConvertsBack(t *testing.T) {
	table := sampleTable(t, defined("100 km", "100 km"), defined("km3", "1e9 m3"), defined("200 L drums", "200 L"))
	for _, c := range []struct{ entry, expected, value, original string }{
		{"16 L per 2 (100 km)", "L/km", "2/25", "16"},
		{"5 kg/100 (km3)·yr", "kg/km3/yr", "1/20", "5"},
		{"5 kg per 2 (200 L drums)", "kg/L", "1/80", "5"},
	} {
		got, err := table.Read(c.entry, c.expected)
		if err != nil || got.Value.RatString() != c.value {
			t.Fatalf("%q: got %+v, %v", c.entry, got, err)
		}
		checkConverted(t, table, c.original, c.value, c.expected, got.OriginalUnit)
	}
}

// lookalikeRows gives every unit its own size, and most of them a mass, so that a misread word tends
// to give a wrong value and not a refusal.
func lookalikeRows(r *rand.Rand, spellings []string) (rows Rows, words []string) {
	rows = Rows{
		Units: []Unit{
			{Name: "base", Spellings: []string{"zz"}, Dimension: "mass"},
			{Name: "a", Spellings: []string{"a"}, Definition: "3 zz"},
			{Name: "b", Spellings: []string{"b"}, Definition: "5 zz"},
		},
		Substances: []Substance{{"gas", []string{"X"}}, {"oil", []string{pick(r, "Y", "100", "2 X", "aX", "b X")}}},
	}
	words = []string{"a", "b"}
	for i := range 1 + r.IntN(8) {
		spelling := pick(r, spellings...)
		if !slices.Contains(words, spelling) {
			definition := fmt.Sprint(7+i, pick(r, " zz", " zz", " zz", " zz2", ""))
			rows.Units = append(rows.Units, Unit{Name: spelling, Spellings: []string{spelling}, Definition: definition})
			words = append(words, spelling)
		}
	}
	return rows, words
}

func lookalikeText(r *rand.Rand, words []string) string {
	group := func() string {
		text := pick(r, words...) + pick(r, "", "", "", "2", "^2")
		if r.IntN(3) == 0 {
			text = fmt.Sprintf(pick(r, "%s %s", "%s·%s", "(%s) %s", "%s-%s"), text, pick(r, words...))
		}
		return text + pick(r, "", "", "", " X", "X", "·X", " (X)")
	}
	text := group()
	for range 1 + r.IntN(2) {
		form := pick(r, "%s %s", "%s%s", "%s (%s)", "%s(%s)", "(%s) %s", "(%s %s)", "%.0s%s")
		text += pick(r, "/", " per ") + fmt.Sprintf(form, pick(r, "2", "2", "100", "12", "2.5", "1,000", "1 000", "2e2"), group())
	}
	return text
}

// This needs no model. Its tables have spellings that look like counts, powers and several words.
func TestTheWayBackGivesTheEntrysNumberInAnyTable(t *testing.T) {
	t.Parallel()
	r, seen := rand.New(rand.NewPCG(31, 32)), tally{}
	lookalikes := strings.Split("100 a|100 b|200 a b|2 a|2a|2 100 a|2 a X|2a X|2 a^2|000|000 a|500|1|2|100|2.5|5 a|e2|"+
		"a2|a3|a^2|a b|a X|a (X)|b-a|2 (a)|X|aX", "|")
	for range 3000 {
		// With a stray bracket in a spelling, there may be no way left to write a count.
		hasStray := r.IntN(5) == 0
		rows, words := lookalikeRows(r, slices.Concat(lookalikes, map[bool][]string{true: {"2)", "2)", "2) a", "100) a", "a)"}}[hasStray]))
		table := mustBuild(t, rows)

		for range 30 {
			text := lookalikeText(r, words)
			expected := text + pick(r, "", "", " X", "X")
			reading, err := table.Read("16 "+pick(r, text, recapitalised(r, text)), expected)
			if err != nil {
				continue
			}
			back, err := table.Convert(reading.Value, expected, reading.OriginalUnit)
			outcome := outcomeOf(nil, err)
			seen[outcome]++
			isUnspellable := outcome == "expected unit: ambiguous" || hasStray && outcome == "expected unit: bad unit"
			if !isUnspellable && (err != nil || back.Value.Cmp(reading.Original) != 0) {
				t.Fatalf("%q came back from %q as %v, %v, in %+v", text, reading.OriginalUnit, back, err, rows)
			}
		}
	}
	seen.require(t, 10000, "accepted")
}
