package quantity

// These tests are of wording that could give a wrong figure, such as a range or "1.2M tonnes". They
// take the supplier's side, and don't ask the plain reader, which could share a mistake.

import (
	"fmt"
	"math/rand/v2"
	"regexp"
	"slices"
	"strings"
	"testing"
)

// A range has to be unreadable. If it only failed to fit, some other expected unit would accept it.
func TestNoRangeIsReadAsOneQuantity(t *testing.T) {
	t.Parallel()
	table, r := compoundTable(t), rand.New(rand.NewPCG(9, 10))
	for range 5000 {
		u := randomUnit(r)
		text, _ := u.spell(r)
		other, lowUnit := u.reworded(r).spell(r)
		scale, firstWord := pick(r, "", "million ", "% "), ""
		if !lowUnit[0].below {
			firstWord = lowUnit[0].terms[0].spelling
		}
		low := pick(r, "", scale, scale+text, other, firstWord)
		entry := fmt.Sprintf("0.5 %s%s%d %s%s", strings.TrimSpace(low), pick(r, "-", "–", " - ", " to "), 1+r.IntN(11), scale, text)
		_, err := table.Read(entry, text)
		if err := differsFromRefusal(unreadable, err); err != nil {
			t.Fatalf("%q: %v", entry, err)
		}
	}
}

// Saying a word again, as in "tonnes (t)", adds nothing to an entry, so it's refused or has the same value.
func TestARestatedWordNeverChangesTheValue(t *testing.T) {
	t.Parallel()
	table, r, seen := compoundTable(t), rand.New(rand.NewPCG(13, 14)), tally{}
	for range 5000 {
		u := randomUnit(r)
		text, _ := u.spellPlainly()
		w := pick(r, pick(r, u...).terms...)
		synonym := pick(r, slices.DeleteFunc(slices.Concat(compoundWords...), func(other word) bool { return !w.isSameAs(other) })...)
		once := regexp.MustCompile(`(^|[ */])` + regexp.QuoteMeta(w.spellPlainly())).FindStringIndex(text)[1]
		entry := "45 " + text[:once] + fmt.Sprintf(pick(r, " (%s)", " %s"), synonym.spelling) + text[once:]

		if _, err := table.Read("45 "+text, text); err != nil {
			continue
		}
		seen[w.spelling]++
		if reading, err := table.Read(entry, text); err == nil && reading.Value.Cmp(rat("45")) != 0 {
			t.Fatalf("%q was read as %s", entry, reading.Text)
		}
	}
	seen.require(t, 20, "t", "kW", "%", "per cent", "million", "ppmw", "ppmv")
}

// An "M" or an "m" in front of an amount is a million, so the entry has the value that "million" gives,
// or is unreadable. If it only failed to fit, some factor would let it through.
func TestAnAbbreviatedMillionIsNeverAnythingElse(t *testing.T) {
	t.Parallel()
	r, seen := rand.New(rand.NewPCG(27, 28)), tally{}
	rows := compoundRows
	rows.Units = append(slices.Clone(rows.Units), Unit{Name: "M", Spellings: []string{"M"}, Definition: "1e6"})
	tables := []*Table{compoundTable(t), mustBuild(t, rows)}
	for range 5000 {
		table := pick(r, tables...)
		text, u := randomUnit(r).spell(r)
		want, err := table.Read("1.2 million "+text, text)
		if u[0].below || err != nil {
			continue
		}

		entry := "1.2" + fmt.Sprintf(pick(r, "%s ", " %s ", " %s·", "%s-", "%s. ", " (%s) "), pick(r, "M", "m")) + text
		got, err := table.Read(entry, text)
		seen[outcomeOf(got, err)]++
		if differsFromRefusal(unreadable, err) != nil && (err != nil || got.Value.Cmp(want.Value) != 0) {
			t.Fatalf("%q: got %+v, %v, want %s", entry, got, err, want.Text)
		}
	}
	seen.require(t, 100, "accepted", "entry: bad unit")
}
