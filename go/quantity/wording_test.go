package quantity

// These tests are of wording that could give a wrong figure, such as a range or "1.2M tonnes". They
// take the supplier's side, and don't ask the plain reader, which could share a mistake.

import (
	"fmt"
	"math/rand/v2"
	"regexp"
	"slices"
	"strings"
	"testing"
)

func TestAMillionIsNotReadAsAMetre(t *testing.T) {
	table := sampleTable(t)
	for _, entry := range list("1.2M tonnes", "1.2m tonnes", "1.2 M t", "1.2 m·t", "1.2 (M) TONNES", "1.2M CO2e tonnes") {
		checkRefused(t, table, InEntry, BadUnit, entry, "t CO2e", "62 g CO2e/tkm")
		message := checkRefused(t, table, InEntry, BadUnit, entry, "tkm")
		if !strings.Contains(message, "write 'million'") || !strings.Contains(message, "put the length last") {
			t.Errorf("%q: got the message %q", entry, message)
		}
	}
	checkText(t, sampleTable(t, defined("M", "1e6")), "1200000 t", "1.2M tonnes", "t")
	checkRefused(t, sampleTable(t, defined("M", "1e6")), InEntry, BadUnit, "1.2m tonnes", "tkm")
}

func TestAnyOtherMetreIsRead(t *testing.T) {
	table := sampleTable(t)
	checkText(t, table, "0.0012 tkm", "1.2 t m", "tkm")
	checkText(t, table, "0.500 km", "500 M", "km")
	checkText(t, table, "0.005 km/h", "5 m h-1", "km/h")
	checkText(t, table, "0.005 km/t h", "5 m per t h", "km/t h")
	checkText(t, table, "40000 L water", "40 M3 Water", "L water")
	checkText(t, table, "0.0012 tkm", "1.2 m^1 t", "tkm")
	checkText(t, table, "0.0012 tkm", "1.2 metre t", "tkm")
	checkText(t, table, "5 m water t", "5 mwater t", "m water t")

	// The office's own texts may have the length first.
	checkText(t, table, "1200 m t", "1.2 tkm", "m t")
	checkText(t, table, "2 m t/h", "1 EUR/h", "m t/h", "2 m t/EUR")
	checkConverted(t, table, "6/5", "1200", "m t", "tkm")
}

func TestAnAmountIsNotScaledByItsPercentage(t *testing.T) {
	table := sampleTable(t)
	checkRefused(t, table, InEntry, BadUnit, "1,200 MWh / 45%", "MWh")
	for _, entry := range list("120 t CO2e/%", "120 t CO2e %", "15% (t CO2e)", "120 T CO2E per 15 Percent") {
		checkRefused(t, table, InEntry, BadUnit, entry, "t CO2e")
	}
	checkRefused(t, table, InEntry, BadUnit, "45 % kg/kg", "kg/kg")
	checkRefused(t, table, InEntry, BadUnit, "45 %CH4 t", "% CH4 t")
	checkRefused(t, table, InEntry, BadUnit, "45 million %", "%")
	checkRefused(t, sampleTable(t, defined("half", "1/2")), InEntry, BadUnit, "5 half t", "t")
}

func TestAPercentageByItselfIsRead(t *testing.T) {
	table := sampleTable(t, defined("each", "1"), defined("ppmw", "1 mg/kg"))
	checkText(t, table, "45 %", "45 per cent", "%")
	checkText(t, table, "4.2 %/yr", "4.2% per year", "%/yr")
	checkText(t, table, "4.2 %/yr", "4.2 % yr-1", "%/yr")
	checkText(t, table, "45 % CH4", "45 % CH4", "% CH4")

	// The rule isn't for a number of 1 or more, a share, or the office's own texts.
	checkText(t, table, "5 t CO2e/MEUR", "5 t CO2e per million EUR", "t CO2e/MEUR")
	checkText(t, table, "5 t", "5 t/each", "t")
	checkText(t, table, "5 ppmw h", "5 ppmw h", "ppmw h")
	checkText(t, table, "500 % t", "5 t", "% t")
	checkText(t, table, "50 t/h", "5 EUR/h", "t/h", "0.1 t/% EUR")
	checkConverted(t, table, "150", "15", "% t", "kg")
}

func TestANumberTakesNoPowerOfOne(t *testing.T) {
	table := sampleTable(t)
	want := checkRefused(t, table, InEntry, BadUnit, "2 million2 t", "t")
	for _, entry := range list("2 million1 t", "2 million^1 t", "2 million¹ t") {
		if got := checkRefused(t, table, InEntry, BadUnit, entry, "t"); got != want {
			t.Errorf("%q: got the message %q", entry, got)
		}
	}
	checkText(t, table, "2000000 t", "2 million t", "t")
	checkText(t, table, "2 t", "2 t1", "t")
	checkText(t, table, "45 % CH4", "45 %CH4", "% CH4")
}

func TestAnEntryIsRefusedForTheFirstRuleThatItBreaks(t *testing.T) {
	table := sampleTable(t)
	for entry, want := range map[string]string{
		"5 M g-1 % % t": "give one number and not a range, and put any negative powers last",
		"5 M % % t":     "'%' would be applied more than once",
		"5 M % t":       "'%' has to be the only unit above the line, so give an amount or a share",
	} {
		checkMessage(t, want, checkRefused(t, table, InEntry, BadUnit, entry, "t"))
	}
}

// A range has to be unreadable. If it only failed to fit, some other expected unit would accept it.
func TestNoRangeIsReadAsOneQuantity(t *testing.T) {
	t.Parallel()
	table, r := compoundTable(t), rand.New(rand.NewPCG(9, 10))
	for range 5000 {
		u := randomUnit(r)
		text, _ := u.spell(r)
		other, lowUnit := u.reworded(r).spell(r)
		scale, firstWord := pick(r, "", "million ", "% "), ""
		if !lowUnit[0].below {
			firstWord = lowUnit[0].terms[0].spelling
		}
		low := pick(r, "", scale, scale+text, other, firstWord)
		entry := fmt.Sprintf("0.5 %s%s%d %s%s", strings.TrimSpace(low), pick(r, "-", "–", " - ", " to "), 1+r.IntN(11), scale, text)
		_, err := table.Read(entry, text)
		if err := differsFromRefusal(unreadable, err); err != nil {
			t.Fatalf("%q: %v", entry, err)
		}
	}
}

// Saying a word again, as in "tonnes (t)", adds nothing to an entry, so it's refused or has the same value.
func TestARestatedWordNeverChangesTheValue(t *testing.T) {
	t.Parallel()
	table, r, seen := compoundTable(t), rand.New(rand.NewPCG(13, 14)), tally{}
	for range 5000 {
		u := randomUnit(r)
		text, _ := u.spellPlainly()
		w := pick(r, pick(r, u...).terms...)
		synonym := pick(r, slices.DeleteFunc(slices.Concat(compoundWords...), func(other word) bool { return !w.isSameAs(other) })...)
		once := regexp.MustCompile(`(^|[ */])` + regexp.QuoteMeta(w.spellPlainly())).FindStringIndex(text)[1]
		entry := "45 " + text[:once] + fmt.Sprintf(pick(r, " (%s)", " %s"), synonym.spelling) + text[once:]

		if _, err := table.Read("45 "+text, text); err != nil {
			continue
		}
		seen[w.spelling]++
		if reading, err := table.Read(entry, text); err == nil && reading.Value.Cmp(rat("45")) != 0 {
			t.Fatalf("%q was read as %s", entry, reading.Text)
		}
	}
	seen.require(t, 20, "t", "kW", "%", "per cent", "million", "ppmw", "ppmv")
}

// An "M" or an "m" in front of an amount is a million, so the entry has the value that "million" gives,
// or is unreadable. If it only failed to fit, some factor would let it through.
func TestAnAbbreviatedMillionIsNeverAnythingElse(t *testing.T) {
	t.Parallel()
	r, seen := rand.New(rand.NewPCG(27, 28)), tally{}
	rows := compoundRows
	rows.Units = append(slices.Clone(rows.Units), Unit{Name: "M", Spellings: []string{"M"}, Definition: "1e6"})
	tables := []*Table{compoundTable(t), mustBuild(t, rows)}
	for range 5000 {
		table := pick(r, tables...)
		text, u := randomUnit(r).spell(r)
		want, err := table.Read("1.2 million "+text, text)
		if u[0].below || err != nil {
			continue
		}

		entry := "1.2" + fmt.Sprintf(pick(r, "%s ", " %s ", " %s·", "%s-", "%s. ", " (%s) "), pick(r, "M", "m")) + text
		got, err := table.Read(entry, text)
		seen[outcomeOf(got, err)]++
		if differsFromRefusal(unreadable, err) != nil && (err != nil || got.Value.Cmp(want.Value) != 0) {
			t.Fatalf("%q: got %+v, %v, want %s", entry, got, err, want.Text)
		}
	}
	seen.require(t, 100, "accepted", "entry: bad unit")
}
