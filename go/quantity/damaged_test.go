package quantity

import (
	"fmt"
	"math/rand/v2"
	"regexp"
	"slices"
	"strings"
	"testing"
)

// An entry is read as just what the plain reader says, or refused if that can't read it. So a part
// that's dropped shows up, in the value or as an entry that should have been refused.
func TestDamagedEntriesMatchThePlainReader(t *testing.T) {
	t.Parallel()
	table, words, r, seen := compoundTable(t), compoundVocabulary(), rand.New(rand.NewPCG(7, 8)), tally{}
	for range 40000 {
		q := randomQuestion(r)
		entry := pick(r, "1,234.5 ", "-0.50", "12 000 ", "7e-2 ", ".5 ", "340") + q.fromText
		for range r.IntN(3) {
			at := pick(r, r.IntN(len(entry)+1), r.IntN(len(entry)+1), len(entry))
			entry = entry[:at] + pick(r, damage...) + entry[min(at+pick(r, 0, 0, 1, 2), len(entry)):]
		}

		value, lastDigit, written, refusal := words.entry(entry)
		if refusal != nil {
			seen[string(refusal.Reason)]++
			_, err := table.Read(entry, q.toText, q.factorTexts...)
			if err := differsFromRefusal(refusal, err); err != nil {
				t.Fatalf("%q: %v", entry, err)
			}
			continue
		}

		// Damage usually changes what an entry measures, so it's also read in a unit that fits it.
		fittingText, fitting := written.reworded(r).spellPlainly()
		for _, to := range []question{q, {toText: fittingText, to: fitting}} {
			want := plainRead(written, to.to, to.factors)
			if want.reason == "" {
				seen["accepted"]++
			}
			reading, err := table.Read(entry, to.toText, to.factorTexts...)
			if err := want.differsFromReading(value, lastDigit, reading, err); err != nil {
				t.Fatalf("%q as %q with %q: %v", entry, to.toText, to.factorTexts, err)
			}
			if err == nil {
				checkReading(t, table, reading, to.toText, to.factorTexts)
			}
		}
	}
	seen.require(t, 100, "accepted", string(unreadable.Reason), string(Ambiguous))
}

// Spaces around an entry change nothing until it's over 1,000 bytes. Then it's too long, whatever
// else is wrong with it, and only a mistake of the office's comes first.
func TestOnlyLengthMakesAnEntryTooLong(t *testing.T) {
	t.Parallel()
	table, r, seen := compoundTable(t), rand.New(rand.NewPCG(19, 20)), tally{}
	for range 5000 {
		q := randomQuestion(r)
		short := "340 " + q.fromText + pick(r, "", "", " ton", "\xff", pick(r, damage...))
		size := pick(r, 999, 1000, 1001, 1002, 1001+r.IntN(20000))
		before := pick(r, "", " ", strings.Repeat("\u00a0", 300))
		entry := before + short + strings.Repeat(" ", size-len(before)-len(short))
		expected := pick(r, q.toText, q.toText, q.toText, "parsec", "\xff")
		factors := append(q.factorTexts, pick(r, nil, nil, nil, []string{"0 kg"}, []string{"\xff"})...)

		want := outcomeOf(table.Read(short, expected, factors...))
		if size > 1000 {
			// An empty entry is refused too, but only once the office's texts have been read.
			if want = outcomeOf(table.Read("", expected, factors...)); want == "entry: bad number" {
				want = "entry: too long"
			}
		}
		seen[want]++
		reading, err := table.Read(entry, expected, factors...)
		if got := outcomeOf(reading, err); got != want {
			t.Fatalf("%q in %d bytes, as %q with %q: got %s, want %s", short, size, expected, factors, got, want)
		}
		if want == "entry: too long" && err.Error() != "entry: an entry can have at most 1,000 bytes, counting spaces" {
			t.Fatalf("%q in %d bytes: got the error %v", short, size, err)
		}
	}
	seen.require(t, 50, "accepted", "entry: too long", "entry: ambiguous", "entry: bad encoding",
		"expected unit: unknown word", "expected unit: bad encoding", "factor: bad number", "factor: bad encoding")
}

// This one is from the supplier's side, and doesn't ask the plain reader, which could share a mistake.
// A range has to be unreadable. If it only failed to fit, some other expected unit would accept it.
func TestNoRangeIsReadAsOneQuantity(t *testing.T) {
	t.Parallel()
	table, r := compoundTable(t), rand.New(rand.NewPCG(9, 10))
	for range 5000 {
		u := randomUnit(r)
		text, _ := u.spell(r)
		other, lowUnit := u.reworded(r).spell(r)
		scale, firstWord := pick(r, "", "million ", "% "), ""
		if !lowUnit[0].below {
			firstWord = lowUnit[0].terms[0].spelling
		}
		low := pick(r, "", scale, scale+text, other, firstWord)
		entry := fmt.Sprintf("0.5 %s%s%d %s%s", strings.TrimSpace(low), pick(r, "-", "–", " - ", " to "), 1+r.IntN(11), scale, text)
		_, err := table.Read(entry, text)
		if err := differsFromRefusal(unreadable, err); err != nil {
			t.Fatalf("%q: %v", entry, err)
		}
	}
}

// This is from the supplier's side too. Saying a word again, as in "tonnes (t)", adds nothing to an
// entry, so it's refused or has the same value.
func TestARestatedWordNeverChangesTheValue(t *testing.T) {
	t.Parallel()
	table, r, seen := compoundTable(t), rand.New(rand.NewPCG(13, 14)), tally{}
	for range 5000 {
		u := randomUnit(r)
		text, _ := u.spellPlainly()
		w := pick(r, pick(r, u...).terms...)
		synonym := pick(r, slices.DeleteFunc(slices.Concat(compoundWords...), func(other word) bool { return !w.isSameAs(other) })...)
		once := regexp.MustCompile(`(^|[ */])` + regexp.QuoteMeta(w.spellPlainly())).FindStringIndex(text)[1]
		entry := "45 " + text[:once] + fmt.Sprintf(pick(r, " (%s)", " %s"), synonym.spelling) + text[once:]

		if _, err := table.Read("45 "+text, text); err != nil {
			continue
		}
		seen[w.spelling]++
		if reading, err := table.Read(entry, text); err == nil && reading.Value.Cmp(rat("45")) != 0 {
			t.Fatalf("%q was read as %s", entry, reading.Text)
		}
	}
	seen.require(t, 20, "t", "kW", "%", "per cent", "million", "ppmw", "ppmv")
}

// This is from the supplier's side too. An "M" or an "m" in front of an amount is a million, so the
// entry has the value that "million" gives, or is unreadable. If it only failed to fit, some factor
// would let it through.
func TestAnAbbreviatedMillionIsNeverAnythingElse(t *testing.T) {
	t.Parallel()
	r, seen := rand.New(rand.NewPCG(27, 28)), tally{}
	rows := compoundRows
	rows.Units = append(slices.Clone(rows.Units), Unit{Name: "M", Spellings: []string{"M"}, Definition: "1e6"})
	tables := []*Table{compoundTable(t), mustBuild(t, rows)}
	for range 5000 {
		table := pick(r, tables...)
		text, u := randomUnit(r).spell(r)
		want, err := table.Read("1.2 million "+text, text)
		if u[0].below || err != nil {
			continue
		}

		entry := "1.2" + fmt.Sprintf(pick(r, "%s ", " %s ", " %s·", "%s-", "%s. ", " (%s) "), pick(r, "M", "m")) + text
		got, err := table.Read(entry, text)
		seen[outcomeOf(got, err)]++
		if differsFromRefusal(unreadable, err) != nil && (err != nil || got.Value.Cmp(want.Value) != 0) {
			t.Fatalf("%q: got %+v, %v, want %s", entry, got, err, want.Text)
		}
	}
	seen.require(t, 100, "accepted", "entry: bad unit")
}
