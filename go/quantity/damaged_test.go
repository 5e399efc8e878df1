package quantity

// These tests damage entries at random, and check that each is read rightly or refused.

import (
	"errors"
	"math/rand/v2"
	"strings"
	"testing"
)

// An entry is read as just what the plain reader says, or refused if that can't read it. So a part
// that's dropped shows up, in the value or as an entry that should have been refused.
func TestDamagedEntriesMatchThePlainReader(t *testing.T) {
	t.Parallel()
	table, words, r, seen := compoundTable(t), compoundVocabulary(), rand.New(rand.NewPCG(7, 8)), tally{}
	for range 40000 {
		q := randomQuestion(r)
		entry := pick(r, "1,234.5 ", "-0.50", "12 000 ", "7e-2 ", ".5 ", "340") + q.fromText
		for range r.IntN(3) {
			at := pick(r, r.IntN(len(entry)+1), r.IntN(len(entry)+1), len(entry))
			entry = entry[:at] + pick(r, damage...) + entry[min(at+pick(r, 0, 0, 1, 2), len(entry)):]
		}

		value, lastDigit, written, refusal := words.entry(entry)
		if refusal != nil {
			seen[string(refusal.Reason)]++
			_, err := table.Read(entry, q.toText, q.factorTexts...)
			if err := differsFromRefusal(refusal, err); err != nil {
				t.Fatalf("%q: %v", entry, err)
			}
			continue
		}

		// Damage usually changes what an entry measures, so it's also read in a unit that fits it.
		fittingText, fitting := written.reworded(r).spellPlainly()
		for _, to := range []question{q, {toText: fittingText, to: fitting}} {
			want := plainRead(written, to.to, to.factors)
			if want.reason == "" {
				seen["accepted"]++
			}
			reading, err := table.Read(entry, to.toText, to.factorTexts...)
			if err := want.differsFromReading(value, lastDigit, reading, err); err != nil {
				t.Fatalf("%q as %q with %q: %v", entry, to.toText, to.factorTexts, err)
			}
			if err == nil {
				checkReading(t, table, reading, to.toText, to.factorTexts)
			}
		}
	}
	seen.require(t, 100, "accepted", string(unreadable.Reason), string(Ambiguous))
}

func TestDamagedEntriesAreReadOrRefused(t *testing.T) {
	table, r := smallTable(t), rand.New(rand.NewPCG(3, 4))
	pieces := strings.Split("| |/|per |(|)|^|-|·|.|,|0|2|e9|100 |²|⁻|₂|é|\xff|of |t|ton|km|CH4|CO2e", "|")
	accepted := 0
	for range 50000 {
		shape := randomShape(r)
		unit, _ := shape.spell(r)
		expected, _ := shape.spell(r)
		entry := "1,234.5 " + pick(r, unit, strings.Replace(unit, shape.substance, "", 1))
		for range 1 + r.IntN(2) {
			at := r.IntN(len(entry) + 1)
			entry = entry[:at] + pick(r, pieces...) + entry[min(at+r.IntN(3), len(entry)):]
		}

		reading, err := table.Read(entry, expected, warmingWithPer)
		if refusal := new(*Refusal); err == nil {
			accepted++
			checkReading(t, table, reading, expected, []string{warmingWithPer})
		} else if !errors.As(err, refusal) || (*refusal).Input != InEntry {
			t.Fatalf("%q as %q: %v", entry, expected, err)
		}
	}
	if accepted < 1000 {
		t.Errorf("only %d entries were read, so this checks little", accepted)
	}
}
