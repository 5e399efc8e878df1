package quantity

// These tests are of an entry's value, steps and text, and of units that don't match.

import (
	"fmt"
	"math/big"
	"math/rand/v2"
	"strings"
	"testing"
)

func TestAMismatchQuotesBothUnits(t *testing.T) {
	table := sampleTable(t, defined("ppmv", "1 mL/m3"))
	for _, c := range []struct{ number, unit, expected string }{
		{"1.9", "ppmv CH4", "mL CH4/L CH4"},
		{"120", "g/km CO2", "g CO2/km"},
	} {
		message := checkRefused(t, table, InEntry, DifferentSubstance, c.number+" "+c.unit, c.expected)
		if !strings.Contains(message, c.unit) || !strings.Contains(message, c.expected) {
			t.Errorf("%q as %q: got the message %q", c.unit, c.expected, message)
		}
	}
}

// This makes up the text of each entry, and so knows what it means without parsing it.
func TestEntriesMatchTheModel(t *testing.T) {
	table, r := smallTable(t), rand.New(rand.NewPCG(1, 2))
	for range 20000 {
		from := randomShape(r)
		to := pick(r, from, shape{pick(r, "CO2e", "CH4"), from.per}, randomShape(r))
		factors := pick(r, nil, []string{warmingWithPer})
		unit, fromSize := from.spell(r)
		expected, toSize := to.spell(r)
		decimals, exponent := r.IntN(4), r.IntN(9)-4
		number := fmt.Sprintf("%se%d", big.NewRat(r.Int64N(200000)-1000, 1000).FloatString(decimals), exponent)
		entry := number + " " + unit

		reading, err := table.Read(entry, expected, factors...)
		if from.per != to.per || (from.substance != to.substance && factors == nil) {
			want := DifferentSubstance
			if from.per != to.per {
				want = DifferentDimension
			}
			if got := refusalOf(t, err); got.Reason != want {
				t.Fatalf("%q as %q: got %#v, want %s", entry, expected, got, want)
			}
			continue
		}
		if err != nil {
			t.Fatalf("%q as %q: %v", entry, expected, err)
		}

		potency := map[string]*big.Rat{"CO2e": rat("1"), "CH4": rat("28")}
		scale := new(big.Rat).Quo(times(fromSize, potency[from.substance]), times(toSize, potency[to.substance]))
		if want := times(rat(number), scale); reading.Value.Cmp(want) != 0 {
			t.Fatalf("%q as %q: got %v, want %v", entry, expected, reading.Value, want)
		}
		if want := plainRound(reading.Value, times(rat(fmt.Sprintf("1e%d", exponent-decimals)), scale)); reading.Number != want {
			t.Fatalf("%q as %q: got %s, want %s", entry, expected, reading.Number, want)
		}
		checkReading(t, table, reading, expected, factors)
	}
}

func TestCompoundUnitsMatchThePlainModel(t *testing.T) {
	t.Parallel()
	table, r, seen := compoundTable(t), rand.New(rand.NewPCG(5, 6)), tally{}
	for range 20000 {
		checkAgainstPlainModel(t, r, table, randomQuestion(r), seen)
	}
	seen.require(t, 50,
		"[to base units from base units]", "[to base units apply factor from base units]",
		"[assume substance to base units from base units]", "[assume substance to base units apply factor from base units]",
		string(DifferentDimension), string(DifferentSubstance), string(UnclearSubstance), string(SeveralFactors))
}

// Two measures can read alike, so whoever gets a mismatch has to see both units as they were written.
func TestEveryMismatchQuotesBothUnits(t *testing.T) {
	t.Parallel()
	table, r, seen := compoundTable(t), rand.New(rand.NewPCG(21, 22)), tally{}
	for range 5000 {
		q := randomQuestion(r)
		_, readErr := table.Read("340 "+q.fromText+" ", " "+q.toText, q.factorTexts...)
		_, convertErr := table.Convert(rat("340"), q.fromText+" ", " "+q.toText, q.factorTexts...)
		for call, err := range map[string]error{"Read": readErr, "Convert": convertErr} {
			if err == nil {
				continue
			}
			refusal := refusalOf(t, err)
			if refusal.Reason != DifferentDimension && refusal.Reason != DifferentSubstance {
				continue
			}
			seen[call+": "+string(refusal.Reason)]++
			for _, text := range []string{q.fromText, q.toText} {
				if !strings.Contains(refusal.Message, "'"+strings.TrimSpace(text)+"'") {
					t.Fatalf("%s of %q as %q: %q isn't quoted in %q", call, q.fromText, q.toText, text, refusal.Message)
				}
			}
		}
	}
	seen.require(t, 100, "Read: different dimension", "Read: different substance",
		"Convert: different dimension", "Convert: different substance")
}
