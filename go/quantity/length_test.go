package quantity

// These tests are of the limit on an entry's length.

import (
	"math/rand/v2"
	"strings"
	"testing"
)

// slowEntry takes seconds to work out, since its unit's size has hundreds of thousands of digits.
var slowEntry = "1 t " + strings.Repeat("lb9 ", 2000) + "/" + strings.Repeat("kg9 ", 2000)

func spaces(count int) string { return strings.Repeat(" ", count) }

func TestALongEntryIsRefused(t *testing.T) {
	table := sampleTable(t)
	checkText(t, table, "5000 kg", "5 t"+spaces(997), "kg")

	for _, c := range []struct{ entry, expected string }{
		{"5 t" + spaces(998), "kg"},
		{"5 ton" + spaces(996), "kg"},
		{"5 m\xb3" + spaces(997), "L"},
		{slowEntry, "t"},
	} {
		checkRefused(t, table, InEntry, TooLong, c.entry, c.expected)
	}

	checkRefused(t, table, InExpectedUnit, UnknownWord, "5 t"+spaces(998), "parsec")
}

func TestTheOfficesTextsHaveNoLimit(t *testing.T) {
	table, padding := sampleTable(t), spaces(2000)
	checkConverted(t, table, "5000", "5", "t"+padding, "kg"+padding)
	checkText(t, table, "1.0 t CO2e", "5 MWh", "t CO2e"+padding, grid+padding)
}

// Spaces around an entry change nothing until it's over 1,000 bytes. Then it's too long, whatever
// else is wrong with it, and only a mistake of the office's comes first.
func TestOnlyLengthMakesAnEntryTooLong(t *testing.T) {
	t.Parallel()
	table, r, seen := compoundTable(t), rand.New(rand.NewPCG(19, 20)), tally{}
	for range 5000 {
		q := randomQuestion(r)
		short := "340 " + q.fromText + pick(r, "", "", " ton", "\xff", pick(r, damage...))
		size := pick(r, 999, 1000, 1001, 1002, 1001+r.IntN(20000))
		before := pick(r, "", " ", strings.Repeat("\u00a0", 300))
		entry := before + short + strings.Repeat(" ", size-len(before)-len(short))
		expected := pick(r, q.toText, q.toText, q.toText, "parsec", "\xff")
		factors := append(q.factorTexts, pick(r, nil, nil, nil, []string{"0 kg"}, []string{"\xff"})...)

		want := outcomeOf(table.Read(short, expected, factors...))
		if size > 1000 {
			// An empty entry is refused too, but only once the office's texts have been read.
			if want = outcomeOf(table.Read("", expected, factors...)); want == "entry: bad number" {
				want = "entry: too long"
			}
		}
		seen[want]++
		reading, err := table.Read(entry, expected, factors...)
		if got := outcomeOf(reading, err); got != want {
			t.Fatalf("%q in %d bytes, as %q with %q: got %s, want %s", short, size, expected, factors, got, want)
		}
		if want == "entry: too long" && err.Error() != "entry: an entry can have at most 1,000 bytes, counting spaces" {
			t.Fatalf("%q in %d bytes: got the error %v", short, size, err)
		}
	}
	seen.require(t, 50, "accepted", "entry: too long", "entry: ambiguous", "entry: bad encoding",
		"expected unit: unknown word", "expected unit: bad encoding", "factor: bad number", "factor: bad encoding")
}
