package quantity

// These tests check the library against a plain model, which makes up the text of each entry and so
// knows what it means without parsing it.

import (
	"errors"
	"fmt"
	"math/big"
	"math/rand/v2"
	"strings"
	"testing"
)

// The size of each unit in grams, joules or metres, worked out by hand.
var modelUnits = [][][2]string{
	{{"g", "1"}, {"kg", "1000"}, {"kt", "1e9"}, {"lb", "453.59237"}, {"short ton", "907184.74"}},
	{{"J", "1"}, {"MJ", "1e6"}, {"kWh", "3.6e6"}, {"MWh", "3.6e9"}},
	{{"m", "1"}, {"km", "1000"}, {"mi", "1609.344"}},
}

// A shape is what a unit measures: a mass of a substance, per some powers of energy and length.
type shape struct {
	substance string
	per       [2]int
}

func randomShape(r *rand.Rand) shape {
	return shape{pick(r, "CO2e", "CH4"), [2]int{r.IntN(3), r.IntN(3)}}
}

// spell writes some unit of this shape in some notation, and returns its size.
func (s shape) spell(r *rand.Rand) (string, *big.Rat) {
	mass := pick(r, modelUnits[0]...)
	text, size := mass[0]+pick(r, " ", "", "-", " of ")+s.substance, rat(mass[1])
	usesPowers, joiner := r.IntN(3) == 0, pick(r, "/", " per ")
	for _, dimension := range r.Perm(2) {
		power := s.per[dimension]
		if power == 0 {
			continue
		}
		unit := pick(r, modelUnits[1+dimension]...)
		for range power {
			size.Quo(size, rat(unit[1]))
		}
		switch {
		case usesPowers:
			text += fmt.Sprintf(" %s%s%d", unit[0], pick(r, "-", "^-"), power)
		case power == 1:
			text += joiner + unit[0]
		default:
			text += joiner + unit[0] + pick(r, "2", "^2", "²", " "+unit[0])
		}
		joiner = pick(r, "/", " per ", "·", " ")
	}
	return text, size
}

func TestEntriesMatchTheModel(t *testing.T) {
	table, r := smallTable(t), rand.New(rand.NewPCG(1, 2))
	for range 20000 {
		from := randomShape(r)
		to := pick(r, from, shape{pick(r, "CO2e", "CH4"), from.per}, randomShape(r))
		factors := pick(r, nil, []string{warming})
		unit, fromSize := from.spell(r)
		expected, toSize := to.spell(r)
		decimals, exponent := r.IntN(4), r.IntN(9)-4
		number := fmt.Sprintf("%se%d", big.NewRat(r.Int64N(200000)-1000, 1000).FloatString(decimals), exponent)
		entry := number + " " + unit

		reading, err := table.Read(entry, expected, factors...)
		if from.per != to.per || (from.substance != to.substance && factors == nil) {
			want := DifferentSubstance
			if from.per != to.per {
				want = DifferentDimension
			}
			if got := refusalOf(t, err); got.Reason != want {
				t.Fatalf("%q as %q: got %#v, want %s", entry, expected, got, want)
			}
			continue
		}
		if err != nil {
			t.Fatalf("%q as %q: %v", entry, expected, err)
		}

		potency := map[string]*big.Rat{"CO2e": rat("1"), "CH4": rat("28")}
		scale := new(big.Rat).Quo(times(fromSize, potency[from.substance]), times(toSize, potency[to.substance]))
		if want := times(rat(number), scale); reading.Value.Cmp(want) != 0 {
			t.Fatalf("%q as %q: got %v, want %v", entry, expected, reading.Value, want)
		}
		if want := plainRound(reading.Value, times(rat(fmt.Sprintf("1e%d", exponent-decimals)), scale)); reading.Number != want {
			t.Fatalf("%q as %q: got %s, want %s", entry, expected, reading.Number, want)
		}
		checkReading(t, table, reading, expected, factors)
	}
}

func TestDamagedEntriesAreReadOrRefused(t *testing.T) {
	table, r := smallTable(t), rand.New(rand.NewPCG(3, 4))
	pieces := strings.Split("| |/|per |(|)|^|-|·|.|,|0|2|e9|100 |²|⁻|₂|é|\xff|of |t|ton|km|CH4|CO2e", "|")
	accepted := 0
	for range 50000 {
		shape := randomShape(r)
		unit, _ := shape.spell(r)
		expected, _ := shape.spell(r)
		entry := "1,234.5 " + pick(r, unit, strings.Replace(unit, shape.substance, "", 1))
		for range 1 + r.IntN(2) {
			at := r.IntN(len(entry) + 1)
			entry = entry[:at] + pick(r, pieces...) + entry[min(at+r.IntN(3), len(entry)):]
		}

		reading, err := table.Read(entry, expected, warming)
		if refusal := new(*Refusal); err == nil {
			accepted++
			checkReading(t, table, reading, expected, []string{warming})
		} else if !errors.As(err, refusal) || (*refusal).Input != InEntry {
			t.Fatalf("%q as %q: %v", entry, expected, err)
		}
	}
	if accepted < 1000 {
		t.Errorf("only %d entries were read, so this checks little", accepted)
	}
}
