package quantity

// These tests are of chains of factors.

import (
	"fmt"
	"math/rand/v2"
	"slices"
	"strings"
	"testing"
)

// randomSide makes something for one side of a factor's line. Half are diesel, so that many factors
// can be turned over.
func randomSide(r *rand.Rand) unit {
	side := unit{randomGroup(r, false)}
	if r.IntN(2) == 0 {
		side[0].substance = "diesel"
	}
	if r.IntN(10) == 0 {
		side = append(side, randomGroup(r, false))
	}
	return side
}

// randomChainQuestion makes a path of one to five factors, with some the wrong way up and some that
// cut across it. The two units have its ends, above or below the line.
func randomChainQuestion(r *rand.Rand) (q question) {
	sides := []unit{randomSide(r)}
	var units []unit
	for i := range pick(r, 1, 2, 2, 3, 3, 4, 4, 5) {
		sides = append(sides, randomSide(r))
		u := slices.Concat(sides[i+1], sides[i].inverse())
		units = append(units, pick(r, u, u, u, u, u.inverse()))
	}
	for range pick(r, 0, 0, 1, 2, 3) {
		units = append(units, slices.Concat(pick(r, sides...), pick(r, sides...).inverse()))
	}
	r.Shuffle(len(units), func(i, j int) { units[i], units[j] = units[j], units[i] })
	for i, u := range units {
		text, written := u.reworded(r).spell(r)
		amount := fmt.Sprint(i+1, pick(r, "", ".5", ".07"))
		q.factorTexts = append(q.factorTexts, amount+" "+text)
		q.factors = append(q.factors, factor{rat(amount), written})
	}

	from, to := sides[0], sides[len(sides)-1]
	if r.IntN(2) == 0 {
		from, to = to, from
	}
	if r.IntN(3) == 0 {
		from, to = from.inverse(), to.inverse()
	}
	rest := pick(r, nil, unit{randomGroup(r, !from[0].below)}, randomUnit(r))
	from, to = slices.Concat(from, rest), slices.Concat(to, rest)
	if r.IntN(4) == 0 {
		from[r.IntN(len(from))].substance = ""
	}
	q.fromText, q.from = from.reworded(r).spell(r)
	q.toText, q.to = to.reworded(r).spell(r)
	return q
}

func TestChainsMatchThePlainModel(t *testing.T) {
	t.Parallel()
	table, r, seen := compoundTable(t), rand.New(rand.NewPCG(23, 24)), tally{}
	for range 10000 {
		checkAgainstPlainModel(t, r, table, randomChainQuestion(r), seen)
	}

	kinds := []string{string(DifferentDimension), string(DifferentSubstance), string(UnclearSubstance), string(SeveralFactors)}
	for count := 1; count <= 4; count++ {
		steps := "to base units " + strings.Repeat("apply factor ", count) + "from base units]"
		kinds = append(kinds, "["+steps, "[assume substance "+steps)
	}
	seen.require(t, 10, kinds...)
}

// Only the message of a refusal may change.
func TestTheOrderOfFactorsMakesNoDifference(t *testing.T) {
	t.Parallel()
	table, r := compoundTable(t), rand.New(rand.NewPCG(25, 26))
	for range 5000 {
		q := randomChainQuestion(r)
		outcome := func() string {
			reading, err := table.Read("340 "+q.fromText, q.toText, q.factorTexts...)
			if err != nil {
				return fmt.Sprint(refusalOf(t, err).Input, refusalOf(t, err).Reason)
			}
			return fmt.Sprint(reading)
		}
		before := outcome()
		r.Shuffle(len(q.factorTexts), func(i, j int) { q.factorTexts[i], q.factorTexts[j] = q.factorTexts[j], q.factorTexts[i] })
		if after := outcome(); after != before {
			t.Fatalf("%q as %q with %q: got %s, and %s in another order", q.fromText, q.toText, q.factorTexts, after, before)
		}
	}
}
