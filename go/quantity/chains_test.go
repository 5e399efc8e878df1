package quantity

// These tests are of chains of factors.

import (
	"fmt"
	"math/big"
	"math/rand/v2"
	"slices"
	"strings"
	"testing"
	"time"
)

func by(factor string) string { return "multiplied by " + factor }

func over(factor string) string { return "divided by " + factor }

func factorSteps(steps []Step) (explanations []string) {
	for _, step := range steps {
		if step.Kind == ApplyFactor {
			explanations = append(explanations, step.Explanation)
		}
	}
	return explanations
}

func TestFactorsAreChained(t *testing.T) {
	table := sampleTable(t)
	const negative, direct, power = "2.68 kg CO2e L-1 diesel", "3.2 t CO2e/t diesel", "10 kWh/L diesel"
	all := list(density, burning, warming, heatPerLitre, mileage, slip, heatPerKilo, grid)
	for _, c := range []struct {
		entry, expected string
		factors         []string
		text, exact     string
		steps           []string
	}{
		{"10.5 t diesel", "t CO2e", list(density, burning), "33.5 t CO2e", "67/2", list(over(density), by(burning))},
		{"10.5 t diesel", "t CO2e", list(burning, density), "33.5 t CO2e", "67/2", list(over(density), by(burning))},
		{"10.5 t diesel", "t CO2e", list(density, negative), "33.5 t CO2e", "67/2", list(over(density), by(negative))},
		{"40,000 km", "kg CO2e", list(warming, slip, mileage, heatPerLitre), "12.5798 kg CO2e", "12.57984",
			list(by(mileage), by(heatPerLitre), by(slip), by(warming))},
		{"3.2 kg CO2e/kg diesel", "g CO2e/MJ diesel", list(heatPerLitre, density), "75 g CO2e/MJ diesel", "224/3",
			list(by(density), over(heatPerLitre))},
		{"10.5 t diesel", "t CO2e", list(density, burning, direct), "33.6 t CO2e", "33.6", list(by(direct))},
		{"10.5 t diesel", "t CO2e", list(density, burning, heatPerKilo, slip, warming), "33.5 t CO2e", "67/2",
			list(over(density), by(burning))},
		{"340 g/kWh", "g CO2e/km", list(mileage, power), "272.0 g CO2e/km", "272", list(by(power), by(mileage))},
		{"10 t", "t CO2e", list(density, burning), "10 t CO2e", "10", nil},
		{"4 t CH4/yr", "t CO2e/yr", all, "110 t CO2e/yr", "112", list(by(warming))},
	} {
		exact, _ := new(big.Rat).SetString(c.exact)
		got, err := table.Read(c.entry, c.expected, c.factors...)
		if err != nil || got.Text != c.text || got.Value.Cmp(exact) != 0 || !slices.Equal(factorSteps(got.Steps), c.steps) {
			t.Errorf("%q as %q with %q: got %+v, %v", c.entry, c.expected, c.factors, got, err)
		}
	}
}

func TestAChainConvertsBack(t *testing.T) {
	got, err := sampleTable(t).Convert(big.NewRat(67, 2), "t CO2e", "t diesel", density, burning)
	if err != nil || got.Value.RatString() != "21/2" || !slices.Equal(factorSteps(got.Steps), list(over(burning), by(density))) {
		t.Errorf("got %+v, %v", got, err)
	}
}

func TestALabelIsFilledInBeforeAChain(t *testing.T) {
	got, err := sampleTable(t).Read("340 g/kWh", "g CO2e/km", mileage, "10 kWh/L diesel")
	if err != nil || got.Steps[0].Kind != AssumeSubstance || got.Steps[0].Unit != "g CO2e/kWh" {
		t.Errorf("got %+v, %v", got, err)
	}
}

func TestTheEntryIsAtFaultWhereNoChainMayBeUsed(t *testing.T) {
	table := sampleTable(t)
	for _, c := range []struct {
		entry, expected string
		factors         []string
		reason          Reason
	}{
		{"40,000 km", "kg CO2e", list(warming, slip, mileage, density, heatPerKilo), DifferentDimension},
		{"500 L diesel", "kWh", list(burning, grid), DifferentDimension},
		{"340 g CO2e/kWh", "L diesel/km", list(grid, mileage), DifferentDimension},
		{"5 t N2O", "t CO2e", list(burning, "0.1 g N2O/L diesel"), DifferentSubstance},
		{"10.5 t diesel", "t CO2e", list(density, "2.68 kg CO2e/L"), DifferentSubstance},
		{"10 t", "t CO2e", list("1.5 EUR/kg", "0.3 kg CO2e/EUR"), UnclearSubstance},
		{"340 g/kWh", "g CO2e/km", list(mileage, "10 kWh/L diesel", "2 g CO2e kWh/g km"), UnclearSubstance},
		{"50 %", "kg CO2e/km", list(mileage, burning), DifferentDimension},
		{"4 t CH4/yr", "t CO2e", list(warming, "1 yr"), DifferentDimension},
	} {
		checkRefused(t, table, InEntry, c.reason, c.entry, c.expected, c.factors...)
	}
}

func TestNeitherOfTwoChainsIsPicked(t *testing.T) {
	factors := list(density, burning, heatPerKilo, "74 g CO2e/MJ diesel")
	message := checkRefused(t, sampleTable(t), InFactor, SeveralFactors, "10.5 t diesel", "t CO2e", factors...)
	for _, factor := range factors {
		if !strings.Contains(message, "'"+factor+"'") {
			t.Errorf("%q isn't quoted in %q", factor, message)
		}
	}
}

// withAmounts gives each unit every amount from 1 to count.
func withAmounts(count int, units ...string) (factors []string) {
	for _, unit := range units {
		for amount := range count {
			factors = append(factors, fmt.Sprint(amount+1, " ", unit))
		}
	}
	return factors
}

func TestTwoHundredFactorsTakeUnderASecond(t *testing.T) {
	table := sampleTable(t)
	fleet := withAmounts(50, "L diesel/100 km", "MJ diesel/L diesel", "kg CH4/TJ diesel", "kg CO2e/kg CH4")
	wide := "EUR h m kWh lb CO2 EUR h m kWh lb CH4 EUR h m kWh lb N2O " + strings.Repeat("lb9 ", 220) + "CO2 "
	var unlinked []string
	for i := range 200 {
		unlinked = append(unlinked, fmt.Sprintf("2 kg%d h%d diesel/m%d EUR%d diesel", 1+i%9, 1+i/9%9, 1+i%7, 1+i/7%9))
	}

	for _, c := range []struct {
		entry, expected string
		factors         []string
		input           Input
		reason          Reason
	}{
		{"40,000 km", "kg CO2e", fleet, InFactor, SeveralFactors},
		{"40,000 km", "kg water", fleet, InEntry, DifferentDimension},

		// Many pairs of ends fit, and there are many ways on from each, but none joins them.
		{"5 kg diesel/h", "kg CO2e/h water", withAmounts(100, "L diesel/kg diesel", "kg CO2e/t CO2e"), InEntry, DifferentSubstance},
		{"5 kg diesel/h", "kg CO2e/h water", withAmounts(100, "kg diesel/t diesel", "kg CO2e/t CO2e"), InEntry, DifferentSubstance},
		{"5 " + wide + "kg diesel/h", wide + "kg CO2e/h water", withAmounts(100, "kg diesel/t diesel", "kg CO2e/t CO2e"), InEntry, DifferentSubstance},
		{"5 kg diesel", "kg CO2e", append(withAmounts(199, "kg diesel/t diesel"), grid), InEntry, DifferentSubstance},
		// Every chain that returns to its start has the right powers, and the wrong share.
		{"5 g/kg", "mL diesel/L diesel", withAmounts(200, "kg diesel/t diesel"), InEntry, DifferentDimension},
		// Both readings of the entry are searched, and hardly any two sides are alike.
		{"5 " + wide + "t/km", wide + "t CO2e/h", unlinked, InEntry, DifferentDimension},
		{"5 t/km", "t CO2e/h", unlinked, InEntry, DifferentDimension},
	} {
		start := time.Now()
		_, err := table.Read(c.entry, c.expected, c.factors...)
		took := time.Since(start)
		t.Logf("%.20q as %.20q: %v", c.entry, c.expected, took)
		if !isRefusal(err, c.input, c.reason) || took >= time.Second {
			t.Errorf("%q as %q: got %v after %v", c.entry, c.expected, err, took)
		}
	}
}

// randomSide makes something for one side of a factor's line. Half are diesel, so that many factors
// can be turned over.
func randomSide(r *rand.Rand) unit {
	side := unit{randomGroup(r, false)}
	if r.IntN(2) == 0 {
		side[0].substance = "diesel"
	}
	if r.IntN(10) == 0 {
		side = append(side, randomGroup(r, false))
	}
	return side
}

// randomChainQuestion makes a path of one to five factors, with some the wrong way up and some that
// cut across it. The two units have its ends, above or below the line.
func randomChainQuestion(r *rand.Rand) (q question) {
	sides := []unit{randomSide(r)}
	var units []unit
	for i := range pick(r, 1, 2, 2, 3, 3, 4, 4, 5) {
		sides = append(sides, randomSide(r))
		u := slices.Concat(sides[i+1], sides[i].inverse())
		units = append(units, pick(r, u, u, u, u, u.inverse()))
	}
	for range pick(r, 0, 0, 1, 2, 3) {
		units = append(units, slices.Concat(pick(r, sides...), pick(r, sides...).inverse()))
	}
	r.Shuffle(len(units), func(i, j int) { units[i], units[j] = units[j], units[i] })
	for i, u := range units {
		text, written := u.reworded(r).spell(r)
		amount := fmt.Sprint(i+1, pick(r, "", ".5", ".07"))
		q.factorTexts = append(q.factorTexts, amount+" "+text)
		q.factors = append(q.factors, factor{rat(amount), written})
	}

	from, to := sides[0], sides[len(sides)-1]
	if r.IntN(2) == 0 {
		from, to = to, from
	}
	if r.IntN(3) == 0 {
		from, to = from.inverse(), to.inverse()
	}
	rest := pick(r, nil, unit{randomGroup(r, !from[0].below)}, randomUnit(r))
	from, to = slices.Concat(from, rest), slices.Concat(to, rest)
	if r.IntN(4) == 0 {
		from[r.IntN(len(from))].substance = ""
	}
	q.fromText, q.from = from.reworded(r).spell(r)
	q.toText, q.to = to.reworded(r).spell(r)
	return q
}

func TestChainsMatchThePlainModel(t *testing.T) {
	t.Parallel()
	table, r, seen := compoundTable(t), rand.New(rand.NewPCG(23, 24)), tally{}
	for range 10000 {
		checkAgainstPlainModel(t, r, table, randomChainQuestion(r), seen)
	}

	kinds := []string{string(DifferentDimension), string(DifferentSubstance), string(UnclearSubstance), string(SeveralFactors)}
	for count := 1; count <= 4; count++ {
		steps := "to base units " + strings.Repeat("apply factor ", count) + "from base units]"
		kinds = append(kinds, "["+steps, "[assume substance "+steps)
	}
	seen.require(t, 10, kinds...)
}

// Only the message of a refusal may change.
func TestTheOrderOfFactorsMakesNoDifference(t *testing.T) {
	t.Parallel()
	table, r := compoundTable(t), rand.New(rand.NewPCG(25, 26))
	for range 5000 {
		q := randomChainQuestion(r)
		outcome := func() string {
			reading, err := table.Read("340 "+q.fromText, q.toText, q.factorTexts...)
			if err != nil {
				return fmt.Sprint(refusalOf(t, err).Input, refusalOf(t, err).Reason)
			}
			return fmt.Sprint(reading)
		}
		before := outcome()
		r.Shuffle(len(q.factorTexts), func(i, j int) { q.factorTexts[i], q.factorTexts[j] = q.factorTexts[j], q.factorTexts[i] })
		if after := outcome(); after != before {
			t.Fatalf("%q as %q with %q: got %s, and %s in another order", q.fromText, q.toText, q.factorTexts, after, before)
		}
	}
}
