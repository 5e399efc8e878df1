package quantity

// These tests make up compound units and factors, and compare the library with the plain model.

import (
	"fmt"
	"math/big"
	"math/rand/v2"
	"slices"
	"strings"
	"testing"
)

func randomGroup(r *rand.Rand, below bool) group {
	g := group{below: below, substance: pick(r, "", "", "CO2e", "CO2e", "CH4", "diesel")}
	for range pick(r, 1, 1, 1, 2) {
		alike := pick(r, compoundWords[0], pick(r, compoundWords...))
		t := term{word: pick(r, alike...), power: pick(r, 1, 1, 1, 1, 2, 3)}
		if t.isNumber() {
			t.power = 1
		}
		g.terms = append(g.terms, t)
	}
	return g
}

func randomUnit(r *rand.Rand) (u unit) {
	for _, below := range pick(r, []bool{false}, []bool{true}, []bool{false, true}, []bool{false, true},
		[]bool{false, true, true}, []bool{false, false, true}) {
		u = append(u, randomGroup(r, below))
	}
	return u
}

// reworded returns a unit with the same measure, in other words and with other counts.
func (u unit) reworded(r *rand.Rand) unit {
	other := slices.Clone(u)
	for i, g := range other {
		other[i].terms, other[i].count = slices.Clone(g.terms), nil
		for j, t := range g.terms {
			for _, alike := range compoundWords {
				if slices.ContainsFunc(alike, func(w word) bool { return w.spelling == t.spelling }) {
					other[i].terms[j].word = pick(r, alike...)
				}
			}
		}
		if g.below && r.IntN(4) == 0 {
			other[i].count = rat(pick(r, "100", "2.5", "1000"))
		}
	}
	return other
}

func (u unit) inverse() unit {
	other := slices.Clone(u)
	for i := range other {
		other[i].below, other[i].count = !other[i].below, nil
	}
	return other
}

// spell writes the unit in some notation. It also returns the groups as they were written, since
// those with no label above the line have to come last, where they run together.
func (u unit) spell(r *rand.Rand) (string, unit) {
	var above, below unit
	var bare group
	for _, g := range u {
		switch {
		case g.below:
			below = append(below, g)
		case g.substance != "":
			above = append(above, g)
		default:
			bare.terms = append(bare.terms, g.terms...)
		}
	}
	if bare.terms != nil {
		above = append(above, bare)
	}

	text := ""
	for i, g := range above {
		if i > 0 {
			text += pick(r, " ", "·")
		}
		text += g.spell(r, false)
	}
	for i, g := range below {
		switch {
		case g.count != nil:
			text += pick(r, " per ", "/") + "(" + g.count.FloatString(1) + " " + g.spell(r, false) + ")"
		case len(below) == 1 && !slices.ContainsFunc(g.terms, term.isNumber) && r.IntN(3) == 0:
			text += " " + g.spell(r, true)
		case i > 0 && below[i-1].substance != "" && r.IntN(2) == 0:
			text += " " + g.spell(r, false)
		default:
			text += pick(r, " per ", "/", " / ", " PER ") + g.spell(r, false)
		}
	}
	return text, append(above, below...)
}

func (g group) spell(r *rand.Rand, isNegative bool) (text string) {
	raised := []string{"", "¹", "²", "³"}
	for i, t := range g.terms {
		if i > 0 {
			text += pick(r, " ", "·", "*", ".", "-")
		}
		text += t.spelling
		if isNegative {
			text += pick(r, fmt.Sprint(-t.power), fmt.Sprint("^", -t.power), "⁻"+raised[t.power])
		} else if t.power > 1 {
			text += pick(r, fmt.Sprint(t.power), fmt.Sprint("^", t.power), raised[t.power])
		}
	}
	if g.substance != "" {
		text += fmt.Sprintf(pick(r, " %s", " of %s", " (%s)", "-%s"), g.substance)
	}
	return text
}

// A question is the units and factors of one call, as text and as the model has them.
type question struct {
	fromText, toText string
	from, to         unit
	factorTexts      []string
	factors          []factor
}

// randomQuestion makes two units that differ in at most one group, and factors that may link them.
func randomQuestion(r *rand.Rand) (q question) {
	from := randomUnit(r)
	to, at := slices.Clone(from), r.IntN(len(from))
	link := randomUnit(r)
	switch r.IntN(5) {
	case 0:
		to[at].substance = pick(r, "CO2e", "CH4", "")
		link = append(unit{to[at]}, from[at:at+1].inverse()...)
	case 1:
		to[at] = randomGroup(r, to[at].below)
		link = append(unit{to[at]}, from[at:at+1].inverse()...)
	case 2:
		to = append(to, link...)
	}
	if r.IntN(3) == 0 {
		from[r.IntN(len(from))].substance = ""
	}
	if r.IntN(8) == 0 {
		share := randomGroup(r, false)
		link = slices.Concat(link, unit{share}, unit{share}.inverse())
	}

	q.fromText, q.from = from.reworded(r).spell(r)
	q.toText, q.to = to.reworded(r).spell(r)
	for range pick(r, 0, 1, 1, 1, 2) {
		u := pick(r, link, link.inverse(), link, randomUnit(r), append(q.from.inverse(), to...))
		text, written := u.reworded(r).spell(r)
		amount := pick(r, "28", "2.68", "1/3")
		if amount == "1/3" && !written.isRate() {
			amount = "0.3" // TestASlashInAFactorIsNeverMisread has these.
		}
		q.factorTexts = append(q.factorTexts, amount+" "+text)
		q.factors = append(q.factors, factor{rat(amount), written})
	}
	return q
}

func TestCompoundUnitsMatchThePlainModel(t *testing.T) {
	t.Parallel()
	table, r, seen := compoundTable(t), rand.New(rand.NewPCG(5, 6)), tally{}
	for range 20000 {
		q := randomQuestion(r)
		value := big.NewRat(r.Int64N(20000)-1000, 100)
		entry := value.FloatString(2) + " " + q.fromText

		want := plainRead(q.from, q.to, q.factors)
		seen[want.String()]++
		reading, err := table.Read(entry, q.toText, q.factorTexts...)
		if err := want.differsFromReading(value, rat("0.01"), reading, err); err != nil {
			t.Fatalf("reading %q as %q with %q: %v", entry, q.toText, q.factorTexts, err)
		}
		if err == nil {
			checkReading(t, table, reading, q.toText, q.factorTexts)
		}

		conversion, err := table.Convert(value, q.fromText, q.toText, q.factorTexts...)
		if err := plainConvert(q.from, q.to, q.factors).differsFrom(value, conversion, err); err != nil {
			t.Fatalf("converting %q to %q with %q: %v", q.fromText, q.toText, q.factorTexts, err)
		}
	}
	seen.require(t, 50,
		"[to base units from base units]", "[to base units apply factor from base units]",
		"[assume substance to base units from base units]", "[assume substance to base units apply factor from base units]",
		string(DifferentDimension), string(DifferentSubstance), string(UnclearSubstance), string(SeveralFactors))
}

// Two measures can read alike, so whoever gets a mismatch has to see both units as they were written.
func TestEveryMismatchQuotesBothUnits(t *testing.T) {
	t.Parallel()
	table, r, seen := compoundTable(t), rand.New(rand.NewPCG(21, 22)), tally{}
	for range 5000 {
		q := randomQuestion(r)
		_, readErr := table.Read("340 "+q.fromText+" ", " "+q.toText, q.factorTexts...)
		_, convertErr := table.Convert(rat("340"), q.fromText+" ", " "+q.toText, q.factorTexts...)
		for call, err := range map[string]error{"Read": readErr, "Convert": convertErr} {
			if err == nil {
				continue
			}
			refusal := refusalOf(t, err)
			if refusal.Reason != DifferentDimension && refusal.Reason != DifferentSubstance {
				continue
			}
			seen[call+": "+string(refusal.Reason)]++
			for _, text := range []string{q.fromText, q.toText} {
				if !strings.Contains(refusal.Message, "'"+strings.TrimSpace(text)+"'") {
					t.Fatalf("%s of %q as %q: %q isn't quoted in %q", call, q.fromText, q.toText, text, refusal.Message)
				}
			}
		}
	}
	seen.require(t, 100, "Read: different dimension", "Read: different substance",
		"Convert: different dimension", "Convert: different substance")
}

// Where either unit is just a number, a call answers as if it had no factors, however well they fit.
func TestFactorsMakeNoDifferenceToANumber(t *testing.T) {
	t.Parallel()
	table, r, seen := compoundTable(t), rand.New(rand.NewPCG(17, 18)), tally{}
	numbers := []string{"%", "million", "per cent million", "/million", "% per 100 million"}
	for range 3000 {
		text, _ := randomUnit(r).spell(r)
		number, label := pick(r, numbers...), pick(r, "", " CO2e")
		from, to := number, pick(r, text, "%"+label, "%"+label+" "+text)
		if r.IntN(2) == 0 {
			from, to = to, from
		}
		factors := []string{"28 " + text, "3 %" + label, "2.68 " + text}[:1+r.IntN(3)]

		got, err := table.Read("50 "+from, to, factors...)
		want, wantErr := table.Read("50 "+from, to)
		if fmt.Sprint(got, err) != fmt.Sprint(want, wantErr) {
			t.Fatalf("reading %q as %q with %q: got %v, %v", from, to, factors, got, err)
		}
		seen[fmt.Sprint("accepted: ", err == nil)]++

		converted, err := table.Convert(rat("50"), from, to, factors...)
		wantConverted, wantErr := table.Convert(rat("50"), from, to)
		if fmt.Sprint(converted, err) != fmt.Sprint(wantConverted, wantErr) {
			t.Fatalf("converting %q to %q with %q: got %v, %v", from, to, factors, converted, err)
		}
	}
	seen.require(t, 100, "accepted: true", "accepted: false")
}

// The slash of "2/100 yr" may make a fraction, or mean "per". Whichever the office meant, it gets
// that answer or a refusal. A rate leaves no doubt, so it isn't refused.
func TestASlashInAFactorIsNeverMisread(t *testing.T) {
	t.Parallel()
	table, r, seen := compoundTable(t), rand.New(rand.NewPCG(15, 16)), tally{}
	for range 3000 {
		text, u := randomUnit(r).spell(r)
		timesHours, _ := append(unit{{terms: []term{{word: word{"h", rat("3600"), duration}, power: 1}}}}, u...).spellPlainly()
		got, err := table.Convert(rat("1"), "h", timesHours, "2/100 "+text)
		if err != nil {
			isRefused := refusalOf(t, err).Input == InFactor
			if isRefused && u.isRate() {
				t.Fatalf("2/100 %s: %v", text, err)
			}
			seen[fmt.Sprint("factor refused: ", isRefused)]++
			continue
		}
		seen["accepted"]++
		for _, meant := range []string{"0.02 " + text, "2 per 100 " + text} {
			if want, err := table.Convert(rat("1"), "h", timesHours, meant); err == nil && want.Value.Cmp(got.Value) != 0 {
				t.Fatalf("2/100 %s gives %v, but %s gives %v", text, got.Value, meant, want.Value)
			}
		}
	}
	seen.require(t, 100, "accepted", "factor refused: true")
}
