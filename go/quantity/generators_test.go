package quantity

// The made-up units, texts and calls that several files of tests use.

import (
	"fmt"
	"math/big"
	"math/rand/v2"
	"slices"
	"strings"
)

func randomGroup(r *rand.Rand, below bool) group {
	g := group{below: below, substance: pick(r, "", "", "CO2e", "CO2e", "CH4", "diesel")}
	for range pick(r, 1, 1, 1, 2) {
		alike := pick(r, compoundWords[0], pick(r, compoundWords...))
		t := term{word: pick(r, alike...), power: pick(r, 1, 1, 1, 1, 2, 3)}
		if t.isNumber() {
			t.power = 1
		}
		g.terms = append(g.terms, t)
	}
	return g
}

func randomUnit(r *rand.Rand) (u unit) {
	for _, below := range pick(r, []bool{false}, []bool{true}, []bool{false, true}, []bool{false, true},
		[]bool{false, true, true}, []bool{false, false, true}) {
		u = append(u, randomGroup(r, below))
	}
	return u
}

// reworded returns a unit with the same measure, in other words and with other counts.
func (u unit) reworded(r *rand.Rand) unit {
	other := slices.Clone(u)
	for i, g := range other {
		other[i].terms, other[i].count = slices.Clone(g.terms), nil
		for j, t := range g.terms {
			for _, alike := range compoundWords {
				if slices.ContainsFunc(alike, func(w word) bool { return w.spelling == t.spelling }) {
					other[i].terms[j].word = pick(r, alike...)
				}
			}
		}
		if g.below && r.IntN(4) == 0 {
			other[i].count = rat(pick(r, "100", "2.5", "1000"))
		}
	}
	return other
}

// spell writes the unit in some notation. It also returns the groups as they were written, since
// those with no label above the line have to come last, where they run together.
func (u unit) spell(r *rand.Rand) (string, unit) {
	var above, below unit
	var bare group
	for _, g := range u {
		switch {
		case g.below:
			below = append(below, g)
		case g.substance != "":
			above = append(above, g)
		default:
			bare.terms = append(bare.terms, g.terms...)
		}
	}
	if bare.terms != nil {
		above = append(above, bare)
	}

	text := ""
	for i, g := range above {
		if i > 0 {
			text += pick(r, " ", "·")
		}
		text += g.spell(r, false)
	}
	for i, g := range below {
		switch {
		case g.count != nil:
			text += pick(r, " per ", "/") + "(" + g.count.FloatString(1) + " " + g.spell(r, false) + ")"
		case len(below) == 1 && !slices.ContainsFunc(g.terms, term.isNumber) && r.IntN(3) == 0:
			text += " " + g.spell(r, true)
		case i > 0 && below[i-1].substance != "" && r.IntN(2) == 0:
			text += " " + g.spell(r, false)
		default:
			text += pick(r, " per ", "/", " / ", " PER ") + g.spell(r, false)
		}
	}
	return text, append(above, below...)
}

func (g group) spell(r *rand.Rand, isNegative bool) (text string) {
	raised := []string{"", "¹", "²", "³"}
	for i, t := range g.terms {
		if i > 0 {
			text += pick(r, " ", "·", "*", ".", "-")
		}
		text += t.spelling
		if isNegative {
			text += pick(r, fmt.Sprint(-t.power), fmt.Sprint("^", -t.power), "⁻"+raised[t.power])
		} else if t.power > 1 {
			text += pick(r, fmt.Sprint(t.power), fmt.Sprint("^", t.power), raised[t.power])
		}
	}
	if g.substance != "" {
		text += fmt.Sprintf(pick(r, " %s", " of %s", " (%s)", "-%s"), g.substance)
	}
	return text
}

func (t *term) spellPlainly() string {
	if t.isNumber() {
		return t.spelling
	}
	return fmt.Sprint(t.spelling, "^", t.power)
}

// spellPlainly writes a unit in the plainest way, without its counts.
func (u unit) spellPlainly() (string, unit) {
	var labelled, bare, below string
	u = slices.Clone(u)
	for i, g := range u {
		u[i].count = nil
		text := strings.Join(mapped(g.terms, (*term).spellPlainly), "*")
		switch {
		case g.below:
			below += "/" + text + " " + g.substance
		case g.substance != "":
			labelled += text + " " + g.substance + " "
		default:
			bare += text + " "
		}
	}
	return labelled + bare + below, u
}

// A question is the units and factors of one call, as text and as the model has them.
type question struct {
	fromText, toText string
	from, to         unit
	factorTexts      []string
	factors          []factor
}

// randomQuestion makes two units that differ in at most one group, and factors that may link them.
func randomQuestion(r *rand.Rand) (q question) {
	from := randomUnit(r)
	to, at := slices.Clone(from), r.IntN(len(from))
	link := randomUnit(r)
	switch r.IntN(5) {
	case 0:
		to[at].substance = pick(r, "CO2e", "CH4", "")
		link = append(unit{to[at]}, from[at:at+1].inverse()...)
	case 1:
		to[at] = randomGroup(r, to[at].below)
		link = append(unit{to[at]}, from[at:at+1].inverse()...)
	case 2:
		to = append(to, link...)
	}
	if r.IntN(3) == 0 {
		from[r.IntN(len(from))].substance = ""
	}
	if r.IntN(8) == 0 {
		share := randomGroup(r, false)
		link = slices.Concat(link, unit{share}, unit{share}.inverse())
	}

	q.fromText, q.from = from.reworded(r).spell(r)
	q.toText, q.to = to.reworded(r).spell(r)
	for range pick(r, 0, 1, 1, 1, 2) {
		u := pick(r, link, link.inverse(), link, randomUnit(r), append(q.from.inverse(), to...))
		text, written := u.reworded(r).spell(r)
		amount := pick(r, "28", "2.68", "1/3")
		if amount == "1/3" && !written.isRate() {
			amount = "0.3" // TestASlashInAFactorIsNeverMisread has these.
		}
		q.factorTexts = append(q.factorTexts, amount+" "+text)
		q.factors = append(q.factors, factor{rat(amount), written})
	}
	return q
}

// randomText is a product or a ratio of a few of the spellings, which may not be a unit.
func randomText(r *rand.Rand, spellings []string) string {
	text := pick(r, spellings...)
	for range pick(r, 0, 0, 1, 1, 2) {
		text += pick(r, " ", " ", "-", "/", "/", "2 ", "2/", "-1 ", "/10 ") + pick(r, spellings...)
	}
	return text
}

// recapitalised changes the case of some, or all, of the letters A to Z.
func recapitalised(r *rand.Rand, text string) string {
	bytes, odds := []byte(text), pick(r, 1, 2, 6)
	for i, b := range bytes {
		if 'a' <= b|0x20 && b|0x20 <= 'z' && r.IntN(odds) == 0 {
			bytes[i] ^= 0x20
		}
	}
	return string(bytes)
}

// damage is what may be put into an entry to spoil it.
var damage = strings.Split("| |  |\u00a0|\t|/|per |of |(|)|()|^|-|−|+|·|*|.|,|0|1|2|-1|,000| 000|e9|E-2|e1000|100 |/100 |"+
	"²|⁻|₂|é|\xff|<|~|±|;| to | approx|t|k|on|ton|ppm| km| h-1| %| million|CH4| CO2e| CO2-eq|CO2", "|")

// A shape is what a unit measures: a mass of a substance, per some powers of energy and length.
type shape struct {
	substance string
	per       [2]int
}

func randomShape(r *rand.Rand) shape {
	return shape{pick(r, "CO2e", "CH4"), [2]int{r.IntN(3), r.IntN(3)}}
}

// spell writes some unit of this shape in some notation, and returns its size.
func (s shape) spell(r *rand.Rand) (string, *big.Rat) {
	mass := pick(r, smallUnits[0]...)
	text, size := mass[0]+pick(r, " ", "", "-", " of ")+s.substance, rat(mass[1])
	usesPowers, joiner := r.IntN(3) == 0, pick(r, "/", " per ")
	for _, dimension := range r.Perm(2) {
		power := s.per[dimension]
		if power == 0 {
			continue
		}
		unit := pick(r, smallUnits[1+dimension]...)
		for range power {
			size.Quo(size, rat(unit[1]))
		}
		switch {
		case usesPowers:
			text += fmt.Sprintf(" %s%s%d", unit[0], pick(r, "-", "^-"), power)
		case power == 1:
			text += joiner + unit[0]
		default:
			text += joiner + unit[0] + pick(r, "2", "^2", "²", " "+unit[0])
		}
		joiner = pick(r, "/", " per ", "·", " ")
	}
	return text, size
}
