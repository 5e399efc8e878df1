package quantity

// A plain model of the rules in README.md and NOTES.md on labels, shares, factors and chains. It
// shares nothing with the library.

import (
	"errors"
	"fmt"
	"maps"
	"math/big"
	"slices"
)

type exponent struct{ power, share int }

type dimensions map[string]exponent

type word struct {
	spelling string
	size     *big.Rat
	dims     dimensions
}

func (w word) isSameAs(other word) bool {
	return w.size != nil && other.size != nil && w.size.Cmp(other.size) == 0 && maps.Equal(w.dims, other.dims)
}

type term struct {
	word
	power     int
	hasSuffix bool // whether a power was written, even 1, or a label was joined on
}

// A word that's just a number takes no power.
func (t term) isNumber() bool { return len(t.dims) == 0 }

// A group is some words on one side of the line that share a label.
type group struct {
	below     bool
	count     *big.Rat // nil if there's none
	terms     []term
	substance string
}

type unit []group

// An axis with no dimension is the substance itself.
type axis struct{ dimension, substance string }

type measure map[axis]exponent

func (u unit) size() *big.Rat {
	size := rat("1")
	for _, g := range u {
		apply := size.Mul
		if g.below {
			apply = size.Quo
		}
		if g.count != nil {
			apply(size, g.count)
		}
		for _, t := range g.terms {
			for range t.power {
				apply(size, t.size)
			}
		}
	}
	return size
}

func (u unit) measure() measure {
	sides := map[bool]map[axis]int{false: {}, true: {}}
	for _, g := range u {
		if g.substance != "" {
			sides[g.below][axis{"", g.substance}]++
		}
		for _, t := range g.terms {
			for dimension, e := range t.dims {
				sides[g.below][axis{dimension, g.substance}] += t.power * (e.power + e.share)
				sides[!g.below][axis{dimension, g.substance}] += t.power * e.share
			}
		}
	}
	m := measure{}
	for _, side := range sides {
		for a := range side {
			if above, below := sides[false][a], sides[true][a]; above != below {
				m[a] = exponent{power: above - below}
			} else if above > 0 {
				m[a] = exponent{share: above}
			}
		}
	}
	return m
}

func (u unit) unlabelled() unit {
	bare := slices.Clone(u)
	for i := range bare {
		bare[i].substance = ""
	}
	return bare
}

func (u unit) inverse() unit {
	other := slices.Clone(u)
	for i := range other {
		other[i].below, other[i].count = !other[i].below, nil
	}
	return other
}

func (u unit) isSameAs(other unit) bool { return maps.Equal(u.measure(), other.measure()) }

// withLabelsOf gives each bare group the label of the one group like it in the expected unit.
func (u unit) withLabelsOf(expected unit) (labelled unit, isChanged bool) {
	labelled = slices.Clone(u)
	for i, g := range u {
		alike := slices.DeleteFunc(slices.Clone(expected), func(other group) bool {
			return other.below != g.below || !(unit{g}).isSameAs(unit{other}.unlabelled())
		})
		if g.substance == "" && len(alike) == 1 && alike[0].substance != "" {
			labelled[i].substance, isChanged = alike[0].substance, true
		}
	}
	return labelled, isChanged
}

// isRate says whether something is measured below the line, and also above it if there's anything there.
func (u unit) isRate() bool {
	return u.side(true).hasPower() && (len(u.side(false)) == 0 || u.side(false).hasPower())
}

func (u unit) hasPower() bool {
	return slices.ContainsFunc(slices.Collect(maps.Values(u.measure())), func(e exponent) bool { return e.power != 0 })
}

// isNumber says whether the unit has only words that are bare numbers, and no label.
func (u unit) isNumber() bool {
	return !slices.ContainsFunc(u, func(g group) bool {
		return g.substance != "" || slices.ContainsFunc(g.terms, func(t term) bool { return !t.isNumber() })
	})
}

type factor struct {
	amount *big.Rat
	unit   unit
}

// turns says whether multiplying by the factor makes one measure into the other.
func (f factor) turns(from, to measure) bool {
	by := f.unit.measure()
	for _, m := range []measure{from, by, to} {
		for a := range m {
			switch {
			case from[a].power+by[a].power != to[a].power,
				by[a].power == 0 && from[a] != to[a],
				by[a].share > 0 && from[a] == exponent{}:
				return false
			}
		}
	}
	return true
}

// side returns the groups on one side of the line.
func (u unit) side(below bool) unit {
	return slices.DeleteFunc(slices.Clone(u), func(g group) bool { return g.below != below })
}

func (u unit) substances() (names []string) {
	for _, g := range u {
		if g.substance != "" && !slices.Contains(names, g.substance) {
			names = append(names, g.substance)
		}
	}
	return names
}

// A link is one of the call's factors, as it was written or turned over.
type link struct {
	at          int
	isTurned    bool
	top, bottom unit // as they'd be written, so bottom's groups are below the line
	size        *big.Rat
}

func linksOf(factors []factor) (links []link) {
	for at, f := range factors {
		top, bottom, size := f.unit.side(false), f.unit.side(true), times(f.amount, f.unit.size())
		if top.isNumber() || bottom.isNumber() {
			continue
		}
		links = append(links, link{at, false, top, bottom, size})
		if len(top.substances()) == 1 && slices.Equal(top.substances(), bottom.substances()) {
			links = append(links, link{at, true, bottom.inverse(), top.inverse(), new(big.Rat).Inv(size)})
		}
	}
	return links
}

// longer returns every chain that's one of these with one more link.
func longer(chains [][]link, links []link) (all [][]link) {
	bottoms := mapped(links, func(l *link) measure { return l.bottom.inverse().measure() })
	for _, chain := range chains {
		given := chain[len(chain)-1].top.measure()
		for i, next := range links {
			if maps.Equal(bottoms[i], given) && !slices.ContainsFunc(chain, func(l link) bool { return l.at == next.at }) {
				all = append(all, append(slices.Clone(chain), next))
			}
		}
	}
	return all
}

// shortestChains tries every chain. It returns what each of the shortest that fit multiplies by, and
// how many factors they have.
func shortestChains(from, to measure, factors []factor) (fitting []*big.Rat, count int) {
	links := linksOf(factors)
	chains := mapped(links, func(l *link) []link { return []link{*l} })
	for count = 2; count <= 4; count++ {
		chains = longer(chains, links)
		seen := map[string]bool{}
		for _, chain := range chains {
			size, name, fromOtherEnd := rat("1"), "", ""
			for _, l := range chain {
				size = times(size, l.size)
				name, fromOtherEnd = name+fmt.Sprint(l.at, l.isTurned), fmt.Sprint(l.at, !l.isTurned)+fromOtherEnd
			}
			if seen[name] = true; seen[fromOtherEnd] {
				continue
			}
			whole := factor{unit: slices.Concat(chain[count-1].top, chain[0].bottom)}
			if whole.turns(from, to) {
				fitting = append(fitting, size)
			} else if whole.turns(to, from) {
				fitting = append(fitting, size.Inv(size))
			}
		}
		if fitting != nil {
			break
		}
	}
	return fitting, count
}

// An answer is either a reason for refusing, or what a value is multiplied by and in which steps.
type answer struct {
	reason Reason
	scale  *big.Rat
	steps  []StepKind
}

func plainConvert(from, to unit, factors []factor) answer {
	scale := new(big.Rat).Quo(from.size(), to.size())
	if from.isSameAs(to) {
		return answer{scale: scale, steps: []StepKind{ToBaseUnits, FromBaseUnits}}
	}

	if from.isNumber() || to.isNumber() {
		factors = nil
	}
	var fitting []*big.Rat
	for _, f := range factors {
		size := times(f.amount, f.unit.size())
		if f.turns(from.measure(), to.measure()) {
			fitting = append(fitting, size)
		} else if f.turns(to.measure(), from.measure()) {
			fitting = append(fitting, size.Inv(size))
		}
	}
	count := 1
	if fitting == nil {
		fitting, count = shortestChains(from.measure(), to.measure(), factors)
	}
	switch {
	case len(fitting) == 1:
		applied := slices.Repeat([]StepKind{ApplyFactor}, count)
		return answer{scale: times(scale, fitting[0]), steps: slices.Concat([]StepKind{ToBaseUnits}, applied, []StepKind{FromBaseUnits})}
	case len(fitting) > 1:
		return answer{reason: SeveralFactors}
	case from.unlabelled().isSameAs(to.unlabelled()):
		return answer{reason: DifferentSubstance}
	}
	return answer{reason: DifferentDimension}
}

func (a answer) isReached() bool { return a.reason == "" || a.reason == SeveralFactors }

// repeatsANumber says whether a number or a share comes twice on one side, or twice at all if it's small.
func (u unit) repeatsANumber() bool {
	times := map[string]int{}
	for _, g := range u {
		for _, t := range g.terms {
			if !slices.ContainsFunc(slices.Collect(maps.Values(t.dims)), func(e exponent) bool { return e.power != 0 }) {
				times[fmt.Sprint(t.size, g.below || t.size.Cmp(rat("1")) < 0)] += t.power
			}
		}
	}
	return slices.ContainsFunc(slices.Collect(maps.Values(times)), func(n int) bool { return n > 1 })
}

func (u unit) terms() (all []term) {
	for _, g := range u {
		all = append(all, g.terms...)
	}
	return all
}

// couldBeMillions says whether the first of several words above the line is a lone "m" or "M".
func (u unit) couldBeMillions() bool {
	above := u.side(false).terms()
	return len(above) > 1 && lowercase(above[0].spelling) == "m" && above[0].power == 1 &&
		!above[0].hasSuffix && !above[0].isNumber()
}

// scalesByAPercentage says whether a number less than 1 is anything but all that's above the line.
func (u unit) scalesByAPercentage() bool {
	isSmall := func(t term) bool { return t.isNumber() && t.size.Cmp(rat("1")) < 0 }
	above, below := u.side(false).terms(), u.side(true).terms()
	return slices.ContainsFunc(below, isSmall) || len(above) > 1 && slices.ContainsFunc(above, isSmall)
}

func plainRead(written, expected unit, factors []factor) answer {
	if written.repeatsANumber() || written.couldBeMillions() || written.scalesByAPercentage() {
		return answer{reason: BadUnit}
	}
	if written.isNumber() {
		factors = nil
	}
	asWritten := plainConvert(written, expected, factors)
	labelled, isChanged := written.withLabelsOf(expected)
	asLabelled := plainConvert(labelled, expected, factors)
	switch {
	case written.isSameAs(expected) || !isChanged || !asLabelled.isReached():
		return asWritten
	case asWritten.isReached():
		return answer{reason: UnclearSubstance}
	case asLabelled.reason == "":
		asLabelled.steps = append([]StepKind{AssumeSubstance}, asLabelled.steps...)
	}
	return asLabelled
}

// plainRound rounds to the largest power of ten that's no larger than lastDigit.
func plainRound(value, lastDigit *big.Rat) string {
	place := 0
	for rat(fmt.Sprintf("1e%d", place)).Cmp(lastDigit) < 0 {
		place++
	}
	for rat(fmt.Sprintf("1e%d", place)).Cmp(lastDigit) > 0 {
		place--
	}
	step := rat(fmt.Sprintf("1e%d", place))
	return times(rat(new(big.Rat).Quo(value, step).FloatString(0)), step).FloatString(max(-place, 0))
}

// differsFrom says how a call's result isn't this answer for the value, or returns nil.
func (a answer) differsFrom(value *big.Rat, got *Conversion, err error) error {
	if refusal := new(*Refusal); a.reason != "" && errors.As(err, refusal) && (*refusal).Reason == a.reason {
		return nil
	}
	if a.reason != "" || err != nil {
		return fmt.Errorf("got %+v and the error %v, want the reason %q", got, err, a.reason)
	}
	kinds := mapped(got.Steps, func(step *Step) StepKind { return step.Kind })
	if want := times(value, a.scale); got.Value.Cmp(want) != 0 || !slices.Equal(kinds, a.steps) {
		return fmt.Errorf("got %v by %q, want %v by %q", got.Value, kinds, want, a.steps)
	}
	return nil
}

// differsFromReading does the same for an entry, and checks its text too.
func (a answer) differsFromReading(value, lastDigit *big.Rat, got *Reading, err error) error {
	if err != nil {
		return a.differsFrom(value, nil, err)
	}
	if err := a.differsFrom(value, &got.Conversion, nil); err != nil {
		return err
	}
	if want := plainRound(got.Value, times(lastDigit, a.scale)); got.Number != want || got.Original.Cmp(value) != 0 {
		return fmt.Errorf("got %s from %v, want %s from %v", got.Number, got.Original, want, value)
	}
	return nil
}

func (a answer) String() string {
	if a.reason != "" {
		return string(a.reason)
	}
	return fmt.Sprint(a.steps)
}
