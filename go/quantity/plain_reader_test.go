package quantity

// A second reader for the notation in README.md and NOTES.md, made of regular expressions. It says
// what any text means, so it can judge entries that nobody wrote on purpose.

import (
	"errors"
	"fmt"
	"maps"
	"math/big"
	"regexp"
	"slices"
	"strconv"
	"strings"
	"unicode"
	"unicode/utf8"
)

// A meaning is a unit, a substance, or both joined together. A substance alone has no size.
type meaning struct {
	name string
	word
	substance string
}

type vocabulary map[string][]meaning

func (v vocabulary) meanings(spelling string) []meaning {
	found := slices.Clone(v[spelling])
	if slices.ContainsFunc(found, func(m meaning) bool { return m.size == nil }) {
		return found
	}
	for split := range spelling {
		for _, first := range v[spelling[:split]] {
			for _, second := range v[spelling[split:]] {
				if first.size != nil && second.size == nil {
					found = append(found, meaning{first.name + " of " + second.name, first.word, second.substance})
				}
			}
		}
	}
	return found
}

// unreadable stands for any of the reasons for refusing a text, other than an ambiguous word.
var unreadable = &Refusal{Reason: "unreadable"}

var numeral = regexp.MustCompile(`^([-−+]?)` +
	`(\d*|[1-9]\d?\d?(?:(?:,\d{3})+|(?: \d{3})+|(?:\x{a0}\d{3})+|(?:\x{2009}\d{3})+|(?:\x{202f}\d{3})+))` +
	`(?:\.(\d+))?(?:[eE]([-−+]?\d{1,3}))?$`)

var notDigits = regexp.MustCompile(`\D`)

func startsWithDigit(text string) bool { return text != "" && '0' <= text[0] && text[0] <= '9' }

// plainNumber reads the longest number at the start of the text. The value is nil if there's none.
func plainNumber(text string) (value, lastDigit *big.Rat, rest string) {
	for end := len(text); end > 0; end-- {
		parts, rest := numeral.FindStringSubmatch(strings.ReplaceAll(text[:end], "−", "-")), text[end:]
		if parts == nil || parts[2]+parts[3] == "" || startsWithDigit(rest) {
			continue
		}
		if strings.HasPrefix(rest, ",") || strings.HasPrefix(rest, ".") {
			break
		}
		exponent, _ := strconv.Atoi(parts[4])
		digits, _ := new(big.Int).SetString(parts[1]+notDigits.ReplaceAllString(parts[2], "")+parts[3], 10)
		lastDigit = rat("1e" + strconv.Itoa(exponent-len(parts[3])))
		return times(new(big.Rat).SetInt(digits), lastDigit), lastDigit, rest
	}
	return nil, nil, ""
}

var (
	raisedRun  = regexp.MustCompile(`[⁰¹²³⁴⁵⁶⁷⁸⁹⁻]+`)
	typography = strings.NewReplacer(strings.Fields(`⁰ 0 ¹ 1 ² 2 ³ 3 ⁴ 4 ⁵ 5 ⁶ 6 ⁷ 7 ⁸ 8 ⁹ 9 ⁻ -
		₀ 0 ₁ 1 ₂ 2 ₃ 3 ₄ 4 ₅ 5 ₆ 6 ₇ 7 ₈ 8 ₉ 9 · * ⋅ * × * − - – - ‐ - ‑ - µ μ`)...)
	wordEnd   = regexp.MustCompile(`^\d*($|[ /*.()^-])`)
	anyPower  = regexp.MustCompile(`^(\^|-?\d)`)
	goodPower = regexp.MustCompile(`^\^?(-?[1-9])($|[ /*.()^-])`)
	sign      = regexp.MustCompile(`^(?:([/*.()-])|((?i)per|of)(?:$|[ /*.()^-]))`)
	// Each letter is a token: a number, a unit, a label, an "of" or a sign for times.
	goodSection = regexp.MustCompile(`^n?u([*o]?l)?(\*?u([*o]?l)?)*$`)
	letters     = map[string]byte{"/": '/', "per": '/', "of": 'o', "*": '*', ".": '*', "-": '*', "(": '(', ")": ')'}
)

type token struct {
	letter    byte
	term      term
	hasPower  bool
	substance string
	count     *big.Rat
}

func (v vocabulary) longestWord(text string) (string, []meaning) {
	for end := len(text); end > 0; end-- {
		if found := v.meanings(text[:end]); found != nil && wordEnd.MatchString(text[end:]) {
			return text[:end], found
		}
	}
	return "", nil
}

func plainText(text string) string {
	return strings.Join(strings.FieldsFunc(typography.Replace(raisedRun.ReplaceAllString(text, "^$0")), unicode.IsSpace), " ")
}

func (v vocabulary) tokens(text string) (tokens []token, _ *Refusal) {
	for text = plainText(text); text != ""; {
		next, rest, refusal := v.firstTokens(text)
		if refusal != nil {
			return nil, refusal
		}
		tokens, text = append(tokens, next...), rest
	}
	return tokens, nil
}

// firstTokens reads one word with its power, one number or one sign.
func (v vocabulary) firstTokens(text string) (tokens []token, rest string, _ *Refusal) {
	spelling, found := v.longestWord(text)
	text = text[len(spelling):]
	switch {
	case len(found) > 1:
		names := mapped(found, func(m *meaning) string { return m.name })
		return nil, "", &Refusal{Reason: Ambiguous, Word: spelling, Meanings: names}
	case len(found) == 1 && found[0].substance == "":
		power, hasPower := 1, anyPower.MatchString(text)
		if hasPower {
			parts := goodPower.FindStringSubmatch(text)
			if parts == nil {
				return nil, "", unreadable
			}
			power, _ = strconv.Atoi(parts[1])
			text = text[len(parts[0])-len(parts[2]):]
		}
		tokens = append(tokens, token{letter: 'u', term: term{found[0].word, power, hasPower}, hasPower: hasPower})
	case len(found) == 1:
		if startsWithDigit(text) {
			return nil, "", unreadable
		}
		if found[0].size != nil {
			tokens = append(tokens, token{letter: 'u', term: term{found[0].word, 1, true}})
		}
		tokens = append(tokens, token{letter: 'l', substance: found[0].substance})
	case startsWithDigit(text):
		count, _, rest := plainNumber(text)
		if count == nil || count.Sign() == 0 {
			return nil, "", unreadable
		}
		tokens, text = append(tokens, token{letter: 'n', count: count}), rest
	case sign.MatchString(text):
		parts := sign.FindStringSubmatch(text)
		spelling = strings.ToLower(parts[1] + parts[2])
		tokens, text = append(tokens, token{letter: letters[spelling]}), text[len(spelling):]
	default:
		return nil, "", unreadable
	}
	return tokens, strings.TrimPrefix(text, " "), nil
}

func isWellFormed(tokens []token) bool {
	sections := strings.Split(string(mapped(tokens, func(t *token) byte { return t.letter })), "/")
	for i, section := range sections {
		if i == 0 && section == "" && len(sections) > 1 {
			continue
		}
		for range section {
			section = innerBrackets.ReplaceAllString(section, "$1")
		}
		if !goodSection.MatchString(section) || (i == 0 && section[0] == 'n') {
			return false
		}
	}
	return true
}

var innerBrackets = regexp.MustCompile(`\(([^()]*)\)`)

func (v vocabulary) unit(text string) (u unit, _ *Refusal) {
	tokens, refusal := v.tokens(text)
	if refusal != nil {
		return nil, refusal
	}
	if !isWellFormed(tokens) {
		return nil, unreadable
	}

	// For each side of the line, where its group is in u, if one is still waiting for a label.
	waiting, isAfterPer, last := map[bool]int{}, false, 0
	var count *big.Rat
	for _, t := range tokens {
		switch t.letter {
		case '/':
			waiting, isAfterPer = map[bool]int{}, true
		case 'n':
			count = t.count
		case 'u':
			if isAfterPer && t.term.power < 0 || t.term.isNumber() && t.hasPower {
				return nil, unreadable
			}
			below := isAfterPer || t.term.power < 0
			if _, ok := waiting[below]; !ok {
				waiting[below], u, count = len(u), append(u, group{below: below, count: count}), nil
			}
			last = waiting[below]
			u[last].terms = append(u[last].terms, term{t.term.word, max(t.term.power, -t.term.power), t.term.hasSuffix})
		case 'l':
			u[last].substance = t.substance
			delete(waiting, u[last].below)
		}
	}
	return u, nil
}

var divisor = regexp.MustCompile(`^[\s\pZ]*/[\s\pZ]*(\d.*)`)

func (v vocabulary) entry(text string) (value, lastDigit *big.Rat, u unit, refusal *Refusal) {
	value, lastDigit, rest := plainNumber(strings.TrimSpace(text))
	if value == nil || divisor.MatchString(rest) || !utf8.ValidString(text) {
		return nil, nil, nil, unreadable
	}
	if rest, refusal = v.respell(rest); refusal != nil {
		return nil, nil, nil, refusal
	}
	u, refusal = v.unit(rest)
	if refusal == nil && v.couldBeRange(rest) {
		refusal = unreadable
	}
	return value, lastDigit, u, refusal
}

// respell writes an entry's unit in the table's capitals.
func (v vocabulary) respell(text string) (done string, _ *Refusal) {
	for text = plainText(text); text != ""; {
		if end, variants := v.longestInAnyCapitals(text); variants != nil && !v.readsAsWritten(text, end) {
			if names := v.namesOf(variants); len(names) > 1 {
				return "", &Refusal{Reason: Ambiguous, Word: text[:end], Meanings: names}
			}
			text = variants[0] + text[end:]
		}
		_, rest, refusal := v.firstTokens(text)
		if refusal != nil {
			return "", refusal
		}
		done, text = done+text[:len(text)-len(rest)], rest
	}
	return done, nil
}

func (v vocabulary) readsAsWritten(text string, end int) bool {
	if v.meanings(text[:end]) != nil {
		return true
	}
	for rest := text; len(text)-len(rest) < end; {
		var refusal *Refusal
		if _, rest, refusal = v.firstTokens(rest); refusal != nil {
			return false
		}
	}
	return true
}

func lowercase(text string) string {
	bytes := []byte(text)
	for i, b := range bytes {
		if 'A' <= b && b <= 'Z' {
			bytes[i] += 'a' - 'A'
		}
	}
	return string(bytes)
}

// longestInAnyCapitals compares the start of the text with every word, and every two joined together.
// The joined ones only count if no listed word is as long.
func (v vocabulary) longestInAnyCapitals(text string) (end int, variants []string) {
	startsWith := func(word string) bool {
		return len(word) <= len(text) && lowercase(text[:len(word)]) == lowercase(word)
	}
	for first := range v {
		if !startsWith(first) {
			continue
		}
		for _, second := range append(slices.Collect(maps.Keys(v)), "") {
			word := first + second
			if len(word) < end || !startsWith(word) || v.meanings(word) == nil || !wordEnd.MatchString(text[len(word):]) {
				continue
			}
			if len(word) > end {
				end, variants = len(word), nil
			}
			variants = append(variants, word)
		}
	}
	isOnlyJoined := func(word string) bool { return v[word] == nil }
	if listed := slices.DeleteFunc(slices.Clone(variants), isOnlyJoined); len(listed) > 0 {
		variants = listed
	}
	slices.Sort(variants)
	return end, slices.Compact(variants)
}

// namesOf names each different thing that the words can mean.
func (v vocabulary) namesOf(words []string) (names []string) {
	var earlier []meaning
	for _, word := range words {
		for _, m := range v.meanings(word) {
			if !slices.ContainsFunc(earlier, func(e meaning) bool {
				return e.substance == m.substance && (e.isSameAs(m.word) || e.size == nil && m.size == nil)
			}) {
				names = append(names, m.name)
			}
		}
		earlier = append(earlier, v.meanings(word)...)
	}
	return names
}

// couldBeRange says whether a positive power comes after a negative one, and before any "per".
func (v vocabulary) couldBeRange(text string) bool {
	tokens, _ := v.tokens(text)
	signs := mapped(tokens, func(t *token) byte {
		if t.term.power < 0 {
			return '-'
		}
		return t.letter
	})
	return rangeShape.Match(signs)
}

var rangeShape = regexp.MustCompile(`^[^/]*-[^/]*u`)

// differsFromRefusal says how an error isn't the plain reader's refusal of an entry, or returns nil.
func differsFromRefusal(want *Refusal, err error) error {
	var got *Refusal
	if errors.As(err, &got) && got.Input == InEntry {
		if want == unreadable && slices.Contains([]Reason{BadEncoding, BadNumber, BadUnit, UnknownWord}, got.Reason) ||
			got.Reason == want.Reason && got.Word == want.Word && slices.Equal(got.Meanings, want.Meanings) {
			return nil
		}
	}
	return fmt.Errorf("got the error %v, want %#v", err, want)
}
