package quantity

// These tests are of entries in any capitals, and of tables whose words differ only in theirs.

import (
	"errors"
	"fmt"
	"maps"
	"math/rand/v2"
	"slices"
	"strings"
	"testing"
)

// No two words of this table differ only in capitals, so an entry's capitals can change nothing but
// what a refusal quotes.
func TestCapitalsOnlyChangeWhatIsQuoted(t *testing.T) {
	t.Parallel()
	table, r, seen := compoundTable(t), rand.New(rand.NewPCG(21, 22)), tally{}
	for range 10000 {
		q := randomQuestion(r)
		own := "340 " + q.fromText + pick(r, "", "", "", "", " ton", " CH4", " approx", " km0", " million2", " per cent")
		entry := recapitalised(r, own)
		want, wantErr := table.Read(own, q.toText, q.factorTexts...)
		got, err := table.Read(entry, q.toText, q.factorTexts...)
		seen[outcomeOf(got, err)]++
		if fmt.Sprint(got) != fmt.Sprint(want) || outcomeOf(got, err) != outcomeOf(want, wantErr) ||
			!strings.EqualFold(fmt.Sprint(err), fmt.Sprint(wantErr)) {
			t.Fatalf("%q as %q with %q: got %+v, %v, want %+v, %v", entry, q.toText, q.factorTexts, got, err, want, wantErr)
		}

		// The first quote is the entry's, unless it's a factor's. An unclear unit is rewritten with signs.
		if err != nil && refusalOf(t, err).Input == InEntry && strings.Contains(err.Error(), "'") {
			quote := strings.Split(err.Error(), "'")[1]
			for _, word := range strings.FieldsFunc(quote, func(c rune) bool { return c|0x20 < 'a' || c|0x20 > 'z' }) {
				if !strings.Contains(entry, word) {
					t.Fatalf("%q isn't quoted in %v", entry, err)
				}
			}
		}
	}
	seen.require(t, 10, "accepted", "entry: ambiguous", "entry: unknown word", "entry: bad unit",
		"entry: different dimension", "entry: different substance", "entry: unclear substance")
}

// collidingRows lists a few spellings in several capitals. Some of them can also be read as two words,
// as a joined word, or as a word with a power, a count or a "per".
func collidingRows(r *rand.Rand) Rows {
	rows := Rows{
		Prefixes: []Prefix{{"kilo", []string{pick(r, "k", "K", "b")}, "1000"}},
		Units:    []Unit{{Name: "base", Spellings: []string{"zz"}, Dimension: "mass"}},
	}
	for i := range 3 + r.IntN(8) {
		spelling := pick(r, "a", "a", "b", "b", "ab", "ka", "a b", "b a", "a x", "ax", "a2", "a-b", "10 a", "per a", "o", "äa")
		definition := pick(r, "2 zz", "2 zz", "3 zz", "5 zz2")
		if spelling == "per a" {
			definition += "/" + definition[2:] // Only a number or a share may start with "per".
		}
		rows.Units = append(rows.Units, Unit{
			Name:       fmt.Sprint("row ", i),
			Spellings:  []string{recapitalised(r, spelling)},
			Definition: definition,
			Prefixes:   pick(r, nil, nil, []string{"kilo"}),
		})
	}
	for range 1 + r.IntN(3) {
		spelling := pick(r, "x", "x", "f", "x2", "x a", "bx")
		rows.Substances = append(rows.Substances, Substance{pick(r, "gas", "oil"), []string{recapitalised(r, spelling)}})
	}
	return rows
}

func TestCollidingCapitalsMatchThePlainReader(t *testing.T) {
	t.Parallel()
	r, seen := rand.New(rand.NewPCG(23, 24)), tally{}
	for range 1000 {
		rows := collidingRows(r)
		words, _ := plainTable(rows)
		table := mustBuild(t, rows)
		listed := slices.Sorted(maps.Keys(words))
		for range 30 {
			text := randomText(r, listed) + pick(r, "", "", pick(r, "", " ", " of ", " per ")+pick(r, listed...))
			text = pick(r, text, recapitalised(r, text), recapitalised(r, text))
			if err := errors.Join(checkCapitals(table, words, text, seen), checkExactWordsStay(table, text, seen)); err != nil {
				t.Fatalf("%q in %+v: %v", text, rows, err)
			}
		}
	}
	seen.require(t, 100, "respelled", "ambiguous capitals", "unreadable", "exact", "exact, despite a longer word")
}

func checkCapitals(table *Table, words vocabulary, text string, seen tally) error {
	entry := "2.5 " + text
	_, _, written, refusal := words.entry(entry)
	if refusal == nil && written.repeatsANumber() {
		refusal = unreadable
	}
	if refusal != nil {
		_, err := table.Read(entry, "zz")
		if refusal == unreadable {
			seen["unreadable"]++
		} else if words.meanings(refusal.Word) == nil {
			// The plain reader doesn't know the rows' order, which decides the names that are given.
			seen["ambiguous capitals"]++
			if got := new(*Refusal); errors.As(err, got) && len((*got).Meanings) == len(refusal.Meanings) {
				refusal.Meanings = (*got).Meanings
			}
		}
		return differsFromRefusal(refusal, err)
	}

	own, _ := words.respell(text)
	if own != plainText(text) {
		seen["respelled"]++
	} else if end, _ := words.longestInAnyCapitals(own); end > 0 && words.meanings(own[:end]) == nil {
		seen["exact, despite a longer word"]++
	}
	if got, err := table.Read(entry, own); err != nil || got.Value.Cmp(rat("2.5")) != 0 || got.Text != "2.5 "+own {
		return fmt.Errorf("as %q: got %+v, %v", own, got, err)
	}
	return nil
}

// checkExactWordsStay needs no model. An expected unit is read strictly, so an entry that's the same
// text is the same unit, even with a word in other capitals after it.
func checkExactWordsStay(table *Table, text string, seen tally) error {
	if _, err := table.Convert(rat("1"), text, text); err != nil {
		return nil
	}
	seen["exact"]++
	for entry, expected := range map[string]string{text: text, text + "/ZZ": text + "/zz"} {
		got, err := table.Read("2.5 "+entry, expected)
		// Only an entry is held to these two rules.
		if err != nil && (strings.Contains(err.Error(), "not a range") || strings.Contains(err.Error(), "more than once")) {
			continue
		}
		if err != nil || got.Value.Cmp(rat("2.5")) != 0 || len(got.Steps) != 2 {
			return fmt.Errorf("%q as %q: got %+v, %v", entry, expected, got, err)
		}
	}
	return nil
}

// A listed or prefixed word gets its own answer in any capitals, whatever joins they also spell. That
// leaves out capitals that can be read as written, and a word that another matches too.
func TestAListedWordGetsItsOwnAnswerInAnyCapitals(t *testing.T) {
	t.Parallel()
	r, seen := rand.New(rand.NewPCG(33, 34)), tally{}
	for range 3000 {
		rows := collidingRows(r)
		words, _ := plainTable(rows)
		table := mustBuild(t, rows)
		listed := slices.Sorted(maps.Keys(words))
		for _, own := range listed {
			word := recapitalised(r, own)
			if words.readsAsWritten(word, len(word)) ||
				slices.ContainsFunc(listed, func(other string) bool { return other != own && lowercase(other) == lowercase(own) }) {
				continue
			}

			expected := "zz·" + own
			if len(words.meanings(own)) > 1 {
				expected = "zz"
			}
			want, wantErr := table.Read("2.5 zz·"+own, expected)
			got, err := table.Read("2.5 zz·"+word, expected)
			if fmt.Sprint(got) != fmt.Sprint(want) || !strings.EqualFold(fmt.Sprint(err), fmt.Sprint(wantErr)) {
				t.Fatalf("%q: got %v, %v, but %q gets %v, %v, in %+v", word, got, err, own, want, wantErr, rows)
			}
			seen[outcomeOf(got, err)]++
		}
	}
	seen.require(t, 100, "accepted", "entry: ambiguous")
}
