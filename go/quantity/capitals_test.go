package quantity

// These tests are of entries in any capitals, and of tables whose words differ only in theirs.

import (
	"errors"
	"fmt"
	"maps"
	"math/big"
	"math/rand/v2"
	"slices"
	"strings"
	"testing"
)

func TestMTAndMgAreTheTonne(t *testing.T) {
	table := sampleTable(t)
	for entry, want := range map[string]string{
		"5 MT CO2e": "5 t CO2e",
		"5 Mg CO2e": "5 t CO2e",
		"5 Mt CO2e": "5000000 t CO2e",
		"5 mg CO2e": "0.000000005 t CO2e",
	} {
		checkText(t, table, want, entry, "t CO2e")
	}
}

func TestCapitalsGiveWhatTheTablesSpellingDoes(t *testing.T) {
	table := sampleTable(t)
	for _, c := range []struct {
		entries             []string
		own, expected, want string
		factors             []string
	}{
		{list("900 KWH", "900 kwh", "900 Kwh"), "900 kWh", "MWh", "0.900 MWh", nil},
		{list("1.2 KT CO2E", "1.2 ktco2e"), "1.2 kt CO2e", "t CO2e", "1200 t CO2e", nil},
		{list("1.2 Kilotonnes co2e"), "1.2 kilotonnes CO2e", "t CO2e", "1200 t CO2e", nil},
		{list("62 GCO2E PER TONNE-KM"), "62 gCO2e per tonne-km", "kg CO2e/tkm", "0.062 kg CO2e/tkm", nil},
		{list("40 M3 Water"), "40 m3 water", "L water", "40000 L water", nil},
		{list("5 Metric Tons CO2 Equivalent"), "5 metric tons CO2 equivalent", "t CO2e", "5 t CO2e", nil},
		{list("12,500 us GAL Diesel", "12,500 US GAL Diesel"), "12,500 US gal diesel", "t CO2e", "126.81 t CO2e", list(burning)},
		{list("5 Tonnes co2e", "5 TONNESCO2E"), "5 tonnes CO2e", "t CO2e", "5 t CO2e", nil},
		{list("5 MT co2E"), "5 MT CO2e", "t CO2e", "5 t CO2e", nil},
		{list("5 KL Diesel", "5 KLDIESEL"), "5 kL diesel", "L diesel", "5000 L diesel", nil},
		{list("5 mW"), "5 MW", "kW", "5000 kW", nil},
	} {
		want, err := table.Read(c.own, c.expected, c.factors...)
		if err != nil || want.Text != c.want {
			t.Fatalf("%q: got %+v, %v", c.own, want, err)
		}
		for _, entry := range c.entries {
			if got, err := table.Read(entry, c.expected, c.factors...); fmt.Sprint(got) != fmt.Sprint(want) {
				t.Errorf("%q: got %+v, %v, want %+v", entry, got, err, want)
			}
		}
	}
}

func TestTheOriginalUnitHasTheTablesCapitals(t *testing.T) {
	table := sampleTable(t)
	for _, entry := range list("900 KWH", "900 kwh", "900 Kwh") {
		got, err := table.Read(entry, "MWh")
		if err != nil || got.Value.RatString() != "9/10" || got.OriginalUnit != "kWh" {
			t.Fatalf("%q: got %+v, %v", entry, got, err)
		}
		checkConverted(t, table, "900", "9/10", "MWh", got.OriginalUnit)
	}
}

func TestTheOfficesCapitalsAreStrict(t *testing.T) {
	table := sampleTable(t)
	checkRefused(t, table, InExpectedUnit, UnknownWord, "900 kWh", "MWH")
	checkRefused(t, table, InFactor, UnknownWord, "4 t CH4", "t CO2e", "28 kg co2e/kg CH4")
	if _, err := table.Convert(big.NewRat(900, 1), "KWH", "MWh"); !isRefusal(err, InEntry, UnknownWord) {
		t.Errorf("a conversion: got %v", err)
	}
}

func TestARefusalHasTheSuppliersCapitals(t *testing.T) {
	table := sampleTable(t)
	for _, c := range []struct {
		entry       string
		reason      Reason
		quote, word string
		meanings    []string
	}{
		{"5 T ch4", DifferentSubstance, "T ch4", "", nil},
		{"5 Tonez CO2e", UnknownWord, "Tonez", "Tonez", nil},
		{"5 TONS CO2E", Ambiguous, "TONS", "TONS", list("tonne", "short ton", "long ton")},
		{"5 MG CO2e", Ambiguous, "MG", "MG", list("gram with the prefix milli", "tonne")},
		{"5 mt CO2e", Ambiguous, "mt", "mt", list("tonne", "tonne with the prefix mega")},
		{"5 MTCO2E", Ambiguous, "MTCO2E", "MTCO2E", list("tonne of CO2e", "tonne with the prefix mega of CO2e")},
	} {
		_, err := table.Read(c.entry, "t CO2e")
		var got *Refusal
		if !errors.As(err, &got) || !isRefusal(err, InEntry, c.reason) || got.Word != c.word ||
			!strings.Contains(got.Message, "'"+c.quote+"'") || !slices.Equal(got.Meanings, c.meanings) {
			t.Errorf("%q: got %#v", c.entry, err)
		}
	}
}

func TestAStepAndEachRefusalQuoteTheUnitInTheirOwnWay(t *testing.T) {
	const entry = "5 KG Per 100 KM"
	table := sampleTable(t)
	got, err := table.Read(entry, "g CO2e/km")
	if err != nil || got.Text != "50 g CO2e/km" {
		t.Fatalf("got %+v, %v", got, err)
	}
	checkMessage(t, "'kg/100 km' is taken as 'kg CO2e/100 km', since that's what was asked for", got.Steps[0].Explanation)

	checkMessage(t, "'KG/100 KM' could be 'kg CO2e/100 km', or what a factor is for",
		checkRefused(t, table, InEntry, UnclearSubstance, entry, "g CO2e/km", "2 kg CO2e/kg"))

	message := checkRefused(t, table, InEntry, DifferentDimension, entry, "g CO2e/kWh")
	if !strings.HasPrefix(message, "'KG Per 100 KM' doesn't fit 'g CO2e/kWh'") {
		t.Errorf("got the message %q", message)
	}
}

func TestAListedWordInOtherCapitalsIsNotAJoin(t *testing.T) {
	table := mustBuild(t, sampleRows(t).withSubstances("Ethane", "Methanol", "Ethanol"))
	checkText(t, table, "5 t CH4", "5 t Methane", "t CH4")
	checkText(t, table, "5 t CH4", "5 t METHANE", "t CH4")
	checkText(t, table, "500 L Methanol", "500 L methanol", "L Methanol")

	table = mustBuild(t, sampleRows(t, defined("tC", "1 t")).withSubstances("S", "C"))
	checkText(t, table, "5 t CO2e", "5 Tonnes co2e", "t CO2e")
	checkText(t, table, "5 L", "5 LITRES", "L")
	checkText(t, table, "5000 t", "5 KILOTONNES", "t")
}

func TestAJoinIsStillReadOrAmbiguous(t *testing.T) {
	table := mustBuild(t, sampleRows(t, defined("tC", "1 t")).withSubstances("S", "C"))
	checkText(t, table, "5000 kg S", "5 TS", "kg S")
	checkText(t, table, "5000 kg S", "5 tonneS", "kg S")
	for _, entry := range list("5 tC", "5 TC", "5 MG", "5 MTCO2E") {
		checkRefused(t, table, InEntry, Ambiguous, entry, "t")
	}
}

// No two words of this table differ only in capitals, so an entry's capitals can change nothing but
// what a refusal quotes.
func TestCapitalsOnlyChangeWhatIsQuoted(t *testing.T) {
	t.Parallel()
	table, r, seen := compoundTable(t), rand.New(rand.NewPCG(21, 22)), tally{}
	for range 10000 {
		q := randomQuestion(r)
		own := "340 " + q.fromText + pick(r, "", "", "", "", " ton", " CH4", " approx", " km0", " million2", " per cent")
		entry := recapitalised(r, own)
		want, wantErr := table.Read(own, q.toText, q.factorTexts...)
		got, err := table.Read(entry, q.toText, q.factorTexts...)
		seen[outcomeOf(got, err)]++
		if fmt.Sprint(got) != fmt.Sprint(want) || outcomeOf(got, err) != outcomeOf(want, wantErr) ||
			!strings.EqualFold(fmt.Sprint(err), fmt.Sprint(wantErr)) {
			t.Fatalf("%q as %q with %q: got %+v, %v, want %+v, %v", entry, q.toText, q.factorTexts, got, err, want, wantErr)
		}

		// The first quote is the entry's, unless it's a factor's. An unclear unit is rewritten with signs.
		if err != nil && refusalOf(t, err).Input == InEntry && strings.Contains(err.Error(), "'") {
			quote := strings.Split(err.Error(), "'")[1]
			for _, word := range strings.FieldsFunc(quote, func(c rune) bool { return c|0x20 < 'a' || c|0x20 > 'z' }) {
				if !strings.Contains(entry, word) {
					t.Fatalf("%q isn't quoted in %v", entry, err)
				}
			}
		}
	}
	seen.require(t, 10, "accepted", "entry: ambiguous", "entry: unknown word", "entry: bad unit",
		"entry: different dimension", "entry: different substance", "entry: unclear substance")
}

// collidingRows lists a few spellings in several capitals. Some of them can also be read as two words,
// as a joined word, or as a word with a power, a count or a "per".
func collidingRows(r *rand.Rand) Rows {
	rows := Rows{
		Prefixes: []Prefix{{"kilo", []string{pick(r, "k", "K", "b")}, "1000"}},
		Units:    []Unit{{Name: "base", Spellings: []string{"zz"}, Dimension: "mass"}},
	}
	for i := range 3 + r.IntN(8) {
		spelling := pick(r, "a", "a", "b", "b", "ab", "ka", "a b", "b a", "a x", "ax", "a2", "a-b", "10 a", "per a", "o", "äa")
		definition := pick(r, "2 zz", "2 zz", "3 zz", "5 zz2")
		if spelling == "per a" {
			definition += "/" + definition[2:] // Only a number or a share may start with "per".
		}
		rows.Units = append(rows.Units, Unit{
			Name:       fmt.Sprint("row ", i),
			Spellings:  []string{recapitalised(r, spelling)},
			Definition: definition,
			Prefixes:   pick(r, nil, nil, []string{"kilo"}),
		})
	}
	for range 1 + r.IntN(3) {
		spelling := pick(r, "x", "x", "f", "x2", "x a", "bx")
		rows.Substances = append(rows.Substances, Substance{pick(r, "gas", "oil"), []string{recapitalised(r, spelling)}})
	}
	return rows
}

func TestCollidingCapitalsMatchThePlainReader(t *testing.T) {
	t.Parallel()
	r, seen := rand.New(rand.NewPCG(23, 24)), tally{}
	for range 1000 {
		rows := collidingRows(r)
		words, _ := plainTable(rows)
		table := mustBuild(t, rows)
		listed := slices.Sorted(maps.Keys(words))
		for range 30 {
			text := randomText(r, listed) + pick(r, "", "", pick(r, "", " ", " of ", " per ")+pick(r, listed...))
			text = pick(r, text, recapitalised(r, text), recapitalised(r, text))
			if err := errors.Join(checkCapitals(table, words, text, seen), checkExactWordsStay(table, text, seen)); err != nil {
				t.Fatalf("%q in %+v: %v", text, rows, err)
			}
		}
	}
	seen.require(t, 100, "respelled", "ambiguous capitals", "unreadable", "exact", "exact, despite a longer word")
}

func checkCapitals(table *Table, words vocabulary, text string, seen tally) error {
	entry := "2.5 " + text
	_, _, written, refusal := words.entry(entry)
	if refusal == nil && written.repeatsANumber() {
		refusal = unreadable
	}
	if refusal != nil {
		_, err := table.Read(entry, "zz")
		if refusal == unreadable {
			seen["unreadable"]++
		} else if words.meanings(refusal.Word) == nil {
			// The plain reader doesn't know the rows' order, which decides the names that are given.
			seen["ambiguous capitals"]++
			if got := new(*Refusal); errors.As(err, got) && len((*got).Meanings) == len(refusal.Meanings) {
				refusal.Meanings = (*got).Meanings
			}
		}
		return differsFromRefusal(refusal, err)
	}

	own, _ := words.respell(text)
	if own != plainText(text) {
		seen["respelled"]++
	} else if end, _ := words.longestInAnyCapitals(own); end > 0 && words.meanings(own[:end]) == nil {
		seen["exact, despite a longer word"]++
	}
	if got, err := table.Read(entry, own); err != nil || got.Value.Cmp(rat("2.5")) != 0 || got.Text != "2.5 "+own {
		return fmt.Errorf("as %q: got %+v, %v", own, got, err)
	}
	return nil
}

// checkExactWordsStay needs no model. An expected unit is read strictly, so an entry that's the same
// text is the same unit, even with a word in other capitals after it.
func checkExactWordsStay(table *Table, text string, seen tally) error {
	if _, err := table.Convert(rat("1"), text, text); err != nil {
		return nil
	}
	seen["exact"]++
	for entry, expected := range map[string]string{text: text, text + "/ZZ": text + "/zz"} {
		got, err := table.Read("2.5 "+entry, expected)
		// Only an entry is held to these two rules.
		if err != nil && (strings.Contains(err.Error(), "not a range") || strings.Contains(err.Error(), "more than once")) {
			continue
		}
		if err != nil || got.Value.Cmp(rat("2.5")) != 0 || len(got.Steps) != 2 {
			return fmt.Errorf("%q as %q: got %+v, %v", entry, expected, got, err)
		}
	}
	return nil
}

// A listed or prefixed word gets its own answer in any capitals, whatever joins they also spell. That
// leaves out capitals that can be read as written, and a word that another matches too.
func TestAListedWordGetsItsOwnAnswerInAnyCapitals(t *testing.T) {
	t.Parallel()
	r, seen := rand.New(rand.NewPCG(33, 34)), tally{}
	for range 3000 {
		rows := collidingRows(r)
		words, _ := plainTable(rows)
		table := mustBuild(t, rows)
		listed := slices.Sorted(maps.Keys(words))
		for _, own := range listed {
			word := recapitalised(r, own)
			if words.readsAsWritten(word, len(word)) ||
				slices.ContainsFunc(listed, func(other string) bool { return other != own && lowercase(other) == lowercase(own) }) {
				continue
			}

			expected := "zz·" + own
			if len(words.meanings(own)) > 1 {
				expected = "zz"
			}
			want, wantErr := table.Read("2.5 zz·"+own, expected)
			got, err := table.Read("2.5 zz·"+word, expected)
			if fmt.Sprint(got) != fmt.Sprint(want) || !strings.EqualFold(fmt.Sprint(err), fmt.Sprint(wantErr)) {
				t.Fatalf("%q: got %v, %v, but %q gets %v, %v, in %+v", word, got, err, own, want, wantErr, rows)
			}
			seen[outcomeOf(got, err)]++
		}
	}
	seen.require(t, 100, "accepted", "entry: ambiguous")
}
