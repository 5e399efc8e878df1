package quantity

// These tests make up compound units and factors, and compare the library with the plain model.

import (
	"fmt"
	"math/big"
	"math/rand/v2"
	"strings"
	"testing"
)

func TestCompoundUnitsMatchThePlainModel(t *testing.T) {
	t.Parallel()
	table, r, seen := compoundTable(t), rand.New(rand.NewPCG(5, 6)), tally{}
	for range 20000 {
		q := randomQuestion(r)
		value := big.NewRat(r.Int64N(20000)-1000, 100)
		entry := value.FloatString(2) + " " + q.fromText

		want := plainRead(q.from, q.to, q.factors)
		seen[want.String()]++
		reading, err := table.Read(entry, q.toText, q.factorTexts...)
		if err := want.differsFromReading(value, rat("0.01"), reading, err); err != nil {
			t.Fatalf("reading %q as %q with %q: %v", entry, q.toText, q.factorTexts, err)
		}
		if err == nil {
			checkReading(t, table, reading, q.toText, q.factorTexts)
		}

		conversion, err := table.Convert(value, q.fromText, q.toText, q.factorTexts...)
		if err := plainConvert(q.from, q.to, q.factors).differsFrom(value, conversion, err); err != nil {
			t.Fatalf("converting %q to %q with %q: %v", q.fromText, q.toText, q.factorTexts, err)
		}
	}
	seen.require(t, 50,
		"[to base units from base units]", "[to base units apply factor from base units]",
		"[assume substance to base units from base units]", "[assume substance to base units apply factor from base units]",
		string(DifferentDimension), string(DifferentSubstance), string(UnclearSubstance), string(SeveralFactors))
}

// Two measures can read alike, so whoever gets a mismatch has to see both units as they were written.
func TestEveryMismatchQuotesBothUnits(t *testing.T) {
	t.Parallel()
	table, r, seen := compoundTable(t), rand.New(rand.NewPCG(21, 22)), tally{}
	for range 5000 {
		q := randomQuestion(r)
		_, readErr := table.Read("340 "+q.fromText+" ", " "+q.toText, q.factorTexts...)
		_, convertErr := table.Convert(rat("340"), q.fromText+" ", " "+q.toText, q.factorTexts...)
		for call, err := range map[string]error{"Read": readErr, "Convert": convertErr} {
			if err == nil {
				continue
			}
			refusal := refusalOf(t, err)
			if refusal.Reason != DifferentDimension && refusal.Reason != DifferentSubstance {
				continue
			}
			seen[call+": "+string(refusal.Reason)]++
			for _, text := range []string{q.fromText, q.toText} {
				if !strings.Contains(refusal.Message, "'"+strings.TrimSpace(text)+"'") {
					t.Fatalf("%s of %q as %q: %q isn't quoted in %q", call, q.fromText, q.toText, text, refusal.Message)
				}
			}
		}
	}
	seen.require(t, 100, "Read: different dimension", "Read: different substance",
		"Convert: different dimension", "Convert: different substance")
}

// Where either unit is just a number, a call answers as if it had no factors, however well they fit.
func TestFactorsMakeNoDifferenceToANumber(t *testing.T) {
	t.Parallel()
	table, r, seen := compoundTable(t), rand.New(rand.NewPCG(17, 18)), tally{}
	numbers := []string{"%", "million", "per cent million", "/million", "% per 100 million"}
	for range 3000 {
		text, _ := randomUnit(r).spell(r)
		number, label := pick(r, numbers...), pick(r, "", " CO2e")
		from, to := number, pick(r, text, "%"+label, "%"+label+" "+text)
		if r.IntN(2) == 0 {
			from, to = to, from
		}
		factors := []string{"28 " + text, "3 %" + label, "2.68 " + text}[:1+r.IntN(3)]

		got, err := table.Read("50 "+from, to, factors...)
		want, wantErr := table.Read("50 "+from, to)
		if fmt.Sprint(got, err) != fmt.Sprint(want, wantErr) {
			t.Fatalf("reading %q as %q with %q: got %v, %v", from, to, factors, got, err)
		}
		seen[fmt.Sprint("accepted: ", err == nil)]++

		converted, err := table.Convert(rat("50"), from, to, factors...)
		wantConverted, wantErr := table.Convert(rat("50"), from, to)
		if fmt.Sprint(converted, err) != fmt.Sprint(wantConverted, wantErr) {
			t.Fatalf("converting %q to %q with %q: got %v, %v", from, to, factors, converted, err)
		}
	}
	seen.require(t, 100, "accepted: true", "accepted: false")
}

// The slash of "2/100 yr" may make a fraction, or mean "per". Whichever the office meant, it gets
// that answer or a refusal. A rate leaves no doubt, so it isn't refused.
func TestASlashInAFactorIsNeverMisread(t *testing.T) {
	t.Parallel()
	table, r, seen := compoundTable(t), rand.New(rand.NewPCG(15, 16)), tally{}
	for range 3000 {
		text, u := randomUnit(r).spell(r)
		timesHours, _ := append(unit{{terms: []term{{word: word{"h", rat("3600"), duration}, power: 1}}}}, u...).spellPlainly()
		got, err := table.Convert(rat("1"), "h", timesHours, "2/100 "+text)
		if err != nil {
			isRefused := refusalOf(t, err).Input == InFactor
			if isRefused && u.isRate() {
				t.Fatalf("2/100 %s: %v", text, err)
			}
			seen[fmt.Sprint("factor refused: ", isRefused)]++
			continue
		}
		seen["accepted"]++
		for _, meant := range []string{"0.02 " + text, "2 per 100 " + text} {
			if want, err := table.Convert(rat("1"), "h", timesHours, meant); err == nil && want.Value.Cmp(got.Value) != 0 {
				t.Fatalf("2/100 %s gives %v, but %s gives %v", text, got.Value, meant, want.Value)
			}
		}
	}
	seen.require(t, 100, "accepted", "factor refused: true")
}
