package quantity

// These tests are of how a single factor is read, and when it's used.

import (
	"fmt"
	"math/big"
	"math/rand/v2"
	"testing"
)

func TestNoFactorLeadsToOrFromABareNumber(t *testing.T) {
	table := sampleTable(t)
	for _, c := range []struct{ entry, expected, factor string }{
		{"50 %", "kg CO2e/kWh", grid},
		{"340 g CO2e/kWh", "%", grid},
		{"2 million", "kg CO2e/EUR", "0.3 kg CO2e/EUR"},
		{"50 %", "t CO2e", "1200 t CO2e"},
		{"50 %", "% CO2e/yr", "2 per yr"}, // A label that's filled in doesn't let it take one.
	} {
		checkRefused(t, table, InEntry, DifferentDimension, c.entry, c.expected, c.factor)
	}

	for _, c := range []struct {
		value    *big.Rat
		from, to string
	}{
		{big.NewRat(1, 10), "kg CO2e/kWh", "%"},
		{big.NewRat(50, 1), "%", "kg CO2e/kWh"},
	} {
		conversion, err := table.Convert(c.value, c.from, c.to, grid)
		if !isRefusal(err, InEntry, DifferentDimension) {
			t.Errorf("%q to %q: got %+v, %v", c.from, c.to, conversion, err)
		}
	}

	checkRefused(t, table, InFactor, UnknownWord, "50 %", "%", "0.2 kg CO2e/kwh")
}

func TestNumbersAndSharesAreRead(t *testing.T) {
	table := sampleTable(t)
	for _, c := range []struct{ entry, expected, factor, want string }{
		{"2 million kWh", "t CO2e", grid, "400 t CO2e"},
		{"50 kWh/MWh", "kg CO2e/MWh", grid, "10.0 kg CO2e/MWh"},
		{"3 thousand", "million", grid, "0.003 million"},
		{"50 % CH4", "% CO2e", "28 % CO2e/% CH4", "1400 % CO2e"},
		{"50 %", "% CO2e", "2 % CO2e", "50 % CO2e"}, // The factor can't make its label unclear.
	} {
		checkText(t, table, c.want, c.entry, c.expected, c.factor)
	}
}

func TestEveryFactorThatFitsIsQuoted(t *testing.T) {
	factors := list(warming, "25 t CO2e/t CH4", "30 g CO2e/g CH4")
	checkMessage(t, "more than one factor fits: '28 kg CO2e/kg CH4' and '25 t CO2e/t CH4' and '30 g CO2e/g CH4'",
		checkRefused(t, sampleTable(t), InFactor, SeveralFactors, "4 t CH4", "t CO2e", factors...))
}

// Where either unit is just a number, a call answers as if it had no factors, however well they fit.
func TestFactorsMakeNoDifferenceToANumber(t *testing.T) {
	t.Parallel()
	table, r, seen := compoundTable(t), rand.New(rand.NewPCG(17, 18)), tally{}
	numbers := []string{"%", "million", "per cent million", "/million", "% per 100 million"}
	for range 3000 {
		text, _ := randomUnit(r).spell(r)
		number, label := pick(r, numbers...), pick(r, "", " CO2e")
		from, to := number, pick(r, text, "%"+label, "%"+label+" "+text)
		if r.IntN(2) == 0 {
			from, to = to, from
		}
		factors := []string{"28 " + text, "3 %" + label, "2.68 " + text}[:1+r.IntN(3)]

		got, err := table.Read("50 "+from, to, factors...)
		want, wantErr := table.Read("50 "+from, to)
		if fmt.Sprint(got, err) != fmt.Sprint(want, wantErr) {
			t.Fatalf("reading %q as %q with %q: got %v, %v", from, to, factors, got, err)
		}
		seen[fmt.Sprint("accepted: ", err == nil)]++

		converted, err := table.Convert(rat("50"), from, to, factors...)
		wantConverted, wantErr := table.Convert(rat("50"), from, to)
		if fmt.Sprint(converted, err) != fmt.Sprint(wantConverted, wantErr) {
			t.Fatalf("converting %q to %q with %q: got %v, %v", from, to, factors, converted, err)
		}
	}
	seen.require(t, 100, "accepted: true", "accepted: false")
}

// The slash of "2/100 yr" may make a fraction, or mean "per". Whichever the office meant, it gets
// that answer or a refusal. A rate leaves no doubt, so it isn't refused.
func TestASlashInAFactorIsNeverMisread(t *testing.T) {
	t.Parallel()
	table, r, seen := compoundTable(t), rand.New(rand.NewPCG(15, 16)), tally{}
	for range 3000 {
		text, u := randomUnit(r).spell(r)
		timesHours, _ := append(unit{{terms: []term{{word: word{"h", rat("3600"), duration}, power: 1}}}}, u...).spellPlainly()
		got, err := table.Convert(rat("1"), "h", timesHours, "2/100 "+text)
		if err != nil {
			isRefused := refusalOf(t, err).Input == InFactor
			if isRefused && u.isRate() {
				t.Fatalf("2/100 %s: %v", text, err)
			}
			seen[fmt.Sprint("factor refused: ", isRefused)]++
			continue
		}
		seen["accepted"]++
		for _, meant := range []string{"0.02 " + text, "2 per 100 " + text} {
			if want, err := table.Convert(rat("1"), "h", timesHours, meant); err == nil && want.Value.Cmp(got.Value) != 0 {
				t.Fatalf("2/100 %s gives %v, but %s gives %v", text, got.Value, meant, want.Value)
			}
		}
	}
	seen.require(t, 100, "accepted", "factor refused: true")
}
