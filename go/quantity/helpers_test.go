package quantity

// Helpers and checks that the tests share.

import (
	"errors"
	"fmt"
	"math/big"
	"math/rand/v2"
	"slices"
	"strings"
	"testing"
)

func rat(s string) *big.Rat {
	value, ok := new(big.Rat).SetString(s)
	if !ok {
		panic("not a number: " + s)
	}
	return value
}

func times(a, b *big.Rat) *big.Rat { return new(big.Rat).Mul(a, b) }

func list(texts ...string) []string { return texts }

func pick[T any](r *rand.Rand, items ...T) T { return items[r.IntN(len(items))] }

// A tally counts the kinds of case that a test met, so that it can't pass by missing one.
type tally map[string]int

func (seen tally) require(t *testing.T, least int, kinds ...string) {
	t.Helper()
	t.Log(seen)
	for _, kind := range kinds {
		if seen[kind] < least {
			t.Errorf("only %d cases of %s, so this checks little", seen[kind], kind)
		}
	}
}

func mustBuild(t *testing.T, rows Rows) *Table {
	t.Helper()
	table, err := NewTable(rows)
	if err != nil {
		t.Fatalf("%+v: %v", rows, err)
	}
	return table
}

func refusalOf(t *testing.T, err error) *Refusal {
	t.Helper()
	var refusal *Refusal
	if !errors.As(err, &refusal) {
		t.Fatalf("got %v, want a refusal", err)
	}
	return refusal
}

func isRefusal(err error, input Input, reason Reason) bool {
	var refusal *Refusal
	return errors.As(err, &refusal) && refusal.Input == input && refusal.Reason == reason
}

func outcomeOf(_ *Reading, err error) string {
	var refusal *Refusal
	switch {
	case err == nil:
		return "accepted"
	case errors.As(err, &refusal):
		return fmt.Sprintf("%s: %s", refusal.Input, refusal.Reason)
	}
	return err.Error()
}

func checkText(t *testing.T, table *Table, want, entry, expected string, factors ...string) {
	t.Helper()
	if got, err := table.Read(entry, expected, factors...); err != nil || got.Text != want {
		t.Errorf("%q as %q: got %+v, %v, want %s", entry, expected, got, err, want)
	}
}

// checkRefused checks why Read refuses a call and what it blames, and returns the message.
func checkRefused(t *testing.T, table *Table, input Input, reason Reason, entry, expected string, factors ...string) string {
	t.Helper()
	got, err := table.Read(entry, expected, factors...)
	if !isRefusal(err, input, reason) {
		t.Errorf("%.60q as %q with %q: got %+v, %v, want %s in %s", entry, expected, factors, got, err, reason, input)
		return ""
	}
	return refusalOf(t, err).Message
}

func checkMessage(t *testing.T, want, got string) {
	t.Helper()
	if got != want {
		t.Errorf("got the message %q, want %q", got, want)
	}
}

func checkConverted(t *testing.T, table *Table, want, value, from, to string) {
	t.Helper()
	if got, err := table.Convert(rat(value), from, to); err != nil || got.Value.RatString() != want {
		t.Errorf("%s %q to %q: got %+v, %v, want %s", value, from, to, got, err, want)
	}
}

// checkReading checks what has to be true of any reading.
func checkReading(t *testing.T, table *Table, reading *Reading, expected string, factors []string) {
	t.Helper()
	value := reading.Original
	for _, step := range reading.Steps {
		if value = times(value, step.Multiplier); value.Cmp(step.Value) != 0 {
			t.Fatalf("the steps don't multiply out: %+v", reading)
		}
	}
	if value.Cmp(reading.Value) != 0 || reading.IsRounded != (rat(reading.Number).Cmp(value) != 0) {
		t.Fatalf("the value doesn't match its steps or its text: %+v", reading)
	}
	back, err := table.Convert(reading.Value, expected, reading.OriginalUnit, factors...)
	if err != nil || back.Value.Cmp(reading.Original) != 0 {
		t.Fatalf("%+v came back as %v, %v", reading, back, err)
	}
}

// checkAgainstPlainModel puts the question to both Read and Convert, with a made-up value.
func checkAgainstPlainModel(t *testing.T, r *rand.Rand, table *Table, q question, seen tally) {
	t.Helper()
	value := big.NewRat(r.Int64N(20000)-1000, 100)
	entry := value.FloatString(2) + " " + q.fromText

	want := plainRead(q.from, q.to, q.factors)
	seen[want.String()]++
	reading, err := table.Read(entry, q.toText, q.factorTexts...)
	if err := want.differsFromReading(value, rat("0.01"), reading, err); err != nil {
		t.Fatalf("reading %q as %q with %q: %v", entry, q.toText, q.factorTexts, err)
	}
	if err == nil {
		checkReading(t, table, reading, q.toText, q.factorTexts)
	}

	conversion, err := table.Convert(value, q.fromText, q.toText, q.factorTexts...)
	if err := plainConvert(q.from, q.to, q.factors).differsFrom(value, conversion, err); err != nil {
		t.Fatalf("converting %q to %q with %q: %v", q.fromText, q.toText, q.factorTexts, err)
	}
	if err == nil {
		checkFactorSteps(t, q, conversion.Steps)
	}
}

// checkFactorSteps checks that each factor's step quotes a factor, and multiplies or divides by it
// as it says.
func checkFactorSteps(t *testing.T, q question, steps []Step) {
	t.Helper()
	for _, step := range steps[1 : len(steps)-1] {
		verb, text, _ := strings.Cut(step.Explanation, " by ")
		at := slices.Index(q.factorTexts, text)
		if at < 0 {
			t.Fatalf("%+v quotes none of %q", step, q.factorTexts)
		}
		size := times(q.factors[at].amount, q.factors[at].unit.size())
		want := map[string]*big.Rat{"multiplied": size, "divided": new(big.Rat).Inv(size)}[verb]
		if want == nil || step.Multiplier.Cmp(want) != 0 {
			t.Fatalf("%+v doesn't do what it says", step)
		}
	}
}
