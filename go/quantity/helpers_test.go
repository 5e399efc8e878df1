package quantity

// Helpers and checks that the tests share.

import (
	"errors"
	"fmt"
	"math/big"
	"math/rand/v2"
	"testing"
)

func rat(s string) *big.Rat {
	value, ok := new(big.Rat).SetString(s)
	if !ok {
		panic("not a number: " + s)
	}
	return value
}

func times(a, b *big.Rat) *big.Rat { return new(big.Rat).Mul(a, b) }

func pick[T any](r *rand.Rand, items ...T) T { return items[r.IntN(len(items))] }

// A tally counts the kinds of case that a test met, so that it can't pass by missing one.
type tally map[string]int

func (seen tally) require(t *testing.T, least int, kinds ...string) {
	t.Helper()
	t.Log(seen)
	for _, kind := range kinds {
		if seen[kind] < least {
			t.Errorf("only %d cases of %s, so this checks little", seen[kind], kind)
		}
	}
}

func mustBuild(t *testing.T, rows Rows) *Table {
	t.Helper()
	table, err := NewTable(rows)
	if err != nil {
		t.Fatalf("%+v: %v", rows, err)
	}
	return table
}

func refusalOf(t *testing.T, err error) *Refusal {
	t.Helper()
	var refusal *Refusal
	if !errors.As(err, &refusal) {
		t.Fatalf("got %v, want a refusal", err)
	}
	return refusal
}

func outcomeOf(_ *Reading, err error) string {
	var refusal *Refusal
	switch {
	case err == nil:
		return "accepted"
	case errors.As(err, &refusal):
		return fmt.Sprintf("%s: %s", refusal.Input, refusal.Reason)
	}
	return err.Error()
}

// checkReading checks what has to be true of any reading.
func checkReading(t *testing.T, table *Table, reading *Reading, expected string, factors []string) {
	t.Helper()
	value := reading.Original
	for _, step := range reading.Steps {
		if value = times(value, step.Multiplier); value.Cmp(step.Value) != 0 {
			t.Fatalf("the steps don't multiply out: %+v", reading)
		}
	}
	if value.Cmp(reading.Value) != 0 || reading.IsRounded != (rat(reading.Number).Cmp(value) != 0) {
		t.Fatalf("the value doesn't match its steps or its text: %+v", reading)
	}
	back, err := table.Convert(reading.Value, expected, reading.OriginalUnit, factors...)
	if err != nil || back.Value.Cmp(reading.Original) != 0 {
		t.Fatalf("%+v came back as %v, %v", reading, back, err)
	}
}
