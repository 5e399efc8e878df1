package quantity

// These tests are of what passes between Go and the library, and of who owns a table's memory.

import (
	"fmt"
	"math/big"
	"reflect"
	"runtime"
	"slices"
	"strings"
	"sync"
	"testing"
	"time"
)

func TestEveryFieldOfAReadingArrives(t *testing.T) {
	reading, err := smallTable(t).Read("-5.0 g CH4 per kWh", "kg CO2e/MJ", warmingWithPer)
	if err != nil {
		t.Fatal(err)
	}
	got := fmt.Sprintf("%v|%v|%v|%v|%v|%v",
		reading.Value, reading.Number, reading.Text, reading.IsRounded, reading.Original, reading.OriginalUnit)
	if want := "-7/180|-0.0389|-0.0389 kg CO2e/MJ|true|-5/1|g CH4/kWh"; got != want {
		t.Errorf("got %s, want %s", got, want)
	}
	want := "[{to base units 1 g = 1 g, 1 kWh = 3600000 J 1/3600000 -1/720000 g of methane per J}" +
		" {apply factor multiplied by 28 kg CO2e per kg CH4 28/1 -7/180000 g of CO2e per J}" +
		" {from base units 1 kg = 1000 g, 1 MJ = 1000000 J 1000/1 -7/180 kg CO2e/MJ}]"
	if got := fmt.Sprint(reading.Steps); got != want {
		t.Errorf("got %s, want %s", got, want)
	}
}

func TestAnAssumedLabelIsAStep(t *testing.T) {
	reading, err := smallTable(t).Read("340 g per kWh", "t CO2e/MWh")
	if err != nil || reading.Text != "0.340 t CO2e/MWh" || reading.Steps[0].Kind != AssumeSubstance {
		t.Errorf("got %+v, %v", reading, err)
	}
}

func TestTonIsAmbiguous(t *testing.T) {
	_, err := smallTable(t).Read("5 ton CO2e", "t CO2e")
	refusal := refusalOf(t, err)
	if refusal.Reason != Ambiguous || refusal.Word != "ton" || !slices.Equal(refusal.Meanings, []string{"tonne", "short ton"}) {
		t.Errorf("got %#v", refusal)
	}
	if want := "entry: 'ton' could mean tonne or short ton"; err.Error() != want {
		t.Errorf("got %q, want %q", err, want)
	}
}

func TestRefusals(t *testing.T) {
	table := smallTable(t)
	for _, c := range []struct {
		entry, expected string
		factors         []string
		input           Input
		reason          Reason
	}{
		{"", "t", nil, InEntry, BadNumber},
		{"5", "t", nil, InEntry, BadUnit},
		{"5 t\x00", "t", nil, InEntry, UnknownWord},
		{"5 m\xb3", "t", nil, InEntry, BadEncoding},
		{"5 kWh", "t", nil, InEntry, DifferentDimension},
		{"5 t CH4", "t CO2e", nil, InEntry, DifferentSubstance},
		{"5 t", "t CO2e", []string{"2 t CO2e/t"}, InEntry, UnclearSubstance},
		{"5 t", "", nil, InExpectedUnit, BadUnit},
		{"5 t", "\xff", nil, InExpectedUnit, BadEncoding},
		{"5 t", "t", []string{""}, InFactor, BadNumber},
		{"5 t CH4", "t CO2e", []string{warmingWithPer, "25 t CO2e/t CH4"}, InFactor, SeveralFactors},
	} {
		_, err := table.Read(c.entry, c.expected, c.factors...)
		if got := refusalOf(t, err); got.Input != c.input || got.Reason != c.reason {
			t.Errorf("%q as %q: got %#v, want %s in %s", c.entry, c.expected, got, c.reason, c.input)
		}
	}
}

func TestFractionsOfAnySizeGoThereAndBack(t *testing.T) {
	table := smallTable(t)
	huge, _ := new(big.Rat).SetString("-" + strings.Repeat("123456789", 700) + "/" + strings.Repeat("7", 500))
	for _, value := range []*big.Rat{{}, big.NewRat(1, 3), huge} {
		there, err := table.Convert(value, "lb CH4/mi", "g CO2e/km", warmingWithPer)
		if err != nil {
			t.Fatal(err)
		}
		back, err := table.Convert(there.Value, "g CO2e/km", "lb CH4/mi", warmingWithPer)
		if err != nil || back.Value.Cmp(value) != 0 {
			t.Errorf("%v came back as %v, %v", value, back, err)
		}
	}
}

func TestGoroutinesShareATableWhileOthersAreCollected(t *testing.T) {
	shared := smallTable(t)
	var group sync.WaitGroup
	for worker := range 8 {
		own := smallTable(t)
		group.Add(1)
		go func() {
			defer group.Done()
			for n := 1; n <= 100*(worker+1); n++ {
				if n%100 == 0 {
					runtime.GC()
				}
				for _, table := range []*Table{shared, own} {
					reading, err := table.Read(fmt.Sprintf("%d kt CH4", n), "t CO2e", warmingWithPer)
					if err != nil || reading.Value.Cmp(big.NewRat(int64(n)*28000, 1)) != 0 {
						t.Errorf("%d kt: got %v, %v", n, reading, err)
					}
				}
			}
		}()
	}
	group.Wait()
}

// collect frees every table that's no longer held. Cleanups run in the background, so it waits too.
func collect() {
	for range 3 {
		runtime.GC()
		time.Sleep(10 * time.Millisecond)
	}
}

func TestACopyOfATableOutlivesTheOriginal(t *testing.T) {
	table := *smallTable(t)
	collect()
	checkText(t, &table, "5000 kg", "5 t", "kg")
}

// Each method gets the arguments that it needs here, so one that's added later has to be listed.
var sampleCalls = map[string][]any{
	"Read":    {"5 t", "kg"},
	"Convert": {big.NewRat(5, 1), "t", "kg"},
}

// However Go code comes to hold a Table, a call on it gives the right answer or an error.
func TestEveryMethodIsSafeOnAnyTable(t *testing.T) {
	original := smallTable(t)
	made := []*Table{
		smallTable(t),
		&[]Table{*smallTable(t)}[0],
		&(&struct{ Table }{*smallTable(t)}).Table,
		&[]Table{*original}[0],
	}
	*original = Table{}
	collect()

	for i, table := range append(made, &Table{}, nil) {
		for m := range reflect.TypeOf(table).NumMethod() {
			name := reflect.TypeOf(table).Method(m).Name
			args := mapped(sampleCalls[name], func(arg *any) reflect.Value { return reflect.ValueOf(*arg) })
			results := reflect.ValueOf(table).Method(m).Call(args)
			if failed := !results[1].IsNil(); failed != (i >= len(made)) {
				t.Errorf("%s on table %d: got the error %v", name, i, results[1])
			} else if !failed && fmt.Sprint(results[0].Elem().FieldByName("Value")) != "5000/1" {
				t.Errorf("%s on table %d: got %v", name, i, results[0])
			}
		}
	}
}
