# quantity
A library for Go that reads entries such as `1.2 kt CO2e` or `340 g per kWh` from suppliers'
sustainability returns. It checks what each one measures, converts it to the report's unit with exact
fractions, and returns the value, the steps, and text that's as precise as the entry was.

## Build it and try it
You need Stet, Go 1.24 or later, a C compiler and a 64-bit machine.
```sh
stet release --lib c quantity.stet -o go/quantity/lib
cd go
go run ./importer importer/units.json importer/returns.csv
```
The importer is a small caller. It prints [this report](go/importer/report.txt), and exits with 1
because three of the sample's entries have to go back to their suppliers.

## Call it
```go
package main

import (
	"errors"
	"fmt"
	"log"

	"quantity.example/quantity"
)

func main() {
	table, err := quantity.NewTable(quantity.Rows{
		Prefixes: []quantity.Prefix{{Name: "kilo", Spellings: []string{"k"}, Size: "1000"}},
		Units: []quantity.Unit{
			{Name: "gram", Spellings: []string{"g"}, Dimension: "mass", Prefixes: []string{"kilo"}},
			{Name: "tonne", Spellings: []string{"t", "ton"}, Definition: "1000 kg"},
			{Name: "short ton", Spellings: []string{"ton"}, Definition: "907.18474 kg"},
		},
		Substances: []quantity.Substance{
			{Name: "CO2e", Spellings: []string{"CO2e"}},
			{Name: "methane", Spellings: []string{"CH4"}},
		},
	})
	if err != nil {
		log.Fatal(err)
	}

	for _, entry := range []string{"45 kg CH4", "5 ton CO2e"} {
		reading, err := table.Read(entry, "t CO2e", "28 kg CO2e per kg CH4")
		var refusal *quantity.Refusal
		switch {
		case err == nil:
			fmt.Println(reading.Text, reading.Value) // 1.26 t CO2e 63/50
		case errors.As(err, &refusal) && refusal.Input == quantity.InEntry:
			fmt.Println(refusal.Reason, refusal.Meanings) // ambiguous [tonne short ton]
		default:
			log.Fatal(err)
		}
	}
}
```
Add up `reading.Value`, which is a `*big.Rat`, and not the rounded text. `table.Convert(value, from, to,
factors...)` converts a fraction that you already have. Goroutines may share a table.

**The table** has every word that the library knows, apart from `per` and `of`. A unit is either the
base of a dimension, or is defined from the rows above it, as in `3600 J`, `1/60 h` or just `1e6`.
[units.json](go/importer/units.json) is one to start from.

**An entry** is a number and a unit. Expected units and factors use the same notation.

| Part | Examples |
|-|-|
| Number | `340`, `-0.5`, `1,200.5`, `1 200`, `1.2e3` |
| Product | `t km`, `t·km`, `t*km`, `t.km`, `tonne-km` |
| Ratio | `g/kWh`, `g per kWh`, `g kWh-1`, `g/(t·km)`, `L/100 km` |
| Power | `m3`, `m^3`, `m³` |
| Substance | `t CO2e`, `tCO₂e`, `t-CO2e`, `t of CO2e`, `t (CO2e)` |

An entry that names no substance takes the expected unit's, and its first step says so.
[NOTES.md](NOTES.md) has the finer rules.

An ordinary entry takes about 50 µs. Length isn't limited, and the time can grow with its square: 8 KB
of units chosen to be slow took 2 s, and 32 KB took 30 s. So limit the size of a public form's fields.

## What's proved
These hold for every call that returns.
- A value is only converted if the two units measure the same dimensions and substances, or differ by
  exactly one of the supplied factors. A label that the supplier wrote is never replaced. Working out
  what a unit's text measures is only tested.
- If `Convert` takes a value one way, it also takes the answer back, to exactly the original fraction.
- The value is the entry's number times its unit's size and any factor, divided by the expected unit's
  size, and the steps multiply out to it. Reading the numbers and finding those sizes is only tested.
- Adding a meaning to a word never replaces another, and looking up a word that has several always
  fails as ambiguous. That the parser passes this on, with every meaning, is only tested.
- Rounding moves a value by at most half of the resolution that it's given. Working that out from the
  entry's last digit, and printing the digits, are only tested.

## What's only tested
The parser, the table's checks, which missing label is filled in, the messages and all of the Go code.
The Go tests compare 20,000 made-up entries with a plain model, and check that 50,000 damaged ones are
each refused or convert back. That nothing panics is only tested too. A panic would end just that call,
with an error.
