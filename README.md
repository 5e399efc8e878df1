# quantity
This is a library for Go that reads entries such as `1.2 kt CO2e` or `340 g per kWh` from suppliers'
sustainability returns. It checks what each one measures, converts it to the report's unit with exact
fractions, and returns the value, the steps, and text that's as precise as the entry was.

## Build it and try it
You need Stet, Go 1.24 or later, a C compiler and a 64-bit machine. Run these from the project's top.
```sh
stet release --lib c quantity.stet -o go/quantity/lib
cd go
go run ./importer importer/units.json importer/returns.csv
```
The importer is a small caller. It prints [this report](go/importer/report.txt), and exits with 1
because three of the sample's entries have to go back to their suppliers. A row that's refused as
`several factors` counts as one of those, since the supplier's unit decides which factors fit. Any other
mistake of yours stops the run, with 2.

## Call it
Build the library first, as above. Go can't download it, so your module's `go.mod` has to say where this
project's `go` folder is. This one expects the project to be in a folder named `quantity`, beside its own.
```gomod
module report

go 1.24

require quantity.example v0.0.0

replace quantity.example => ../quantity/go
```
Save this beside it as `main.go`.
```go
package main

import (
	"errors"
	"fmt"
	"log"

	"quantity.example/quantity"
)

func main() {
	table, err := quantity.NewTable(quantity.Rows{
		Prefixes: []quantity.Prefix{{Name: "kilo", Spellings: []string{"k"}, Size: "1000"}},
		Units: []quantity.Unit{
			{Name: "gram", Spellings: []string{"g"}, Dimension: "mass", Prefixes: []string{"kilo"}},
			{Name: "tonne", Spellings: []string{"t", "ton"}, Definition: "1000 kg"},
			{Name: "short ton", Spellings: []string{"ton"}, Definition: "907.18474 kg"},
		},
		Substances: []quantity.Substance{
			{Name: "CO2e", Spellings: []string{"CO2e"}},
			{Name: "methane", Spellings: []string{"CH4"}},
		},
	})
	if err != nil {
		log.Fatal(err)
	}

	for _, entry := range []string{"45 kg CH4", "5 ton CO2e"} {
		reading, err := table.Read(entry, "t CO2e", "28 kg CO2e per kg CH4")
		var refusal *quantity.Refusal
		switch {
		case err == nil:
			fmt.Println(reading.Text, reading.Value)
		case errors.As(err, &refusal) &&
			(refusal.Input == quantity.InEntry || refusal.Reason == quantity.SeveralFactors):
			fmt.Println(refusal.Reason, refusal.Meanings)
		default:
			log.Fatal(err)
		}
	}
}
```
Then `go run .` prints:
```text
1.26 t CO2e 63/50
ambiguous [tonne short ton]
```
Add up `reading.Value`, which is a `*big.Rat`, and not the rounded text. `table.Convert(value, from, to,
factors...)` converts a fraction that you already have. Goroutines may share a table.

**The table** has every word that the library knows, apart from `per` and `of`. A unit is either the
base of a dimension, or is defined from the rows above it, as in `3600 J`, `1/60 h` or just `1e6`.
[units.json](go/importer/units.json) is one to start from.

**An entry** is a number and a unit. Expected units and factors use the same notation.

| Part | Examples |
|-|-|
| Number | `340`, `-0.5`, `1,200.5`, `1 200`, `1.2e3` |
| Product | `t km`, `t·km`, `t*km`, `t.km`, `tonne-km` |
| Ratio | `g/kWh`, `g per kWh`, `g kWh-1`, `g/(t·km)`, `L/100 km` |
| Power | `m3`, `m^3`, `m³` |
| Substance | `t CO2e`, `tCO₂e`, `t-CO2e`, `t of CO2e`, `t (CO2e)` |

**The point is the only decimal mark.** If a supplier writes `1.200` and means twelve hundred, it's read
as 1.2, and nothing is refused. So say on the form how to write numbers.

An entry that names no substance takes the expected unit's, and its first step says so.
[NOTES.md](NOTES.md) has the finer rules.

`Read` refuses an entry of more than 1,000 bytes as `too long`. An ordinary entry takes about 50 µs,
and the slowest that was found within the limit took 50 ms. The office's own texts have no limit, and
the time can grow with the square of their length, so don't pass a supplier's text to `Convert`.

## Wording that's refused
**A million that could be a metre.** An entry is refused as `bad unit` if its first word is a lone `m` or
`M` with no power, and another unit word follows it above the line, as in `1.2M tonnes`. The supplier has
to write `million`, or put the length last, so an honest `5 m t` is refused too. If your table lists that
word as just a number, it's read as that. Your own texts aren't held to this.

**A percentage beside an amount.** In an entry, a word that's just a number less than 1, such as `%`, has
to be the only unit word above the line, and can't be below it. A label isn't a unit word. So `45 % CH4`
and `4.2% per year` are read, while `1,200 MWh / 45%` and `15% (t CO2e)` are refused as `bad unit`. So is
an honest `45 % kg/kg`. Your own texts aren't held to this either.

**A spelling that starts with `per`.** A table is refused as `bad table` if a unit's spelling starts with
the word `per`, in any capitals, unless that unit is just a number or a share, as `per cent` is. In place
of `per annum`, list `annum` as `1 yr`. Only the spelling is checked: a word such as `pa`, listed as
`1 per yr`, is still turned over below the line, so `kg per m2 pa` is read as kg·yr per m2.

## Capitals
In an entry, a word that the table doesn't have exactly as written is read as the table's word that
differs from it only in the capitals of A to Z. So `900 KWH`, `5 Metric Tons CO2 Equivalent` and
`3 TCO2E` are all read. The steps and `OriginalUnit` have the table's spelling, and a refusal quotes the
supplier's.
- A word that the table has exactly keeps its meaning, so in the sample `mg` is a milligram and `Mg` is
  a tonne. `MG` could be either, and is refused as `ambiguous`.
- A listed or prefixed word in other capitals gets that word's answer, even if they also spell a unit
  joined to a substance. So `Tonnes` is `tonnes`, and not a tonne of `S`.
- Your own texts have to have the table's capitals: its definitions, expected units, factors, and both
  units of `Convert`.

**List any word that your suppliers really use.** One that you haven't listed, such as `mW`, is now read
as one that you have, `MW`. That's a billion times as much, and nothing is refused.

## Factors and chains
A factor, such as `28 kg CO2e/kg CH4`, is only used if the two units measure different things. It works in
either direction. If more than one fits, the call is refused as `several factors`.

Where no single factor fits, `Read` and `Convert` use a chain of them, with a step for each.
`10.5 t diesel` as `t CO2e`, with a density and a factor per litre, is `33.5 t CO2e`:
```
× 1000 = 10500 kg of diesel  [1 t = 1000 kg]
× 1/840 = 25/2 m^3 of diesel  [divided by 0.84 kg diesel/L diesel]
× 2680 = 33500 kg of CO2e  [multiplied by 2.68 kg CO2e/L diesel]
× 1/1000 = 67/2 t CO2e  [1 t = 1000 kg]
```
- A chain has two, three or four factors, and none is used twice. All that's below each one's line has
  to measure the same as all that's above the line of the one before, in dimension, substance and
  share. Plain `L` never links with `L diesel`.
- A factor is only turned over to make a link if it has the same substance on both sides and no other,
  as a density does. The whole chain works in either direction, and on either side of the entry's line.
- A factor with nothing, or only bare numbers, on one side, such as `1 yr`, is never in a chain.
- The fewest factors win. If two of the shortest chains fit, the call is refused as `several factors`,
  even if they agree. The order of your list doesn't matter.
- An unlabelled entry is refused as `unclear substance` if it reaches the expected unit both as written
  and with the label filled in, and a chain counts for either.

**Label your fuels.** A factor for plain `kWh` links with any other for plain `kWh`. With
`10 kWh/L diesel` and the grid's `0.2 kg CO2e/kWh`, diesel gets the emissions of electricity, and
nothing is refused. Write `10 kWh diesel/L diesel`, and the two don't link.

With 200 factors, a search takes about 10 ms, and the slowest that was found took 50 ms. The time
and the memory grow with the square of their number.

## Limits
Besides those above, these can give a figure that wasn't meant, or cost you in another way, with no
warning. The examples use the sample table, with any rows that they name.
- **A decimal comma before three digits is a separator.** `1,250 t` is 1250 t, even if 1.25 was meant.
- **An `M` that isn't the first word is still a metre,** so `5 t CO2e per M tonnes` is per metre-tonne.
- **Listing `M` as a million has its own trap.** If you list `ethane` too, `5 t Methane` is five million
  tonnes of ethane. And `40 M3 water` is then refused.
- **An exact word is trusted, even in an entry that's all in capitals.** `500 ML DIESEL` is 500,000,000 L,
  and `5 Mt` is 5,000,000 t even if `MT` was meant.
- **An unlisted word can match a prefixed or joined one.** `5 mtonnes` is 5,000,000 t, and if you list a
  substance `S`, then `kgs` is a kilogram of it.
- **A multiplier stays on the side of the line where it's written.** `5 t CO2e/yr (thousand)` is 0.005 t a
  year, and `5 kg CO2e thousand km⁻¹` is 5000 kg per km.
- **A multiplier can count twice.** `5 million (MEUR)` is 5,000,000,000,000 EUR.
- **A reporting period can be read as a unit or a count.** `500 t CO2e/H1` is per hour, and
  `500 t CO2e/2026 year` is per 2,026 years.
- **A listed word hides a power.** If you list `m2` with the prefix kilo, `5 km2` is 5000 m2, though `5 km²`
  is 5,000,000. If you list `100 km`, then `kg/100 km2` is per 10,000 km2.
- **Units only scale.** If you list `°F` as `5/9 °C`, then `68 °F` is 37.8 °C, and not 20.
- **Lengths cancel.** `8 L/100 km` is an area, so it takes a floor's `50 kg CO2e/m2`.
- **Unlabelled tonnes of fuel are taken as tonnes of CO2e.** `10.5 t` as `t CO2e` is 10.5, even if you
  supply diesel's factors. Only a step says so.
- **A factor works backwards on an answer to the wrong question.** `5 t CO2e` as `kWh`, with
  `0.2 kg CO2e/kWh`, is 25000 kWh.
- **A chain can give just one gas's part of the total.** With factors for diesel's CO2 and CH4, but one into
  CO2e only for CH4, `1000 L diesel` is 0.0028 t CO2e, and its 2.63 t of CO2 is left out.
- **The importer reads only the first JSON value in its table's file,** so a second table that's appended
  is ignored.
- **A table's memory waits for Go's collector,** which doesn't see its size. Build one table and keep it: a
  new one for each of 10,000 entries took 4.4 GB.

## What's proved
These hold for every table, and every call that returns. The numbers are those of the rules in
NOTES.md. The claims about whole calls are in [proved.stet](proved.stet), and the terms that they use
are in the files `core/*_meaning.stet`. [What's only tested](#whats-only-tested) has the gaps that
several rules share.

**The table**
- Each spelling of a row has that row's meaning, even if other rows give it more. A defined unit has
  its definition's size, dimensions and shares, and a prefix multiplies the size. (A share is a ratio of
  like to like, such as `g/kg`.)
- Two meanings only count as one if they're the same substance, or have the same size, dimensions and
  shares.
- That no later row changes what a definition says is checked each time that a table is built.
- That a word has no meanings besides its rows', and which tables are refused, are only tested.

**Dimensions and substances (1)**
- A value is only converted if the two units have the same dimensions, substances and shares, or if one
  of your factors, or a chain of them, makes up exactly the difference.
- A factor leaves unrelated shares alone. One that holds a share, such as `3 g CH4/t CH4 per yr`, is
  only applied to what it's a share of.
- What a unit measures follows from its words and labels. Which words a label covers is only tested.
- A label that the supplier wrote is never replaced. A missing one is only taken from the expected unit,
  from its one part with the same dimensions on the same side of the line. The reading then starts with
  a step for that, and otherwise has no such step.
- A call whose texts can be read is accepted if the units match, or if there's just one shortest way
  from one to the other. Otherwise it's refused. An entry with a missing label is tried both as written
  and with the label filled in, and just one of the two may have a way.

**Chains (4, 9)**
- A chain that's used follows the rules in [Factors and chains](#factors-and-chains), and every other
  chain that fits is longer. The search misses none.
- The value is multiplied by the exact product of the chain's factors, and their units multiply out to
  exactly the difference between the two units.
- Reordering factors that can be read changes neither the value nor whether a call is refused. That it
  doesn't change the steps is only tested.
- Between two units that match, or that a single factor fits, no chain is used or causes a refusal. But a
  chain can make an unlabelled entry's substance unclear, and it's then refused. That a chain makes no
  other difference to an entry's label is only tested.

**Bare numbers (7)**
- If the entry's unit as written, or the expected unit, is just a number, then no factor is used, and
  the two have to measure the same thing once any label is filled in. The same goes for `Convert`.
  Every other call may use all of the supplied factors.

**Percentages (11)**
- In an entry that's accepted, a word that's just a number less than 1 is above the line, and is the only
  unit word there. That such a word is accepted when it's alone is only tested.

**Ambiguity (2)**
- Each word of an accepted unit is the longest that the table knows at that point, and has just one
  meaning, counting joined words such as `tonCO2e`. For an entry in other capitals, this is proved of
  its words after their capitals have been changed.
- If reading any argument comes to a word with several meanings, the whole call is refused as
  ambiguous, with that word and every meaning. The exception is an entry's word that starts a longer one
  in other capitals, as `ton` starts `ton (us)` if you list `ton (US)`.
- A word that's listed only as a substance is never split or ambiguous, if it's written exactly as
  listed. That it's read in other capitals too is only tested.

**Capitals (2, 10)**
- If all of an entry's words are in the table exactly as written, they're read as strictly as an
  expected unit's, and capitals play no part in whether it's refused.
- In any other entry, only the capitals of A to Z are changed. Each piece that's changed isn't in the
  table as written, matches words of the table that all mean one thing, and becomes one of them. If it
  matches any listed or prefixed words, only those count.
- That entry then has the same value, text, steps and original unit as one that's written with those
  words of the table.
- **That the right words are changed is only tested.** The proof doesn't say that a changed piece is a
  whole word, or that a word with one match does get changed. So it's the tests that show that
  `5 MT co2E` keeps its `MT`, that `MG` is refused as ambiguous, and that `KWH` is read.

**There and back (3)**
- If `Convert` takes a value one way, it also takes the answer back, to exactly the original fraction.
  That a reading converts back to its `OriginalUnit` is only tested, and NOTES.md says when it's refused.

**The value (4)**
- The value is the entry's number times its unit's size and any factors, divided by the expected unit's
  size, and the steps multiply out to it. The same goes for `Convert`. A factor that leads the other
  way divides instead.
- A number is what its digits say. A unit's size is the product of its words' sizes, each to its power,
  and of any count, such as the 100 of `L/100 km`. That a count goes below the line is only tested.

**The text (5)**
- The text is a decimal number and then the expected unit. Its digits are off by at most half of what
  the entry's last digit is worth in that unit, and `IsRounded` says whether they're off at all. That
  it has no more digits than it needs, and which way a half goes, are only tested.

**Nothing is ignored (6)**
- An entry that's accepted is a number and then words, powers, counts, signs and spaces, with nothing
  left over. Its unit has each of those words, labels and counts just as often as they were written, and
  each unit word keeps its power and its side of the line.
- Refusing text that could mean two things is only tested: a range, a number that's said twice or has
  a power, a lone `M` as in `1.2M tonnes`, or a factor such as `2/100 yr`.

**Length (8)**
- No entry of more than 1,000 bytes is accepted. If the expected unit and the factors can be read, it's
  refused as too long, with the entry at fault. That no shorter entry is refused as too long is only
  tested.

## What's only tested
Besides what's named above:
- **Reading the notation.** That well-formed text can be read at all, where a word ends, where signs and
  brackets may stand, and how typography such as `₂`, `³` and `·` is made plain.
- **Refusals.** What they say and quote, and the order of a word's meanings. Their reason and which
  argument they blame, except where a rule above gives it.
- **Steps.** Their wording, their units, their order, and that each factor has its own.
- **All of the Go code,** and how long a call takes.
- **That nothing panics.** A panic would end just that call, with an error.

The Go tests in go/quantity compare the library with plain models that share no code with it.

| Test | What it makes up |
|-|-|
| model_test.go | 20,000 entries of a labelled mass, and 50,000 damaged ones that have to be refused or convert back |
| compound_test.go | 20,000 calls with missing labels, labels on either side, counts, shares and factors of any kind, 5,000 more for the message of a mismatch, 3,000 calls with a bare number, and 3,000 factors with a slash in their amount |
| chain_test.go | 10,000 calls with up to eight factors that may link, where the model tries every chain, and 5,000 with their factors shuffled |
| capitals_test.go | 10,000 entries in any capitals, each beside its own spelling, 30,000 in 1,000 tables whose capitals collide, and the listed words of 3,000 more such tables |
| damaged_test.go | 40,000 entries, most of them damaged, that a second reader judges, 5,000 ranges, 5,000 entries padded to either side of the limit, 5,000 entries that restate a word, and 5,000 tries at an `M` for a million |
| tables_test.go | 2,000 tables whose words collide, with each word and definition read back, and 2,000 with a spelling that starts with `per` |
| way_back_test.go | 90,000 entries with counts, in 3,000 tables whose words look like counts, and each reading converted back |
