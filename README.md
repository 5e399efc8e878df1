# quantity
This is a library for Go that reads entries such as `1.2 kt CO2e` or `340 g per kWh` from suppliers'
sustainability returns. It checks what each one measures, converts it to the report's unit with exact
fractions, and returns the value, the steps, and text that's as precise as the entry was.

## Build it and try it
You need Stet, Go 1.24 or later, a C compiler and a 64-bit machine. Run these from the project's top.
```sh
stet release --lib c quantity.stet -o go/quantity/lib
cd go
go run ./importer importer/units.json importer/returns.csv
```
The importer is a small caller. It prints [this report](go/importer/report.txt), and exits with 1
because three of the sample's entries have to go back to their suppliers. A row that's refused as
`several factors` counts as one of those, since the supplier's unit decides which factors fit. Any other
mistake of yours stops the run, with 2.

## Call it
Build the library first, as above. Go can't download it, so your module's `go.mod` has to say where this
project's `go` folder is. This one expects the project to be in a folder named `quantity`, beside its own.
```gomod
module report

go 1.24

require quantity.example v0.0.0

replace quantity.example => ../quantity/go
```
Save this beside it as `main.go`.
```go
package main

import (
	"errors"
	"fmt"
	"log"

	"quantity.example/quantity"
)

func main() {
	table, err := quantity.NewTable(quantity.Rows{
		Prefixes: []quantity.Prefix{{Name: "kilo", Spellings: []string{"k"}, Size: "1000"}},
		Units: []quantity.Unit{
			{Name: "gram", Spellings: []string{"g"}, Dimension: "mass", Prefixes: []string{"kilo"}},
			{Name: "tonne", Spellings: []string{"t", "ton"}, Definition: "1000 kg"},
			{Name: "short ton", Spellings: []string{"ton"}, Definition: "907.18474 kg"},
		},
		Substances: []quantity.Substance{
			{Name: "CO2e", Spellings: []string{"CO2e"}},
			{Name: "methane", Spellings: []string{"CH4"}},
		},
	})
	if err != nil {
		log.Fatal(err)
	}

	for _, entry := range []string{"45 kg CH4", "5 ton CO2e"} {
		reading, err := table.Read(entry, "t CO2e", "28 kg CO2e per kg CH4")
		var refusal *quantity.Refusal
		switch {
		case err == nil:
			fmt.Println(reading.Text, reading.Value)
		case errors.As(err, &refusal) &&
			(refusal.Input == quantity.InEntry || refusal.Reason == quantity.SeveralFactors):
			fmt.Println(refusal.Reason, refusal.Meanings)
		default:
			log.Fatal(err)
		}
	}
}
```
Then `go run .` prints:
```text
1.26 t CO2e 63/50
ambiguous [tonne short ton]
```
Add up `reading.Value`, which is a `*big.Rat`, and not the rounded text. `table.Convert(value, from, to,
factors...)` converts a fraction that you already have. Goroutines may share a table.

**The table** has every word that the library knows, apart from `per` and `of`. A unit is either the
base of a dimension, or is defined from the rows above it, as in `3600 J`, `1/60 h` or just `1e6`.
[units.json](go/importer/units.json) is one to start from.

**An entry** is a number and a unit. Your own texts, which are the expected units, the factors, the
table and all of `Convert`'s arguments, use the same notation.

| Part | Examples |
|-|-|
| Number | `340`, `-0.5`, `1,200.5`, `1 200`, `1.2e3` |
| Product | `t km`, `t·km`, `t*km`, `t.km`, `tonne-km` |
| Ratio | `g/kWh`, `g per kWh`, `g kWh-1`, `g/(t·km)`, `L/100 km` |
| Power | `m3`, `m^3`, `m³` |
| Substance | `t CO2e`, `tCO₂e`, `t-CO2e`, `t of CO2e`, `t (CO2e)` |

**The point is the only decimal mark.** If a supplier writes `1.200` and means twelve hundred, it's read
as 1.2, and nothing is refused. So say on the form how to write numbers.

What follows a `/` or a `per` is *below the line*, the 100 of `L/100 km` is a *count*, and a substance's
name in a unit is a *label*. A *share* is a ratio of like to like, such as `g/kg`.

An entry that names no substance takes the expected unit's, and its first step says so.
[NOTES.md](NOTES.md) has the finer rules.

`Read` refuses an entry of more than 1,000 bytes as `too long`. An ordinary entry takes about 50 µs,
and the slowest that was found within the limit took 50 ms. Your own texts have no limit, and
the time can grow with the square of their length, so don't pass a supplier's text to `Convert`.

## Refusals
A call that's refused returns a `*quantity.Refusal`. Its `Input` says which argument was at fault, its
`Message` is for a person to read, and its `Reason` is one of these.

| Reason | What it means |
|-|-|
| `bad encoding` | A text isn't UTF-8. |
| `too long` | The entry has more than 1,000 bytes. |
| `bad number` | The number is missing or can't be read, as in `<5 t`, `1,2 t` or `1/2 t`, or a factor or a count isn't above zero. |
| `unknown word` | A word isn't in the table. `Word` has it. |
| `ambiguous` | A word has several meanings, as `ton` does. `Word` has it, and `Meanings` lists them. |
| `bad unit` | The unit is missing or malformed, as in `5` or `5-10 t`, or has wording that could be misread. |
| `different dimension` | The two units measure different things, as `kWh` and `t` do, and no factor connects them. |
| `different substance` | They differ only in their labels, as `t CH4` and `t CO2e` do, and no factor connects them. |
| `unclear substance` | The entry lacks a label, and could be either the expected substance or what a factor is for. |
| `several factors` | More than one factor fits, or more than one of the shortest chains. `Input` blames the factors. |
| `bad table` | `NewTable` found a mistake in a row, which the message names. |

### Wording that could be misread
**A million that could be a metre.** An entry is refused as `bad unit` if its first word is a lone `m` or
`M` with no power, and another unit word follows it above the line, as in `1.2M tonnes`. The supplier has
to write `million`, or put the length last, so an honest `5 m t` is refused too. If your table lists that
word as just a number, it's read as that. Your own texts aren't held to this.

**A percentage beside an amount.** In an entry, a word that's just a number less than 1, such as `%`, has
to be the only unit word above the line, and can't be below it. A label isn't a unit word. So `45 % CH4`
and `4.2% per year` are read, while `1,200 MWh / 45%` and `15% (t CO2e)` are refused as `bad unit`. So is
an honest `45 % kg/kg`. Your own texts aren't held to this either.

**A spelling that starts with `per`.** A table is refused as `bad table` if a unit's spelling starts with
the word `per`, in any capitals, unless that unit is just a number or a share, as `per cent` is. In place
of `per annum`, list `annum` as `1 yr`. Only the spelling is checked: a word such as `pa`, listed as
`1 per yr`, is turned over below the line, so `kg per m2 pa` is read as kg·yr per m2.

## Capitals
In an entry, a word that the table doesn't have exactly as written is read as the table's word that
differs from it only in the capitals of A to Z. So `900 KWH`, `5 Metric Tons CO2 Equivalent` and
`3 TCO2E` are all read. The steps and `OriginalUnit` have the table's spelling, and a refusal quotes the
supplier's.
- A word that the table has exactly keeps its meaning, so in the sample `mg` is a milligram and `Mg` is
  a tonne. `MG` could be either, and is refused as `ambiguous`.
- A listed or prefixed word in other capitals gets that word's answer, even if they also spell a unit
  joined to a substance. So `Tonnes` is `tonnes`, and not a tonne of `S`.
- Your own texts have to have the table's capitals.

**List any word that your suppliers really use.** One that you haven't listed, such as `mW`, is read
as one that you have, `MW`. That's a billion times as much, and nothing is refused.

## Factors and chains
A factor, such as `28 kg CO2e/kg CH4`, is only used if the two units measure different things. It works in
either direction. If more than one fits, the call is refused as `several factors`.

Where no single factor fits, `Read` and `Convert` use a chain of them, with a step for each.
`10.5 t diesel` as `t CO2e`, with a density and a factor per litre, is `33.5 t CO2e`:
```
× 1000 = 10500 kg of diesel  [1 t = 1000 kg]
× 1/840 = 25/2 m^3 of diesel  [divided by 0.84 kg diesel/L diesel]
× 2680 = 33500 kg of CO2e  [multiplied by 2.68 kg CO2e/L diesel]
× 1/1000 = 67/2 t CO2e  [1 t = 1000 kg]
```
- A chain has two, three or four factors, and none is used twice. All that's below each one's line has
  to measure the same as all that's above the line of the one before, in dimension, substance and
  share. Plain `L` never links with `L diesel`.
- A factor is only turned over to make a link if it has the same substance on both sides and no other,
  as a density does. The whole chain works in either direction, and on either side of the entry's line.
- A factor with nothing, or only bare numbers, on one side, such as `1 yr`, is never in a chain.
- The fewest factors win. If two of the shortest chains fit, the call is refused as `several factors`,
  even if they agree. The order of your list doesn't matter.
- An unlabelled entry is refused as `unclear substance` if it reaches the expected unit both as written
  and with the label filled in, and a chain counts for either.

**Label your fuels.** A factor for plain `kWh` links with any other for plain `kWh`. With
`10 kWh/L diesel` and the grid's `0.2 kg CO2e/kWh`, diesel gets the emissions of electricity, and
nothing is refused. Write `10 kWh diesel/L diesel`, and the two don't link.

With 200 factors, a search takes about 10 ms, and the slowest that was found took 50 ms. The time
and the memory grow with the square of their number.

## Limits
Besides those above, these can give a figure that wasn't meant, or cost you in another way, with no
warning. The examples use the sample table, with any rows that they name.
- **A decimal comma before three digits is a separator.** `1,250 t` is 1250 t, even if 1.25 was meant.
- **An `M` that isn't the first word is a metre,** so `5 t CO2e per M tonnes` is per metre-tonne.
- **Listing `M` as a million has its own trap.** If you list `ethane` too, `5 t Methane` is five million
  tonnes of ethane. And `40 M3 water` is then refused.
- **An exact word is trusted, even in an entry that's all in capitals.** `500 ML DIESEL` is 500,000,000 L,
  and `5 Mt` is 5,000,000 t even if `MT` was meant.
- **An unlisted word can match a prefixed or joined one.** `5 mtonnes` is 5,000,000 t, and if you list a
  substance `S`, then `kgs` is a kilogram of it.
- **A multiplier stays on the side of the line where it's written.** `5 t CO2e/yr (thousand)` is 0.005 t a
  year, and `5 kg CO2e thousand km⁻¹` is 5000 kg per km.
- **A multiplier can count twice.** `5 million (MEUR)` is 5,000,000,000,000 EUR.
- **A reporting period can be read as a unit or a count.** `500 t CO2e/H1` is per hour, and
  `500 t CO2e/2026 year` is per 2,026 years.
- **A listed word hides a power.** If you list `m2` with the prefix kilo, `5 km2` is 5000 m2, though `5 km²`
  is 5,000,000. If you list `100 km`, then `kg/100 km2` is per 10,000 km2.
- **Units only scale.** If you list `°F` as `5/9 °C`, then `68 °F` is 37.8 °C, and not 20.
- **Lengths cancel.** `8 L/100 km` is an area, so it takes a floor's `50 kg CO2e/m2`.
- **Unlabelled tonnes of fuel are taken as tonnes of CO2e.** `10.5 t` as `t CO2e` is 10.5, even if you
  supply diesel's factors. Only a step says so.
- **A factor works backwards on an answer to the wrong question.** `5 t CO2e` as `kWh`, with
  `0.2 kg CO2e/kWh`, is 25000 kWh.
- **A chain can give just one gas's part of the total.** With factors for diesel's CO2 and CH4, but one into
  CO2e only for CH4, `1000 L diesel` is 0.0028 t CO2e, and its 2.63 t of CO2 is left out.
- **The importer reads only the first JSON value in its table's file,** so a second table that's appended
  is ignored.
- **A table's memory waits for Go's collector,** which doesn't see its size. Build one table and keep it: a
  new one for each of 10,000 entries took 4.4 GB.

## What's proved
Stet's prover has checked these for every table, and every call that returns. The numbers are those of the
rules in [NOTES.md](NOTES.md).

- **No dimension or substance changes without a factor (1).** A value is only converted if the two units
  measure the same thing, once any label is filled in, or if your factors make up exactly the difference.
- **What fits is accepted.** Once a call's texts have been read, it's only refused if the rules leave it no way
  to the expected unit, or a choice of ways.
- **A label is never replaced (1).** A missing one only comes from the same place in the expected unit, and
  the first step then says so.
- **No meaning is picked for you (2).** Once it's in the table's capitals, each accepted word is the longest
  that the table has at that point, and has one meaning. If reading comes to a word with several, the call is
  refused with all of them, unless an entry has a longer word there in other capitals.
- **There and back is exact (3).** If `Convert` takes a value one way, it takes the answer back to the same
  fraction.
- **The value is exact (4).** It's the number as written, times its unit's size and each factor the right way
  up, over the expected unit's size. The steps multiply out to it.
- **The table means what its rows say (4).** Each spelling has its row's meaning, and a prefix multiplies it.
- **The text is near the value (5).** It's off by at most half of what the entry's last digit is worth, and
  `IsRounded` says whether it's off at all.
- **Nothing is ignored (6).** An accepted entry has nothing left over, and its unit has every word, power,
  label and count that was written.
- **No factor touches a bare number (7).** None is used if either unit is just a number, such as `%`.
- **No entry of more than 1,000 bytes is accepted (8).**
- **The fewest factors win (9).** A chain that's used links as [described above](#factors-and-chains), and
  every other way that fits is longer. Reordering factors that can be read changes neither the value nor
  whether the call is refused.
- **Exact words are read as written (10).** That holds if all of an entry's words are exact. In any other entry
  only capitals are changed, and it gets the reading that it would if it were written with those changes.
- **No percentage scales an amount (11).** In an accepted entry, a word such as `%` is above the line, and
  is the only unit word there.

That no later row changes what a definition says is checked each time that a table is built.

## What's only tested
- **Reading the notation.** Tests show that well-formed text is accepted, where a word ends, where signs may
  stand, which words a label covers, that a count goes below the line, and how `₂`, `³` and `·` are read.
- **Which words get other capitals.** Tests show that `KWH` is read, that `MG` is ambiguous, and that
  `5 MT co2E` keeps its `MT`.
- **Refusing what could mean two things.** That covers a range, a number that's said twice or has a power,
  the `M` of `1.2M tonnes`, and a factor such as `2/100 yr`.
- **Tables.** Tests show which are refused, and that a word has no meanings besides its rows'.
- **A reading's way back.** It converts back to its `OriginalUnit`, or is refused if the table can't spell that.
- **The text's length.** It has no more digits than it needs, and a half is rounded away from zero.
- **Steps and refusals.** Their wording and order are only tested, and so are most refusals' reasons, which
  argument they blame, and that each factor has its own step.
- **Everything else.** That includes all of the Go code, how long a call takes, and that nothing panics. A
  panic would end just that call, with an error.

The Go tests also make up several hundred thousand calls, with damaged entries, chains of factors and tables
whose words collide. They compare many of them with plain models that share no code with the library.

## Change it
`stet prove --thorough` checks the proofs, and `stet test --thorough --scripts` runs every test, Go's too.
[AGENTS.md](AGENTS.md) says where the code, the claims and the tests are.
