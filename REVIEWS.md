# Reviews

## 2027-01-07, after the ticket on capitals
I read the code and its claims, and called the built library from Go. The examples use the importer's
sample table, with any rows that they name added.

**What I tried**
- About 250 entries by hand: capitals, joined words, spellings of several words, number formats, ranges,
  halves, shares, and chains on either side of the line, in tables with more substances too.
- 400,000 entries built from a known answer, each in two sets of capitals and converted back, by eight
  goroutines that shared a table. None was wrong, and memory stayed under 20 MB.
- Entries of 1,000 bytes took at most 35 ms, or 340 ms once the table had a spelling of 100 bytes. Lists
  of 2,000 factors with many ties took at most 450 ms.
- The importer, with repeated rows, CR LF, a byte order mark, bad UTF-8 and malformed rows.

### Bugs
I found one. It's a wrong refusal, and not a wrong value.

**1. A substance's name in other capitals is taken for a unit joined to another substance.**
- Input: add a substance that's spelled `Ethane`, with or without `ethane` too. Read `5 t Methane` or
  `5 t METHANE` as `t CH4`.
- Right answer: `5 t CH4`, which is what `5 t methane` gives in that table. The ticket says that a word
  is read as the table's word that differs from it only in capitals. NOTES.md says that a word that's
  listed as a substance is never read as a join, "so 'methane' isn't a metre of ethane".
- What it did: refused it as `ambiguous`, with "'Methane' could mean CH4 or metre of ethane".
- With substances spelled `Methanol` and `Ethanol`, `500 L methanol` as `L Methanol` is refused in the
  same way, though `500 L ethanol` as `L Ethanol` is read.

### For the owner to decide
Each of these follows a written rule, but could hurt. Only 5 is refused: the rest give a value with no
warning.

1. **`M` for a million is now a metre.** `2M tonnes` as `tkm` is `0.002 tkm`. As `t CO2e`, with
   `0.1 kg CO2e/tkm`, it's `0.0000002 t CO2e`. Before the ticket, `M` was an unknown word.
2. **Listing `M` as a million, as README.md's advice suggests, has its own trap.** If `ethane` is listed
   too, `Methane` is exactly `M` joined to `ethane`. So `5 t Methane` as `t CO2e`, with
   `28 t CO2e/t CH4` and `5.5 t CO2e/t ethane`, is 27,500,000 t, where `5 t methane` is 140 t. It was
   accepted like that before the ticket, so "gets the same answer" keeps it. Listing `M` also makes
   `40 M3 water` a refusal.
3. **An exact word is trusted even in an entry that's all in capitals.** `500 ML DIESEL` as `L diesel` is
   500,000,000 L, where `500 ml DIESEL` is 0.5 L. Before the ticket it was refused. Likewise
   `5 Mt CO2e`, from a supplier who means `MT`, is 5,000,000 t.
4. **Other unlisted words become listed ones,** as README.md warns of `mW`. `5 mtonnes CO2e`, which may
   mean metric tonnes, is 5,000,000 t. With a substance `S`, the plural `kgs` is a kilogram of sulphur,
   so `500 kgs` as `kg SO2`, with `2 kg SO2/kg S`, is 1000 kg, where `500 kg` is 500 kg.
5. **A substance `S` makes plurals in other capitals ambiguous.** The ticket's own `5 Tonnes co2e` is then
   refused, with "'Tonnes' could mean tonne or tonne of sulphur". So are `Litres`, `Miles` and `LBS`.
   Should a listed word win over a join that only matches in other capitals?
6. **A multiplier at the end goes below the line.** `5 t CO2e (thousand)` is 5000 t, but
   `5 t CO2e/yr (thousand)` is 0.005 t a year.
7. **A factor works backwards on an answer to the wrong question.** `5 t CO2e` as `kWh`, with the grid's
   `0.2 kg CO2e/kWh`, is `25000 kWh`.
8. **A decimal comma before three digits is a separator.** `1,250 t` is 1250 t, even if 1.25 was meant.
   README.md only warns of the opposite case, `1.200`.
9. **Plain `kWh` links any two fuels,** as README.md warns. `500 L diesel`, with `10 kWh/L diesel` and the
   grid's `0.2 kg CO2e/kWh`, is `1.000 t CO2e`.

## 2027-01-07, a second review
I looked where the review above didn't, and don't repeat what it found. Again I called the built library
from Go, and the examples use the importer's sample table, with any rows that they name added.

**What I tried**
- About 170 entries by hand, many in unusual tables: spellings that start with `per` or a digit, or hold
  a power or brackets, and a table in SI base units. I read the steps of chains on either side of the line.
- 200,000 made-up entries in one such table. I converted back each of the 121,037 that were accepted. The
  1,175 that didn't come back were all bug 2.
- `Convert` on 100,000 fractions at the edges of 64-bit words, all right. One of 100,000 digits took 1.5 s.
  A table with 20,000 more units and substances took 0.3 s to build.
- 2.6 million calls by 200 goroutines, while their table was replaced and collected 102 times. None was wrong.
- The importer, with files that were cut short, doubled or piped in.

### Bugs
Each needs something that the sample's files don't have.

**1. A spelling that starts with `per` is turned upside down after another `per`.**
- Input: add a unit that's spelled `per annum`, and defined as `1 per yr`. The table is accepted. Read
  `5 kg CO2e per m2 per annum` as `kg CO2e/m2`, with the factor `3 yr`.
- Right answer: `15 kg CO2e/m2`, which is what `per m2 per year` and `per annum per m2` both give in that
  table. Or else the table should be refused, as it is for the spelling `t per annum`.
- What it did: gave `1.7 kg CO2e/m2`, with no warning. It divided by the three years.
- With a base unit `person`, and `per capita` as `1 per person`, `5 t CO2e per year per capita` as
  `t CO2e/yr`, with `200 person`, is 0.025 t a year, and should be 1000.
- With no factor, the first entry as `kg CO2e/m2/yr` is refused as `different dimension`, and should be 5.
- Listing just `annum`, as a year, gives the right answers.

**2. A reading doesn't convert back if its unit has a count and a spelling starts with digits.**
- Input: add a unit that's spelled and defined as `100 km`. Read `16 L per 2 (100 km)` as `L/km`, which
  rightly gives 2/25. Convert that from `L/km` to the reading's `OriginalUnit`.
- Right answer: 16. SPEC.md says that there and back gives exactly the original fraction, and NOTES.md
  says that the original unit is written so that it reads back.
- What it did: gave 168, with no warning. The original unit is `L/2 100 km`, which reads as per 2,100 km.
- With `km3` listed too, as `1e9 m3`, `5 kg/100 (km3)·yr` as `kg/km3/yr` comes back as 50,000.
- With `200 L drums` listed, `5 kg per 2 (200 L drums)` is read as `kg/L`, but the way back is refused as
  `unknown word`.

**3. The importer ignores whatever follows the first JSON value in its table's file.**
- Input: append `{"units":[{"name":"megatonne","spellings":["MT"],"definition":"1e6 t"}]}` to units.json,
  as when two files are joined. Import a row with `5 MT CO2e` as `t CO2e`.
- Right answer: the file is refused, as one that's cut short is. If the row were read, `MT` would be
  ambiguous, as it is when that row is in the first list.
- What it did: printed `5 t CO2e` and exited with 0, with no word about the row that it dropped.

### For the owner to decide
Each of these follows a written rule, but could hurt. None is refused.

1. **An amount with its percentage after a slash is divided by it.** With the sample table as it is,
   `1,200 MWh / 45%` is `2667 MWh`, and `120 t CO2e / 15%` is `800 t CO2e`. `120 t CO2e (15%)` is refused.
   Likewise `15% (t CO2e)` is `0.15 t CO2e`. Should a percentage beside an amount be refused?
2. **A chain can give just one gas's part of the total.** `1000 L diesel` as `t CO2e`, with
   `2.63 kg CO2/L diesel`, `0.1 g CH4/L diesel` and `28 kg CO2e/kg CH4`, is `0.002800 t CO2e`. The 2.63 t
   of CO2 is left out, since no factor turns CO2 into CO2e. If you add one, it's refused as `several factors`.
3. **Unlabelled tonnes of fuel are taken as tonnes of CO2e.** `10.5 t` as `t CO2e`, with the sample's
   density and factor for diesel, is `10.5 t CO2e`, where `10.5 t diesel` is 33.5 t. Only a step says so.
4. **A multiplier can land on the wrong side, or count twice.** `5 kg CO2e thousand km⁻¹` is 5000 kg per
   km, and not 0.005. `5 million (MEUR)` is 5,000,000,000,000 EUR.
5. **A reporting period can be read as a unit or a count.** As `t CO2e/yr`, `500 t CO2e/H1`, for the first
   half-year, is per hour, so 4,380,000. `500 t CO2e/2026 year` is 0.2468.
6. **A listed word hides a power, and isn't called ambiguous.** If you list `m2` with the prefix kilo,
   `5 km2` is 5000 m2, while `5 km²` is 5,000,000. If you list `100 km`, `5 kg/100 km2` is 0.0005 kg/km2,
   where it was 0.05.
7. **Units only scale, as NOTES.md says.** If you list `°F` as `5/9 °C`, `68 °F` is `37.8 °C`, and not 20.
8. **Lengths cancel, as NOTES.md says.** `8 L/100 km` is an area, so it takes a floor's `50 kg CO2e/m2`, and
   is `0.0000000040 t CO2e`.
9. **A table's memory waits for Go's collector, which doesn't see its size,** and there's no way to free
   one sooner. Building the sample table afresh for each of 10,000 entries took 4.4 GB, in a program with
   200 MB of its own. README.md could say to build one table and keep it.
