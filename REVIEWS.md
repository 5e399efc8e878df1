# Reviews

## 2027-01-07, after the ticket on capitals
I read the code and its claims, and called the built library from Go. The examples use the importer's
sample table, with any rows that they name added.

**What I tried**
- About 250 entries by hand: capitals, joined words, spellings of several words, number formats, ranges,
  halves, shares, and chains on either side of the line, in tables with more substances too.
- 400,000 entries built from a known answer, each in two sets of capitals and converted back, by eight
  goroutines that shared a table. None was wrong, and memory stayed under 20 MB.
- Entries of 1,000 bytes took at most 35 ms, or 340 ms once the table had a spelling of 100 bytes. Lists
  of 2,000 factors with many ties took at most 450 ms.
- The importer, with repeated rows, CR LF, a byte order mark, bad UTF-8 and malformed rows.

### Bugs
I found one. It's a wrong refusal, and not a wrong value.

**1. A substance's name in other capitals is taken for a unit joined to another substance.**
- Input: add a substance that's spelled `Ethane`, with or without `ethane` too. Read `5 t Methane` or
  `5 t METHANE` as `t CH4`.
- Right answer: `5 t CH4`, which is what `5 t methane` gives in that table. The ticket says that a word
  is read as the table's word that differs from it only in capitals. NOTES.md says that a word that's
  listed as a substance is never read as a join, "so 'methane' isn't a metre of ethane".
- What it did: refused it as `ambiguous`, with "'Methane' could mean CH4 or metre of ethane".
- With substances spelled `Methanol` and `Ethanol`, `500 L methanol` as `L Methanol` is refused in the
  same way, though `500 L ethanol` as `L Ethanol` is read.

### For the owner to decide
Each of these follows a written rule, but could hurt. Only 5 is refused: the rest give a value with no
warning.

1. **`M` for a million is now a metre.** `2M tonnes` as `tkm` is `0.002 tkm`. As `t CO2e`, with
   `0.1 kg CO2e/tkm`, it's `0.0000002 t CO2e`. Before the ticket, `M` was an unknown word.
2. **Listing `M` as a million, as README.md's advice suggests, has its own trap.** If `ethane` is listed
   too, `Methane` is exactly `M` joined to `ethane`. So `5 t Methane` as `t CO2e`, with
   `28 t CO2e/t CH4` and `5.5 t CO2e/t ethane`, is 27,500,000 t, where `5 t methane` is 140 t. It was
   accepted like that before the ticket, so "gets the same answer" keeps it. Listing `M` also makes
   `40 M3 water` a refusal.
3. **An exact word is trusted even in an entry that's all in capitals.** `500 ML DIESEL` as `L diesel` is
   500,000,000 L, where `500 ml DIESEL` is 0.5 L. Before the ticket it was refused. Likewise
   `5 Mt CO2e`, from a supplier who means `MT`, is 5,000,000 t.
4. **Other unlisted words become listed ones,** as README.md warns of `mW`. `5 mtonnes CO2e`, which may
   mean metric tonnes, is 5,000,000 t. With a substance `S`, the plural `kgs` is a kilogram of sulphur,
   so `500 kgs` as `kg SO2`, with `2 kg SO2/kg S`, is 1000 kg, where `500 kg` is 500 kg.
5. **A substance `S` makes plurals in other capitals ambiguous.** The ticket's own `5 Tonnes co2e` is then
   refused, with "'Tonnes' could mean tonne or tonne of sulphur". So are `Litres`, `Miles` and `LBS`.
   Should a listed word win over a join that only matches in other capitals?
6. **A multiplier at the end goes below the line.** `5 t CO2e (thousand)` is 5000 t, but
   `5 t CO2e/yr (thousand)` is 0.005 t a year.
7. **A factor works backwards on an answer to the wrong question.** `5 t CO2e` as `kWh`, with the grid's
   `0.2 kg CO2e/kWh`, is `25000 kWh`.
8. **A decimal comma before three digits is a separator.** `1,250 t` is 1250 t, even if 1.25 was meant.
   README.md only warns of the opposite case, `1.200`.
9. **Plain `kWh` links any two fuels,** as README.md warns. `500 L diesel`, with `10 kWh/L diesel` and the
   grid's `0.2 kg CO2e/kWh`, is `1.000 t CO2e`.
