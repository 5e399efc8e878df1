# Notes

## Rules that must always hold
1. A quantity never becomes one of another dimension or substance, unless I supplied a factor for that,
   or a chain of them.
2. A word with several meanings in my table comes back as ambiguous. None is picked for me.
3. Converting there and back gives exactly the fraction that I started with. Converting a reading back to
   its original unit never gives anything but the entry's number.
4. The value is exactly what the entry, my table and any factor say, and the steps multiply out to it. A
   chain counts as its factors, multiplied out by hand into one.
5. The text is never off by more than half of the entry's last digit.
6. No part of an entry is ignored. What can't be read is refused, with the reason.
7. No factor ever turns something that's just a number into anything else, or anything else into one.
8. No entry of more than 1,000 bytes is accepted.
9. The fewest factors win, and no factor or chain is picked over another that's as short. So where one
   factor or none will do, no chain is used, and one can only cause a refusal by making the substance
   unclear. Reordering my factors never changes a value, or whether a call is refused.
10. An entry whose words can all be read exactly as written is read that way. One that's read in other
    capitals gives exactly the value and text that it would in my table's own spelling.
11. An entry's amount is never multiplied or divided by a percentage that's written beside it.

## Other rules
These are the rules that neither SPEC.md nor README.md gives.

**Length**
- The spaces around an entry count toward its 1,000 bytes. A longer one is refused as too long, even
  if it also has an unknown or ambiguous word, or isn't UTF-8. The message gives the limit, and doesn't
  repeat the entry. A mistake in the expected unit or a factor is reported first.

**Words**
- Plurals and other spellings have to be listed.
- The longest listed spelling wins, so 'short ton' isn't ambiguous.
- A word is ambiguous even if only one of its meanings would fit the expected unit. Units of the same
  size, dimensions and shares count as one meaning, and so do substances with the same name.
- A word that's listed as a substance is never read as a unit joined to another, so 'methane' isn't a
  metre of ethane. One that's listed as a unit, as 'tC' might be, is ambiguous if it could also be a join.
- A prefixed word has a meaning for each row that takes that prefix, so 'kton' is only ambiguous if
  more than one ton takes kilo.
- A spelling can't be 'per' or 'of', start with a sign, or contain '/', '*' or an inner 'per'. That
  goes for one that a prefix makes too.
- A unit's spelling starts with the word 'per' if a space, a sign or a bracket comes next, so 'per-annum'
  does and 'person' doesn't. That too goes for one that a prefix makes, but not for a substance's.
- A table is refused if a later row changes what an earlier definition says, as by listing 'lb ft' as
  a word with another size.

**Capitals**
- 'per' and 'of' may have any capitals, even in my own texts.
- If several of my words match, and they mean different things, it's ambiguous, with every meaning. If
  they mean the same, as 'kL' and 'kl' do, the first is used.
- A joined word is matched as a whole, so 'mgco2e' could be 'mgCO2e' or 'MgCO2e'. 'MTCO2E' is ambiguous,
  though 'MT CO2E' is read.
- The longest spelling wins whatever its capitals, so 'CO2 Equivalent' is one word, and so is 'ton (us)'
  if I list 'ton (US)'. But it never replaces words that can all be read as written. If I list 't',
  'Coal' and 't coal', then 't Coal' is two words, whatever the rest of the entry or the expected unit is.

**Notation**
- A comma that can't be a separator of thousands is refused, as in '1,2' and '0,200'.
- Everything after the first 'per' or '/' is below the line. Brackets can't hold one, and a negative
  power can't follow one.
- A label covers the units on its side of the line, back to the last label there or 'per'. So
  'g/kWh CO2e' and 'g kWh-1 CO2e' label the kWh, and are refused where 'g CO2e/kWh' is expected.
  Nor is 't/yr CO2e' read as 't CO2e/yr'.
- A label covers the whole of a word that's a share, so 'ppm CH4' isn't read as 'mL CH4/m3'.
- A power has one digit, and a number's exponent has at most three. In a table's definition, each
  dimension's power is from -9 to 9.
- A word that's just a number, such as 'million' or '%', takes no power, not even 1. That goes for my own
  texts too.
- Ranges, bounds such as '<5', sums, fractions such as '1/2' and numbers with no unit are refused as
  entries.
- In an entry, a positive power can't come between a negative one and the first 'per' or the end.
  It could be a range, as '500 g-1 kg' is. The office's own units may have one.
- An entry can't say the same number or share twice, in any spelling, as in '45 percent (%)' or
  '5%/6%'. One that's 1 or more may be on each side of the line, as in 'million t per million EUR'.
- An 'm' or 'M' that starts an entry is lone if it has no power, not even 1, and no label is joined to it.
  Brackets, signs and labels may come between it and the next unit word, so '1.2 (M) t' and
  '1.2M CO2e tonnes' are refused too.
- A word that's a share of something, such as 'ppmw', isn't just a number, so it may stand beside other
  unit words in an entry, or below the line.

**Substances and factors**
- A missing label is only taken from the one part of the expected unit that has the same dimensions, on
  the same side of the line.
- A label is never dropped, so 't CH4' is refused where plain 't' is expected.
- Only `Read` fills in a label, and never from a factor. '500 L' doesn't fit a factor for 'L diesel',
  and '500 L diesel' doesn't fit one for plain 'L'.
- A share keeps what it's a share of, so 'g/kg', 'mL/L' and '%' are never converted into each other.
  Nor are 'kWh/kW' and 'h'. A unit that's defined as '1 mg/kg' is a share of mass too.
- 'ppm' converts to '%' only if the table defines it as a bare number, such as '1e-6'.
- A dimension only makes a share if it cancels completely, and was positive. So 'L/km' converts to
  'm2', and if the watt is '1 J/s', 'kW/kW' converts to 'kWh/kWh'.
- A factor that holds a share, such as '3 g CH4/t CH4 per yr', only fits a quantity that has some of
  what it's a share of. It turns 't CH4 yr' into 't CH4', and not 't CO2 yr' into 't CO2'.
- A factor's amount may be a fraction if its unit is a rate, as in '44/12 t CO2/t C' or '2/100 per yr'.
  '2/100 yr' is refused, since it could be 0.02 yr or 2 per 100 yr. In a table's definition, such a
  slash is always a fraction.
- A factor of zero is refused, since there'd be no way back.
- A unit is just a number if all of its words are bare numbers, such as '%' or 'million', and it has
  no label. If the entry's unit as written, or the expected unit, is one, then `Read` and `Convert`
  answer as if there were no factors, though a badly written factor is still refused. A share of
  something, such as 'kWh/MWh', does take factors.
- A word whose definition leaves no dimension and no share, such as '0.01 %', is a bare number too.

**Chains**
- A word with a negative power is below the line. A word such as 'kW' is wholly on the side where it's
  written, whatever its definition.
- A factor that may be turned over can have unlabelled words too, as '3 g CH4/t CH4 per yr' does.
- '% CH4' isn't a bare number, so a factor with that on one side may be in a chain.
- A chain acts as one factor, with the last one's top over the first one's bottom, and every rule for a
  factor applies to it.
- If several chains tie, the message quotes two. A chain read from its other end is the same chain, but a
  factor that's listed twice makes two.
- A factor's step has the value so far in base units. The steps start from the end of the chain that the
  entry has, above or below its line.

**Text**
- A refusal for a different dimension or substance quotes both units as they were written, and says
  what each one measures.
- Precision follows the entry's last digit. That digit is converted too, and the text stops at the
  largest power of ten that's no larger. Every written digit counts, even the 0 of '340'.
- A half is rounded away from zero. The text has no exponent or separators, and ends with the
  expected unit as the office wrote it.
- A reading's original unit is written so that it reads back: 't·coal' if the table has 't coal' as a
  word of its own, 'tC' if 'C' alone is ambiguous, and 'L/(2) 100 km' if '100 km' is a word.
- An entry whose original unit the table can't spell is still read, as when 'C' was filled in and both
  'C' and 'tC' have other meanings. The way back is refused as ambiguous, and is never misread. If it's
  a count that can't be spelled, as when both '2)' and '100 km' are words, it's refused as a bad unit.
