# Notes

## Open questions
- **What is an entry with no substance label?** SPEC.md says that '340 g per kWh' means emissions, so
  an unlabelled unit takes the label that the expected unit has in the same place, and a step says so.
  A supplier who meant methane and didn't say so is read as having answered the question that was asked.
- **Is '1,200' twelve hundred?** It's read so, and the point is the only decimal mark. '1,2' and
  '0,200' are refused. Forms from countries that write a decimal comma would need a setting.
- **What is a matching precision?** The entry's last digit is converted too, and the text stops at the
  largest power of ten that's no larger than that. Every written digit counts, even the 0 of '340'.

## Rules that must always hold
1. A quantity never becomes one of another dimension or substance, unless I supplied a factor for that.
2. A word with several meanings in my table comes back as ambiguous. None is picked for me.
3. Converting there and back gives exactly the fraction that I started with.
4. The value is exactly what the entry and my table say, and the steps multiply out to it.
5. The text is never off by more than half of the entry's last digit.
6. No part of an entry is ignored. What can't be read is refused, with the reason.
