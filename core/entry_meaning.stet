// What a reading has to say of a label that was filled in.

part of entry

// Whether the reading shows the unit that it took the entry to have, and has a step that says so
// just when that isn't what was written.
pub spec fn Reading.owns_up_to(self, written: Unit, source: Unit, units: UnitTable) -> Bool {
  @original_unit == source.text_for(units.words) and @steps.size > 0 and every at, step in @steps {
    is_assumption = at == 0 and source != written
    (step.kind is :assume_substance) == is_assumption
      and (not is_assumption or step.unit == @original_unit)
  }
}
