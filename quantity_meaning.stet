// What a refusal has to keep of the problem that caused it.

part of quantity

// An ambiguous word ends the whole call, wherever it's met, and the caller gets all of its
// meanings.
pub spec fn Refusal.passes_on(self, problem: Problem) -> Bool {
  @problem.reason == problem.reason
    and @problem.word == problem.word
    and @problem.meanings == problem.meanings
}
