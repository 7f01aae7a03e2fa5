// Adds up the answers for a sum's alternatives, when a question is about one number of positions.
//
// Each alternative is asked separately. So those of other sizes cost nothing, and each of the rest
// can be counted in the way that suits it.

import ../specs/tree { Tree }
import ./structure { Structure, Visit }

// A question whose answer for a sum is that for one side plus that for the other.
pub trait Additive {
  type Answer: Owned + Copy

  // Says what a right answer is, for claims.
  spec is_answer(self, answer: Self.Answer, tree: Tree) -> Bool

  positions(self) -> Size

  // The answer for a part that can't have that many positions.
  zero(self) -> Self.Answer

  plus(self, left: Self.Answer, right: Self.Answer) -> Self.Answer

  // The part is one alternative, or else a sum of some that can all have that many positions.
  answer_for(self, structure: Structure, part: Size) -> Self.Answer
}

pub fn add_up<Question: Additive>(structure: Structure, question: Question) -> Question.Answer {
  claim question.is_answer(result, structure.tree())

  positions = question.positions()
  kept_whole = sums_to_keep_whole(structure, positions)
  var answers = Map<Size, Question.Answer>()
  for visit in visits_to_alternatives(structure, kept_whole) {
    invariant every at, answer in answers { question.is_answer(answer, structure.tree_at(at)) }

    part = structure.part(visit.at)
    answer = if not part.can_fill(positions) {
      question.zero()
    } else if part.step is :sum(left, right) and not kept_whole.has(visit.at) {
      question.plus(answers[left], answers[right])
    } else {
      question.answer_for(structure, visit.at)
    }

    prove question.is_answer(answer, structure.tree_at(visit.at))
    answers[visit.at] = answer
    for at in visit.finished { answers.swap_remove(at) }
  }

  answers[structure.root]
}

// It only looks inside sums, and not those that are `kept_whole`.
fn visits_to_alternatives(structure: Structure, kept_whole: Set<Size>) -> List<Visit> {
  structure.visits_from(
    structure.root,
    at => structure.part(at).step is :sum(_, _) and not kept_whole.has(at),
  )
}

// Asking separately goes through a part once for each alternative that shares it. It's still the
// safer way, so it's allowed this many visits, which take a fraction of a second.
const visits_allowed = 50_000

// A large sum is allowed more, so that a few shapes that are in every alternative don't tip it
// over.
const visits_allowed_per_part = 8

// If asking separately would take more visits than are allowed, this returns the sums whose
// alternatives can all have this many positions. For the binary trees with 250 leaves, keeping
// those whole takes 0.2 s in place of 18.
fn sums_to_keep_whole(structure: Structure, positions: Size) -> Set<Size> {
  claim every at in result { structure.tree_at(at).can_all_fill(positions) }

  var filling = Set<Size>(), separate_visits = 0
  if structure.part(structure.root).step is not :sum(_, _) { return filling }

  too_many = visits_allowed + visits_allowed_per_part * structure.part_count()
  for visit in visits_to_alternatives(structure, Set()) {
    part = structure.part(visit.at)
    if part.step is :sum(left, right) {
      if filling.has(left) and filling.has(right) { filling.add(visit.at) }
    } else if part.can_fill(positions) {
      filling.add(visit.at)
      if separate_visits <= too_many { separate_visits += structure.visits(visit.at).size }
    }
  }

  if separate_visits > too_many { filling } else { Set() }
}
