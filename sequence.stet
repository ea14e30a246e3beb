// The rules for the sequence numbers of sibling groups.

import ./meaning { is_in_sequence }

// Siblings are only compared with each other, so each enclosing group starts afresh.
pub type Numbering =
  // Headers may have any number, or none.
  | unchecked
  // No number is used twice.
  | unique
  // Each number is greater than the one before.
  | ascending
  // Each number is one more than the one before, and the first may be anything.
  | consecutive
  // The same, but the first has to be this one.
  | consecutive_from(Int)

// The numbers that one group's children have had so far.
pub type Run {
  pub readonly previous: Int? = none,
  // Only :unique needs this, so it's empty under the other rules.
  seen: Set<Int> = Set(),
  pub readonly numbers: ProofOnly<List<Int>> = proof_only([]),
}
  claim @previous == @numbers.last()

// For claims: whether the run has kept all that this rule needs of its numbers.
pub spec fn Run.remembers(self, numbering: Numbering) -> Bool {
  if numbering is :unique {
    every number: Int { @seen.has(number) == @numbers.has(number) }
  }
}

pub fn Run.new() -> Run { Run {} }

// Takes the next number, and returns whether it's in sequence. The run goes on from it either way,
// so that one gap isn't reported again for every later group.
pub fn Run.advance(edit self, numbering: Numbering, number: Int) -> Bool {
  claim @numbers == old @numbers + [number]
  claim if (old self).remembers(numbering) {
    @remembers(numbering) and result == is_in_sequence(numbering, old @numbers, number)
  }

  @numbers = proof_only(@numbers + [number])
  previous = replace(edit @previous, number)
  match numbering {
    :unchecked => true
    :unique => @seen.add(number)
    :ascending => number > (previous else return true)
    :consecutive => follows(number, previous else return true)
    :consecutive_from(first) => follows(number, previous else return number == first)
  }
}

fn follows(number: Int, previous: Int) -> Bool { previous.checked_add(1) == number }
