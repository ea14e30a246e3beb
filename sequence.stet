// The rules for the sequence numbers of sibling groups.

import ./meaning { is_in_sequence }

// Siblings are only compared with each other, so each enclosing group starts afresh.
pub type Numbering =
  // Headers may have any number, or none.
  | unchecked
  // No number is used twice.
  | unique
  // Each number is greater than the one before.
  | ascending
  // Each number is one more than the one before, and the first may be anything.
  | consecutive
  // The same, but the first has to be this one.
  | consecutive_from(Int)

// The numbers that one group's children have had so far.
pub type Run {
  pub readonly previous: Int? = none,
  // Only :unique needs this, so it's empty under the other rules.
  seen: Set<Int> = Set(),
  pub readonly numbers: ProofOnly<List<Int>> = proof_only([]),
}
  claim @previous == @numbers.last()

// For claims: whether the run has kept all that this rule needs of its numbers.
pub spec fn Run.remembers(self, numbering: Numbering) -> Bool {
  if numbering is :unique {
    every number: Int { @seen.has(number) == @numbers.has(number) }
  }
}

pub fn Run.new() -> Run { Run {} }

// Takes the next number, and returns whether it's in sequence. The run goes on from it either way,
// so that one gap isn't reported again for every later group.
pub fn Run.advance(edit self, numbering: Numbering, number: Int) -> Bool {
  claim @numbers == old @numbers + [number]
  claim if (old self).remembers(numbering) {
    @remembers(numbering) and result == is_in_sequence(numbering, old @numbers, number)
  }

  // Adding a number also says whether it's new, which saves a second lookup.
  fits = if numbering is :unique { @seen.add(number) } else { @admits(numbering, number) }
  @numbers = proof_only(@numbers + [number])
  @previous = number
  fits
}

fn Run.admits(self, numbering: Numbering, number: Int) -> Bool {
  match numbering {
    :unchecked => true
    :unique => not @seen.has(number)
    :ascending => number > (@previous else return true)
    :consecutive => follows(number, @previous else return true)
    :consecutive_from(first) => follows(number, @previous else return number == first)
  }
}

fn follows(number: Int, previous: Int) -> Bool { previous.checked_add(1) == number }

// Gives outgoing siblings numbers that keep to their level's rule.
pub type Siblings { numbering: Numbering, run: Run = Run(), greatest: Int? = none }

pub fn Siblings.new(numbering: Numbering) -> Siblings { Siblings { numbering } }

// Takes the number that the next sibling came with, and returns the one that it goes out with, or
// none if that would overflow.
pub fn Siblings.add(edit self, received: Int) -> Int? {
  number = if @run.admits(@numbering, received) { received } else { try @replacement() }
  _ = @run.advance(@numbering, number)
  @greatest = max(number, @greatest else number)
  number
}

fn Siblings.replacement(self) -> Int? {
  if @greatest is some(greatest) { return greatest.checked_add(1) }
  :consecutive_from(first) = @numbering else panic("no other rule refuses a first number")
  first
}
