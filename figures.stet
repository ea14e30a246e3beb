// Compares what a trailer states with what its group's records add up to.

import ./discrepancy { Mismatch, Problem }
import ./kind { Figure }
import ./meaning { agree, states }

// A figure that's stated twice has to be right both times.
pub fn compare(declared: [Figure], totals: [Figure]) -> List<Problem> {
  claim result.is_empty() == agree(declared, totals)

  var problems = List<Problem>()
  for at, total in totals {
    invariant problems.is_empty()
      == every done in totals[..at] { states(declared, done.name, done.value.value()) }

    if not declared.any(figure => figure.name == total.name) {
      problems.push(:missing_figure(total.name))
    }

    spec was_clear = problems.is_empty()
    for index, figure in declared {
      invariant problems.is_empty()
        == (was_clear and every earlier in declared[..index] {
          if earlier.name == total.name { earlier.value.value() == total.value.value() }
        })

      proof figure.value.equals_by_value(total.value)
      if figure.name == total.name and figure.value != total.value {
        mismatch = Mismatch { name: total.name, declared: figure.value, found: total.value }
        problems.push(:mismatch(mismatch))
      }
    }
  }

  spec are_stated = problems.is_empty()
  for at, figure in declared {
    invariant problems.is_empty()
      == (are_stated and every earlier in declared[..at] {
        any total in totals { total.name == earlier.name }
      })

    if not totals.any(total => total.name == figure.name) {
      problems.push(:unknown_figure(figure.name))
    }
  }

  problems
}
