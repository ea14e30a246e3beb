// Compares what a trailer states with what its group's records add up to.

import ./discrepancy { Mismatch, Problem }
import ./kind { Figure }
import ./meaning { states }

// A figure that's stated twice has to be right both times.
pub fn compare(declared: [Figure], totals: [Figure]) -> List<Problem> {
  claim if result.is_empty() {
    every total in totals { states(declared, total.name, total.value.value()) }
  }

  var problems = List<Problem>()
  for at, total in totals {
    invariant if problems.is_empty() {
      every done in totals[..at] { states(declared, done.name, done.value.value()) }
    }

    if not declared.any(figure => figure.name == total.name) {
      problems.push(:missing_figure(total.name))
    }

    for figure in declared {
      if figure.name == total.name and figure.value != total.value {
        mismatch = Mismatch { name: total.name, declared: figure.value, found: total.value }
        problems.push(:mismatch(mismatch))
      }
    }
  }

  for figure in declared {
    if not totals.any(total => total.name == figure.name) {
      problems.push(:unknown_figure(figure.name))
    }
  }

  problems
}
