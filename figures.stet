// Compares what a trailer states with what its group's records add up to.

import ./discrepancy { Mismatch, Problem }
import ./kind { Figure }

// A figure that's stated twice has to be right both times.
pub fn compare(declared: [Figure], totals: [Figure]) -> List<Problem> {
  var problems = List<Problem>()
  for total in totals {
    if not declared.any(figure => figure.name == total.name) {
      problems.push(:missing_figure(total.name))
    }

    for figure in declared {
      if figure.name == total.name and figure.value != total.value {
        mismatch = Mismatch { name: total.name, declared: figure.value, found: total.value }
        problems.push(:mismatch(mismatch))
      }
    }
  }

  for figure in declared {
    if not totals.any(total => total.name == figure.name) {
      problems.push(:unknown_figure(figure.name))
    }
  }

  problems
}
