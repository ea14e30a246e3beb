// Checks a file in which 200,000 unique batches all come twice, so each repeat is a discrepancy.

import envelopes
import ./large_files { batches, check_time, classify, file_of_repeats, layout_of }

pub fn time_check() {
  lines = file_of_repeats()
  began = Clock.monotonic()
  report = envelopes.check(layout_of(:unique), lines, classify)
  check_time("check", began)
  if report.discrepancies.size != batches { panic("the wrong discrepancies are found") }
}
