// Runs each test that goes by the clock, in an optimized build.
//
// They're modules of one program, and not programs of their own, because `stet prove` fails on a
// program in this package that never calls `split`. There it tries the generic claims with an
// unknown classifier, and their proofs need a known one.

import ./timings/growth
import ./timings/large_check
import ./timings/large_splits

fn main() {
  growth.compare_times()
  large_check.time_check()
  large_splits.time_splits()
}
