// A limit on the units that go out in one envelope, and why a split may refuse it.

import ./discrepancy { Owner }

pub type LimitError =
  // No unit would fit.
  | below_one(Int)
  // The units are of this level, which has no envelopes around it.
  | outermost(Text)
  // This envelope needs several parts, and each would send its header's amount of this name.
  | repeated_amount(Owner, Text)

pub LimitError is Shown {
  fn text(self) -> LogLine {
    match self {
      :below_one(limit) => "a limit has to be at least 1, but it's {limit}"
      :outermost(level) => "a limit needs an envelope, but nothing stands around a {level}"
      :repeated_amount(envelope, name) =>
        "{envelope.describe()} can't go out in parts, since each would repeat its header's {name}"
    }
  }
}
