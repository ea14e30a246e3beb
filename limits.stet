// A limit on the units that go out in one envelope, and why a split may refuse it.

import ./amount { Amount }
import ./discrepancy { Owner }
import ./kind { Kind }
import ./layout { Layout }
import ./meaning { carried, header_count }
import ./tally { Tally }

pub type LimitError =
  // No unit would fit.
  | below_one(Int)
  // The units are of this level, which has no envelopes around it.
  | outermost(Text)
  // This envelope needs several parts, and each would send its header's amount of this name.
  | repeated_amount(Owner, Text)

pub LimitError is Shown {
  fn text(self) -> LogLine {
    match self {
      :below_one(limit) => "a limit has to be at least 1, but it's {limit}"
      :outermost(level) => "a limit needs an envelope, but nothing stands around a {level}"
      :repeated_amount(envelope, name) =>
        "{envelope.describe()} can't go out in parts, since each would repeat its header's {name}"
    }
  }
}

// Takes the units' level and its depth. These two refusals don't depend on the records.
pub fn refuse_bad_limit(limit: Int, level: Str, depth: Size) fails LimitError {
  if limit < 1 { fail :below_one(limit) }
  if depth == 0 { fail :outermost(level) }
}

// Takes the header of an envelope that needs another part, and its position. Each copy of a header
// counts toward the sums. So if it has an amount, another would send out more than was received.
pub fn refuse_repeated_amount(layout: Layout, kind: Kind, position: Size) fails LimitError {
  claim if succeeds {
    kind is :header(_) and every name in layout.amount_names { carried(kind, name) == 0 }
  }

  :header(header) = kind else panic("a unit only passes if its envelopes have headers")

  var tally = Tally(layout)
  tally.add(layout, kind)
  if tally.totals(layout).sums.first_where(sum => sum.value != Amount.zero()) is some(sum) {
    fail :repeated_amount(Owner { level: header.level, start: position }, sum.name)
  }
}

// For claims: whether no stretch of these records has more units than the limit, unless an envelope
// opens within it. The inside of an envelope is such a stretch.
pub spec fn keeps_to(limit: Int, kinds: [Kind], envelope_level: Text, unit_level: Text) -> Bool {
  every end in 0..=kinds.size {
    every start in 0..=end {
      header_count(kinds[start..end], envelope_level) > 0
        or header_count(kinds[start..end], unit_level) <= limit
    }
  }
}

// Counts the units in each outgoing envelope as a receiver would, without regard to the plan.
pub fn is_kept<Record>(
  limit: Int,
  records: [Record],
  classify: fn(Record) -> Kind,
  envelope_level: Text,
  unit_level: Text,
) -> Bool {
  require limit >= 1

  spec kinds = records.map(classify)
  claim if result { keeps_to(limit, kinds, envelope_level, unit_level) }

  var units = 0
  for at, record in records {
    invariant 0 <= units <= limit
    invariant every start in 0..=at {
      header_count(kinds[start..at], envelope_level) > 0
        or header_count(kinds[start..at], unit_level) <= units
    }

    :header(header) = classify(record) else continue
    if header.level == envelope_level {
      units = 0
    } else if header.level == unit_level {
      if units == limit { return false }
      units += 1
    }
  }

  true
}
