// Works out what becomes of each record of a split, and gathers those that go out.

import ./sorting { Unit }

// A unit that goes out. Its records are those at start..end of the input.
pub data Passed { start: Size, end: Size, key: Text }

// A trailer that's made anew counts as left out.
pub type Fate = left_out | sent

pub type Plan {
  // One for each record of the input.
  pub readonly fates: List<Fate>,
  pub readonly passed: List<Passed> = [],
}

// Takes the number of records in the input, and the units that pass, in order.
pub fn Plan.new(size: Size, units: [Unit]) -> Plan {
  var plan = Plan { fates: List.filled(size, Fate.left_out) }
  for unit in units { plan.send(unit) }
  plan
}

fn Plan.send(edit self, unit: Unit) {
  for envelope in unit.envelopes { @fates[envelope.start] = :sent }
  for at in unit.span.start..unit.span.end { @fates[at] = :sent }
  @passed.push(Passed { start: unit.span.start, end: unit.span.end, key: unit.key })
}

// Returns the records that go out, apart from the trailers that have to be made.
pub fn gather<Record: Owned + Copy>(records: [Record], fates: [Fate]) -> List<Record> {
  var sent = List<Record>()
  for at, record in records {
    if fates[at] is :sent { sent.push(record) }
  }

  sent
}
