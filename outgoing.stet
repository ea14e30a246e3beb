// Works out what becomes of each record of a split, and gathers those that go out.

part proofs/outgoing

import ./discrepancy { Owner }
import ./kind { Header, Kind }
import ./layout { Layout, Level }
import ./meaning { amount_sum, detail_count }
import ./sequence { Siblings }
import ./sorting { Span, Unit }
import ./tally { Tally, Totals }
import ./writer { without_trailers }

// A unit that goes out. Its records are those at start..end of the input. The two numbers are the
// same unless it was renumbered.
pub data Passed { start: Size, end: Size, key: Text, old_sequence: Int?, new_sequence: Int? }

pub spec fn is_listed_as(unit: Unit, passed: Passed) -> Bool {
  passed.start == unit.span.start and passed.end == unit.span.end and passed.key == unit.key
}

// Each case names the group by its place in the input.
pub type RenumberError =
  // It needs a number past the largest Int.
  | overflow(Owner)
  // The user's function made no header with this number.
  | refused(Owner, Int)
  // What that function made isn't the old header with this number.
  | misread(Owner, Int)

pub RenumberError is Shown {
  fn text(self) -> LogLine {
    match self {
      :overflow(group) => "{describe(group)} needs a new number, but that would overflow"
      :refused(group, number) => "{describe(group)} can't be given the number {number}"
      :misread(group, number) =>
        "{describe(group)} doesn't read back as its old header with the number {number}"
    }
  }
}

// This counts records from 1, as a Discrepancy's message does.
fn describe(group: Owner) -> LogLine { "the {group.level} from record {i128(group.start) + 1}" }

// A trailer that's made anew counts as left out.
pub type Fate = left_out | sent | renumbered(Int)

pub type Plan {
  // One for each record of the input.
  pub readonly fates: List<Fate>,
  pub readonly passed: List<Passed> = [],
  // At each depth down to the units', those that have gone out under the latest envelope.
  siblings: List<Siblings> = [],
}

// Takes the number of records in the input, and the units that pass, in order.
pub fn Plan.new(levels: [Level], size: Size, units: [Unit]) -> Plan fails RenumberError {
  claim if succeeds {
    result.passed.size == units.size
      and every index, unit in units { is_listed_as(unit, result.passed[index]) }
  }

  var plan = Plan { fates: List.filled(size, Fate.left_out) }
  for unit in units { plan.send(levels, unit) }
  plan
}

fn Plan.send(edit self, levels: [Level], unit: Unit) fails RenumberError {
  for depth, envelope in unit.envelopes {
    // Its header goes out with the first of its units that passes.
    if @fates[envelope.start] is :left_out { _ = @send_header(levels, depth, envelope) }
  }

  Span { start, end, sequence: old_sequence } = unit.span
  new_sequence = @send_header(levels, unit.envelopes.size, unit.span)
  keeps_trailer = new_sequence == old_sequence
  for at in start + 1..end - Int(not keeps_trailer) { @fates[at] = :sent }
  @passed.push(Passed { start, end, key: unit.key, old_sequence, new_sequence })
}

// Returns the number that the group goes out with.
fn Plan.send_header(edit self, levels: [Level], depth: Size, group: Span) -> Int?
    fails RenumberError {
  // The groups inside this one start afresh.
  @siblings.truncate(depth + 1)
  @siblings.grow_to(depth + 1, Siblings(levels[depth].numbering))

  @fates[group.start] = :sent
  received = try group.sequence
  number = @siblings[depth].add(received)
    else fail :overflow(Owner { level: levels[depth].name, start: group.start })
  if number != received { @fates[group.start] = :renumbered(number) }
  number
}

pub data Gathered<Record: Owned + Copy> {
  // The records that go out, apart from the trailers that have to be made.
  sent: List<Record>,
  passed: Totals,
  held: Totals,
}

pub fn gather<Record: Owned + Copy>(
  layout: Layout,
  records: [Record],
  fates: [Fate],
  classify: fn(Record) -> Kind,
  renumber: pure fn(Record, Int) -> Record?,
) -> Gathered<Record> fails RenumberError {
  claim if succeeds { result.passed.are_of(layout, result.sent.map(classify)) }
  claim if succeeds {
    result.passed.add_up_to(result.held, layout, records.map(classify))
  }

  var sent = List<Record>(), passed = Tally(layout), held = Tally(layout)
  for at, record in records {
    invariant passed.is_right(layout) and held.is_right(layout)
    invariant carry_the_same(layout, passed.added, sent.map(classify))
    invariant carry_the_same(layout, passed.added + held.added, records[..at].map(classify))

    edit tally = if fates[at] is :left_out { held } else { passed }
    tally.add(layout, classify(record))

    match fates[at] {
      :left_out => {}
      :sent => sent.push(record)
      :renumbered(number) => sent.push(renumbered(record, at, number, classify, renumber))
    }
  }

  Gathered { sent, passed: passed.totals(layout), held: held.totals(layout) }
}

// The writer would accept a header whose amounts had changed, so this reads it back itself.
fn renumbered<Record: Owned + Copy>(
  record: Record,
  position: Size,
  number: Int,
  classify: fn(Record) -> Kind,
  renumber: pure fn(Record, Int) -> Record?,
) -> Record fails RenumberError {
  :header(header) = classify(record) else panic("only a header is renumbered")
  group = Owner { level: header.level, start: position }
  made = renumber(record, number) else fail :refused(group, number)
  if classify(made) != :header(Header { ..header, sequence: number }) {
    fail :misread(group, number)
  }

  made
}
