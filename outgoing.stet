// Works out what becomes of each record of a split, and gathers those that go out.

part proofs/outgoing

import ./discrepancy { Owner }
import ./kind { Header, Kind }
import ./layout { Layout, Level }
import ./limits { LimitError }
import ./meaning { amount_sum, detail_count }
import ./sequence { Siblings }
import ./sorting { Span, Unit }
import ./tally { Tally, Totals }
import ./writer { without_trailers }

// A unit that goes out. Its records are those at start..end of the input. The two numbers are the
// same unless it was renumbered.
pub data Passed { start: Size, end: Size, key: Text, old_sequence: Int?, new_sequence: Int? }

pub spec fn is_listed_as(unit: Unit, passed: Passed) -> Bool {
  passed.start == unit.span.start and passed.end == unit.span.end and passed.key == unit.key
}

// Each case names the group by its place in the input.
pub type RenumberError =
  // It needs a number past the largest Int.
  | overflow(Owner)
  // The user's function made no header with this number.
  | refused(Owner, Int)
  // What that function made isn't the old header with this number.
  | misread(Owner, Int)

pub RenumberError is Shown {
  fn text(self) -> LogLine {
    match self {
      :overflow(group) => "{group.describe()} needs a new number, but that would overflow"
      :refused(group, number) => "{group.describe()} can't be given the number {number}"
      :misread(group, number) =>
        "{group.describe()} doesn't read back as its old header with the number {number}"
    }
  }
}

// What becomes of a record. A trailer that's made anew counts as left out.
pub type Fate = left_out | sent | renumbered(Int)

// A part of an envelope, other than its first. It begins with another copy of the envelope's
// header, which is at this position of the input. That copy has a fate of its own.
data Part { header: Size, fate: Fate }

pub type Plan {
  // One for each record of the input.
  fates: List<Fate>,
  // Each is under the position of its first unit.
  later_parts: Map<Size, Part> = Map(),
  pub readonly passed: List<Passed> = [],
  // At each depth down to the units', those that have gone out under the latest envelope.
  siblings: List<Siblings> = [],
  // The number of units in the latest part. An envelope that isn't cut is one part.
  units_in_part: Int = 0,
}

// Takes the number of records in the input, and the units that pass, in order.
pub fn Plan.new(levels: [Level], size: Size, units: [Unit], limit: Int?) -> Plan
    fails RenumberError {
  claim if succeeds {
    result.passed.size == units.size
      and every index, unit in units { is_listed_as(unit, result.passed[index]) }
  }

  var plan = Plan { fates: List.filled(size, Fate.left_out) }
  for unit in units { plan.send(levels, unit, limit) }
  plan
}

fn Plan.send(edit self, levels: [Level], unit: Unit, limit: Int?) fails RenumberError {
  for depth, envelope in unit.envelopes {
    // Its header goes out with the first of its units that passes.
    if @fates[envelope.start] is :left_out {
      @fates[envelope.start] = @number_header(levels, depth, envelope)
      @units_in_part = 0
    }
  }

  if @units_in_part == limit { @start_part(levels, unit) }
  @units_in_part += 1

  Span { start, end, sequence: old_sequence } = unit.span
  @fates[start] = @number_header(levels, unit.envelopes.size, unit.span)
  for at in start + 1..end { @fates[at] = :sent }

  var new_sequence = old_sequence
  if @fates[start] is :renumbered(number) {
    new_sequence = number

    // The unit's trailer may have the old number, so it's dropped, and the writer makes another.
    @fates[end - 1] = :left_out
  }

  @passed.push(Passed { start, end, key: unit.key, old_sequence, new_sequence })
}

fn Plan.start_part(edit self, levels: [Level], first: Unit) fails RenumberError {
  envelope = first.envelopes.last() else panic("a limit is refused for the outermost level")
  fate = @number_header(levels, first.envelopes.size - 1, envelope)
  @later_parts[first.span.start] = Part { header: envelope.start, fate }
  @units_in_part = 0
}

// Adds a group to the siblings that have gone out, and returns whether its header goes out as it
// was received or with a new number.
fn Plan.number_header(edit self, levels: [Level], depth: Size, group: Span) -> Fate
    fails RenumberError {
  // The groups inside this one start afresh.
  @siblings.truncate(depth + 1)
  @siblings.grow_to(depth + 1, Siblings(levels[depth].numbering))

  received = group.sequence else return :sent
  number = @siblings[depth].add(received)
    else fail :overflow(Owner { level: levels[depth].name, start: group.start })
  if number == received { :sent } else { :renumbered(number) }
}

pub data Gathered<Record: Owned + Copy> {
  // The records that go out, apart from the trailers that have to be made.
  sent: List<Record>,
  passed: Totals,
  held: Totals,
}

pub fn gather<Record: Owned + Copy>(
  layout: Layout,
  records: [Record],
  plan: Plan,
  classify: fn(Record) -> Kind,
  renumber: pure fn(Record, Int) -> Record?,
) -> Gathered<Record> fails LimitError | RenumberError {
  claim if succeeds { result.passed.are_of(layout, result.sent.map(classify)) }
  claim if succeeds {
    result.passed.add_up_to(result.held, layout, records.map(classify))
  }

  var sent = List<Record>(), passed = Tally(layout), held = Tally(layout)
  for at, record in records {
    invariant passed.is_right(layout) and held.is_right(layout)
    invariant carry_the_same(layout, passed.added, sent.map(classify))
    invariant carry_the_same(layout, passed.added + held.added, records[..at].map(classify))

    if plan.later_parts.get(at) is some(part) {
      header = records[part.header]
      limits.refuse_repeated_amount(layout, classify(header), part.header)
      sent.push(
        if part.fate is :renumbered(number) {
          renumbered(header, part.header, number, classify, renumber)
        } else {
          header
        }
      )
    }

    edit tally = if plan.fates[at] is :left_out { held } else { passed }
    tally.add(layout, classify(record))

    match plan.fates[at] {
      :left_out => {}
      :sent => sent.push(record)
      :renumbered(number) => sent.push(renumbered(record, at, number, classify, renumber))
    }
  }

  Gathered { sent, passed: passed.totals(layout), held: held.totals(layout) }
}

// The writer would accept a header whose amounts had changed, so this reads it back itself.
fn renumbered<Record: Owned + Copy>(
  record: Record,
  position: Size,
  number: Int,
  classify: fn(Record) -> Kind,
  renumber: pure fn(Record, Int) -> Record?,
) -> Record fails RenumberError {
  :header(header) = classify(record) else panic("only a header is renumbered")
  group = Owner { level: header.level, start: position }
  made = renumber(record, number) else fail :refused(group, number)
  if classify(made) != :header(Header { ..header, sequence: number }) {
    fail :misread(group, number)
  }

  made
}
