// A slow, plain version of `split`, written from README.md and NOTES.md.
//
// It gets its groups from the reference reader. Where the package goes by an envelope's
// discrepancies, this looks at its records, and it builds the output by recursion, with no Writer.

import envelopes { Held, HoldReason, Kind, Level, Numbering, Owner, Passed, Trailer }
import ./noted_lines { Line, classify, key_of, make_trailer, renumber }
import ./reference { Verdict, expected_report, is_in_sequence, sum_of, summed_names, totals_of }

pub data ExpectedSplit {
  levels: List<Level>,
  lines: List<Line>,
  unit_depth: Int,
  limit: Int?,
  groups: List<Verdict>,
  records: List<Line> = [],
  passed: List<Passed> = [],
  held: List<Held> = [],
  // The positions in the input of the records that went out, renumbered or not.
  sent: Set<Int> = Set(),
  // The envelopes that went out in more than one part.
  cut: List<Owner> = [],
}

// Returns none if a new number would overflow.
pub fn expected_split(
  levels: List<Level>,
  lines: List<Line>,
  unit_depth: Int,
  keys: Set<Text>,
  limit: Int? = none,
) -> ExpectedSplit? {
  groups = expected_report(levels, lines.map(classify)).groups
  var expected = ExpectedSplit { levels, lines, unit_depth, limit, groups }
  for at in 0..lines.size { expected.sort(at, keys) }
  expected.records = try expected.send(0, 0, lines.size)
  expected
}

fn ExpectedSplit.group_at(self, depth: Int, at: Int) -> Verdict? {
  @groups.first_where(group => group.level == @levels[depth].name and group.start <= at < group.end)
}

fn ExpectedSplit.sort(edit self, at: Size, keys: Set<Text>) {
  unit = @group_at(@unit_depth, at) else {
    if @is_stray(@lines[at].kind) { @held.push(Held { start: at, end: at + 1, reason: :stray }) }
    return
  }

  if unit.start != at { return }
  if @reason_to_hold(unit, keys) is some(reason) {
    return @held.push(Held { start: at, end: unit.end, reason })
  }

  number = unit.sequence
  @passed.push(Passed {
    start: at,
    end: unit.end,
    key: @key(unit),
    old_sequence: number,
    new_sequence: number,
  })
}

fn ExpectedSplit.is_stray(self, kind: Kind) -> Bool {
  kind is not :filler and not @levels[..@unit_depth].any(level => {
    (kind is :header(header) and header.level == level.name)
      or (kind is :trailer(trailer) and trailer.level == level.name)
  })
}

fn ExpectedSplit.around(self, unit: Verdict, depth: Int) -> Verdict {
  @group_at(depth, unit.start) else panic("a unit is in a group of each outer level")
}

fn ExpectedSplit.key(self, unit: Verdict) -> Text {
  key_of(List.filled_by(@unit_depth + 1, depth => @lines[@around(unit, depth).start]))
}

fn ExpectedSplit.reason_to_hold(self, unit: Verdict, keys: Set<Text>) -> HoldReason? {
  if not unit.discrepancies.is_empty() { return :rejected }
  for depth in 0..@unit_depth {
    if @is_bad(@levels[depth], @around(unit, depth)) or @has_misstated_amount(unit, depth) {
      return :bad_envelope
    }
  }

  if @has_doubtful_number(unit) { return :doubtful_number }

  key = @key(unit)
  if keys.has(key) or @passed.any(earlier => earlier.key == key) { :repeat(key) } else { none }
}

fn ExpectedSplit.is_bad(self, level: Level, envelope: Verdict) -> Bool {
  :header(header) = @lines[envelope.start].kind else return true
  :trailer(trailer) = @lines[envelope.end - 1].kind else return true
  header.level != level.name
    or trailer.level != level.name
    or (header.sequence is none and level.numbering is not :unchecked)
    or header.amounts.any(amount => not summed_names(@levels).has(amount.name))
    or (trailer.sequence != header.sequence
      and (trailer.sequence is not none or level.repeats_sequence))
}

// Takes the depth of one of the unit's envelopes. It and those around it have both their ends.
fn ExpectedSplit.has_misstated_amount(self, unit: Verdict, depth: Int) -> Bool {
  :header(header) = @lines[@around(unit, depth).start].kind else panic("it has its header")
  header.amounts.any(amount => {
    nearest =
      @levels[..=depth].find_last_where(it => summed_names([it]).has(amount.name)) else return false
    level = @levels[nearest]
    group = @around(unit, nearest)
    :trailer(trailer) = @lines[group.end - 1].kind else panic("it has its trailer")
    totals = totals_of(level, @lines[group.start..group.end - 1].map(classify))
    for index, control in level.controls {
      if control.measure is :sum(name) | :hash(name, _) and name == amount.name {
        stated = trailer.figures.filter(figure => figure.name == control.name)
        if stated.is_empty() or stated.any(figure => figure != totals[index]) { return true }
      }
    }

    false
  })
}

fn ExpectedSplit.has_doubtful_number(self, unit: Verdict) -> Bool {
  :trailer(trailer) = @lines[unit.end - 1].kind else panic("an accepted unit has its trailer")
  if trailer.sequence is not none or unit.sequence is none { return false }

  siblings = @groups.filter(it => {
    it.level == unit.level
      and it.sequence is not none
      and (@unit_depth == 0 or @around(it, @unit_depth - 1) == @around(unit, @unit_depth - 1))
  })

  numbering = @levels[@unit_depth].numbering
  if numbering is :unique {
    return siblings.any(it => it != unit and it.sequence == unit.sequence)
  }

  numbers = siblings.filter_map(it => it.sequence)
  own = siblings.find(unit) else panic("a unit is among its envelope's groups")
  [own, own + 1].any(
    at => at < numbers.size and not is_in_sequence(numbering, numbers[..at], numbers[at])
  )
}

// Returns what goes out for the groups at this depth among the records start..end.
fn ExpectedSplit.send(edit self, depth: Int, start: Int, end: Int) -> List<Line>? {
  level = @levels[depth]
  var output = List<Line>(), numbers = List<Int>()
  for group in @groups.filter(it => it.level == level.name and it.start < end and start < it.end) {
    var units = @passed.filter(unit => max(start, group.start) <= unit.start < min(end, group.end))
    if units.is_empty() { continue }

    room = if depth == @unit_depth - 1 and @limit is some(most) { most } else { units.size }
    if units.size > room { @cut.push(Owner { level: level.name, start: group.start }) }
    while not units.is_empty() {
      rest = units.split_off(min(room, units.size))
      output.append(try @send_part(depth, group, units, edit numbers))
      units = rest
    }
  }

  output
}

// Returns a group with just these of its units, after siblings that went out with these numbers.
fn ExpectedSplit.send_part(
  edit self,
  depth: Int,
  group: Verdict,
  units: [Passed],
  edit numbers: List<Int>,
) -> List<Line>? {
  level = @levels[depth]
  var own: List<Line> = [@lines[group.start]], sequence = group.sequence
  if group.sequence is some(received) {
    number = try outgoing_number(level.numbering, numbers, received)
    numbers.push(number)
    sequence = number
    if number != received { own[0] = try renumber(own[0], number) }
  }

  @sent.add(group.start)
  if depth < @unit_depth {
    own.append(try @send(depth + 1, units[0].start, units[units.size - 1].end))
  } else {
    own.extend(@lines[group.start + 1..group.end - 1])
    for at in group.start..group.end { @sent.add(at) }
    for edit unit in @passed {
      if unit.start == group.start { unit.new_sequence = sequence }
    }
  }

  keeps_trailer = depth == @unit_depth and sequence == group.sequence
  own.push(
    if keeps_trailer { @lines[group.end - 1] } else { try new_trailer(level, own, sequence) }
  )
  own
}

// Returns the first envelope that would send an amount more than once, and that amount's name.
pub fn ExpectedSplit.repeated_amount(self) -> (Owner, Text)? {
  for envelope in @cut {
    for name in summed_names(@levels) {
      if sum_of([@lines[envelope.start].kind], name) != 0 { return (envelope, name) }
    }
  }

  none
}

fn outgoing_number(numbering: Numbering, earlier: [Int], received: Int) -> Int? {
  if is_in_sequence(numbering, earlier, received) { return received }
  if earlier.is_empty() and numbering is :consecutive_from(first) { return first }
  Int.of(i128(earlier.max() else panic("any first number fits")) + 1)
}

fn new_trailer(level: Level, lines: [Line], sequence: Int?) -> Line? {
  make_trailer(lines[0], Trailer {
    level: level.name,
    sequence: if level.repeats_sequence { sequence } else { none },
    figures: totals_of(level, lines.map(classify)),
  })
}
