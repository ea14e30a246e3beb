// Decides which units of a checked stream pass, and why the others are held.

import ./checker { Report }
import ./discrepancy { Owner, Problem }
import ./kind { Kind }
import ./layout { Control, Layout }
import ./sequence { Run }
import ./tracker { Group, has_accepted }

pub type HoldReason =
  // The check rejects the unit.
  | rejected
  // A group around the unit has lost its header or trailer, or has a header that can't be trusted.
  | bad_envelope
  // The unit's number is at odds with its siblings', and its trailer doesn't confirm it.
  | doubtful_number
  // The unit has this key, which has already passed.
  | repeat(Text)
  // The record is outside every unit.
  | stray

// A unit or a stray that doesn't go out. Its records are those at start..end of the input.
pub data Held { start: Size, end: Size, reason: HoldReason }

// A unit or an envelope, as it was received.
pub data Span { start: Size, end: Size, sequence: Int? }

// A unit that passes. Its envelopes are listed from the outermost in.
pub data Unit { span: Span, envelopes: List<Span>, key: Text }

// Both lists are in the input's order.
pub data Sorted { passing: List<Unit>, held: List<Held> }

type Envelope {
  span: Span,
  is_bad: Bool,
  // The names of the amounts for which its own trailer misstates or omits a total.
  wrong_totals: List<Text>,
}

// Takes the report on these records, and the depth of the level whose groups are the units.
pub fn sort<Record: Owned + Copy>(
  layout: Layout,
  records: [Record],
  classify: fn(Record) -> Kind,
  report: Report,
  depth: Size,
  key_of: pure fn([Record]) -> Text,
  earlier_keys: Set<Text>,
) -> Sorted {
  require depth < layout.levels.size

  claim every unit in result.passing {
    has_accepted(report.groups, layout.levels[depth].name, unit.span.start, unit.span.end)
  }

  claim every index, unit in result.passing {
    not earlier_keys.has(unit.key)
      and every before in 0..index { result.passing[before].key != unit.key }
  }

  outer_levels = layout.levels[..depth].map(level => level.name)
  var by_level = List<List<Envelope>>()
  for level in layout.levels[..depth] {
    // Groups of one level close in the order that they open, so these are in the input's order.
    envelopes = report.groups.filter_map(group => {
      if group.level != level.name { return none }
      judge_envelope(layout, records, classify, group, outer: by_level)
    })

    by_level.push(envelopes)
  }

  doubtful = doubtful_units(layout, records, classify, report, depth)
  var passing = List<Unit>(), held = List<Held>(), keys = Set<Text>(), done = 0
  for index, group in report.groups {
    invariant every unit in passing { keys.has(unit.key) }

    if group.level != layout.levels[depth].name { continue }
    held.append(strays(records, classify, outer_levels, done, group.start))
    done = group.end

    // README.md's four reasons to hold a unit, in its order.
    around = by_level.map(envelopes => enclosing(envelopes, group.start))
    if not group.is_accepted() {
      held.push(held_for(group, :rejected))
    } else if around.any(envelope => envelope.is_bad) {
      held.push(held_for(group, :bad_envelope))
    } else if doubtful.has(index) {
      held.push(held_for(group, :doubtful_number))
    } else {
      // Only a unit that passes uses up its key.
      key = key_of(around.map(envelope => records[envelope.span.start]) + [records[group.start]])
      if earlier_keys.has(key) or not keys.add(key) {
        held.push(held_for(group, :repeat(key)))
      } else {
        passing.push(Unit { span: span_of(group), envelopes: around.map(it => it.span), key })
      }
    }
  }

  held.append(strays(records, classify, outer_levels, done, records.size))
  Sorted { passing, held }
}

fn held_for(unit: Group, take reason: HoldReason) -> Held {
  Held { start: unit.start, end: unit.end, reason }
}

fn span_of(group: Group) -> Span {
  Span { start: group.start, end: group.end, sequence: group.sequence }
}

// The rule for a bad envelope. Of an envelope's own records, only its header goes out, so it's bad
// just if that header can't be trusted. `outer` has the envelopes of each level further out.
fn judge_envelope<Record>(
  layout: Layout,
  records: [Record],
  classify: fn(Record) -> Kind,
  group: Group,
  outer: [List<Envelope>],
) -> Envelope {
  depth = outer.size
  owner = Owner { level: group.level, start: group.start }
  own = group.discrepancies.filter(found => found.owner == owner)
  wrong_totals = layout.levels[depth].controls.filter_map(control => {
    name = try amount_name(control)
    if own.any(found => is_wrong_total(found.problem, control)) { copy name } else { none }
  })

  is_damaged = own.any(found => match found.problem {
    // Without a trailer, nothing shows that the units came under this header, and not a lost one.
    :missing_header | :missing_trailer => true
    :missing_sequence | :sequence_mismatch(_) => true
    // At any later position, the amount is a stray's.
    :unknown_amount(_) => found.position == group.start
    // A wrong total only matters to an amount in a header, as below.
    :mismatch(_) | :missing_figure(_) => false
    :unknown_figure(_) | :out_of_sequence(_) | :unknown_level(_) | :unreadable(_) | :empty => false
  })

  // Each amount in the header is judged by the nearest trailer that has to total its name. So an
  // outer trailer's wrong total only counts if no nearer trailer has to total that name.
  is_bad = is_damaged or classify(records[group.start]).amounts().any(amount => {
    if wrong_totals.has(amount.name) { return true }
    wrong_depth = outer.find_last_where(envelopes => {
      enclosing(envelopes, group.start).wrong_totals.has(amount.name)
    }) else return false

    not layout.levels[wrong_depth + 1..=depth].any(level => {
      level.controls.any(control => amount_name(control) == amount.name)
    })
  })

  Envelope { span: span_of(group), is_bad, wrong_totals }
}

// Whether a problem is that a trailer misstates or omits this control.
fn is_wrong_total(problem: Problem, control: Control) -> Bool {
  (problem is :mismatch(it) and it.name == control.name)
    or (problem is :missing_figure(name) and name == control.name)
}

// Returns the name of the amount that a control adds up.
fn amount_name(control: Control) -> Str? {
  if control.measure is :sum(name) | :hash(name, _) { name } else { none }
}

// A check stands in for each lost header, so a group has an envelope at every outer level.
fn enclosing(envelopes: [Envelope], position: Size) -> read Envelope {
  envelopes[envelopes.partition_point(envelope => envelope.span.end <= position)]
}

// The rule for a doubtful number. Returns the indexes, among the report's groups, of the accepted
// units that are on either side of a break in their numbers, and whose trailers give no number.
// The input can't say which side is wrong, and a wrong number would make another unit's key.
fn doubtful_units<Record>(
  layout: Layout,
  records: [Record],
  classify: fn(Record) -> Kind,
  report: Report,
  depth: Size,
) -> Set<Size> {
  level = layout.levels[depth]
  var doubtful = Set<Size>(), siblings = Run()

  // The latest unit with each number. It's only asked for a number that a sibling has had, and that
  // sibling replaced any earlier envelope's entry, so it needn't be emptied along with `siblings`.
  var latest = Map<Int, Size>()
  for index, group in report.groups {
    // An envelope closes after its units, so those that follow aren't their siblings.
    if depth > 0 and group.level == layout.levels[depth - 1].name { siblings = Run() }
    if group.level != level.name { continue }

    number = group.sequence else continue
    rival = if level.numbering is :unique { number } else { siblings.previous }
    if not siblings.advance(level.numbering, number) {
      doubtful.add(index)
      if rival is some(other) { doubtful.add(latest[other]) }
    }

    latest[number] = index
  }

  // An accepted unit's trailer has no number but its header's, so any that it gives confirms that.
  doubtful.retain(index => {
    unit = report.groups[index]
    unit.is_accepted() and classify(records[unit.end - 1]) is :trailer(it) and it.sequence is none
  })

  doubtful
}

// Lists the strays among the records start..end, which are outside every unit.
fn strays<Record>(
  records: [Record],
  classify: fn(Record) -> Kind,
  outer_levels: [Text],
  start: Size,
  end: Size,
) -> List<Held> {
  var found = List<Held>()
  for at in start..end {
    is_stray = match classify(records[at]) {
      :header(header) => not outer_levels.has(header.level)
      :trailer(trailer) => not outer_levels.has(trailer.level)
      :detail(_) | :unreadable(_) => true
      :filler => false
    }

    if is_stray { found.push(Held { start: at, end: at + 1, reason: :stray }) }
  }

  found
}
