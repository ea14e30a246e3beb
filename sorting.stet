// Decides which units of a checked stream pass, and why the others are held.

import ./checker { Report }
import ./discrepancy { Discrepancy, Owner }
import ./kind { Kind }
import ./layout { Layout }
import ./tracker { Group, has_accepted }

pub type HoldReason =
  // The check rejects the unit.
  | rejected
  // The header of a group around the unit is lost, or can't be trusted.
  | bad_envelope
  // The unit has this key, which has already passed.
  | repeat(Text)
  // The record is outside every unit.
  | stray

// A unit or a stray that doesn't go out. Its records are those at start..end of the input.
pub data Held { start: Size, end: Size, reason: HoldReason }

// A unit or an envelope, as it was received.
pub data Span { start: Size, end: Size, sequence: Int? }

// A unit that passes. Its envelopes are listed from the outermost in.
pub data Unit { span: Span, envelopes: List<Span>, key: Text }

// Both lists are in the input's order.
pub data Sorted { passing: List<Unit>, held: List<Held> }

type Envelope { span: Span, is_bad: Bool }

// Takes the report on these records, and the depth of the level whose groups are the units.
pub fn sort<Record: Owned + Copy>(
  layout: Layout,
  records: [Record],
  classify: fn(Record) -> Kind,
  report: Report,
  depth: Size,
  key_of: pure fn([Record]) -> Text,
  earlier_keys: Set<Text>,
) -> Sorted {
  require depth < layout.levels.size

  claim every unit in result.passing {
    has_accepted(report.groups, layout.levels[depth].name, unit.span.start, unit.span.end)
  }

  claim every index, unit in result.passing {
    not earlier_keys.has(unit.key)
      and every before in 0..index { result.passing[before].key != unit.key }
  }

  outer_levels = layout.levels[..depth].map(level => level.name)
  by_level = outer_levels.map(level => envelopes_of(report, level))
  var passing = List<Unit>(), held = List<Held>(), keys = Set<Text>(), done = 0
  for group in report.groups {
    invariant every unit in passing { keys.has(unit.key) }

    if group.level != layout.levels[depth].name { continue }
    held.append(strays(records, classify, outer_levels, done, group.start))
    done = group.end

    around = by_level.map(envelopes => enclosing(envelopes, group.start))
    reason: HoldReason = if not group.is_accepted() {
      :rejected
    } else if around.any(envelope => envelope.is_bad) {
      :bad_envelope
    } else {
      key = key_of(around.map(envelope => records[envelope.span.start]) + [records[group.start]])
      if not earlier_keys.has(key) and keys.add(key) {
        passing.push(Unit { span: span_of(group), envelopes: around.map(it => it.span), key })
        continue
      }

      :repeat(key)
    }

    held.push(Held { start: group.start, end: group.end, reason })
  }

  held.append(strays(records, classify, outer_levels, done, records.size))
  Sorted { passing, held }
}

fn span_of(group: Group) -> Span {
  Span { start: group.start, end: group.end, sequence: group.sequence }
}

// Groups of one level close in the order that they open, so these are in the input's order.
fn envelopes_of(report: Report, level: Text) -> List<Envelope> {
  report.groups.filter_map(group => {
    if group.level != level { return none }
    is_bad = group.discrepancies.any(found => spoils_header(found, group))
    Envelope { span: span_of(group), is_bad }
  })
}

// A check stands in for each lost header, so a unit has an envelope at every outer level.
fn enclosing(envelopes: [Envelope], position: Size) -> Envelope {
  envelopes[envelopes.partition_point(envelope => envelope.span.end <= position)]
}

// Only an envelope's header goes out, so other damage to the envelope holds no unit.
fn spoils_header(found: Discrepancy, envelope: Group) -> Bool {
  if found.owner != (Owner { level: envelope.level, start: envelope.start }) { return false }
  match found.problem {
    :missing_header | :missing_sequence | :sequence_mismatch(_) => true
    // At any later position, the amount is a stray's.
    :unknown_amount(_) => found.position == envelope.start
    :missing_trailer | :mismatch(_) | :missing_figure(_) | :unknown_figure(_) => false
    :out_of_sequence(_) | :unknown_level(_) | :unreadable(_) | :empty => false
  }
}

// Lists the strays among the records start..end, which are outside every unit.
fn strays<Record>(
  records: [Record],
  classify: fn(Record) -> Kind,
  outer_levels: [Text],
  start: Size,
  end: Size,
) -> List<Held> {
  var found = List<Held>()
  for at in start..end {
    is_stray = match classify(records[at]) {
      :header(header) => not outer_levels.has(header.level)
      :trailer(trailer) => not outer_levels.has(trailer.level)
      :detail(_) | :unreadable(_) => true
      :filler => false
    }

    if is_stray { found.push(Held { start: at, end: at + 1, reason: :stray }) }
  }

  found
}
