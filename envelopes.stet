// Checks nested headers and trailers in a stream of records against their declared counts, sums and
// sequence numbers, passes on the good groups, and writes correct trailers for outgoing data.

pub module

import ./amount
import ./checker
import ./discrepancy
import ./kind
import ./layout
import ./limits
import ./outgoing { Plan }
import ./sequence
import ./sorting
import ./soundness
import ./tally
import ./tracker
import ./writer { without_trailers }

pub type Amount = amount.Amount
pub type Layout = layout.Layout
pub type Level = layout.Level
pub type Control = layout.Control
pub type Measure = layout.Measure
pub type BlockSize = layout.BlockSize
pub type Numbering = sequence.Numbering
pub type LayoutError = layout.LayoutError
pub type Kind = kind.Kind
pub type Header = kind.Header
pub type Trailer = kind.Trailer
pub type Figure = kind.Figure
pub type Discrepancy = discrepancy.Discrepancy
pub type Problem = discrepancy.Problem
pub type Mismatch = discrepancy.Mismatch
pub type SequenceMismatch = discrepancy.SequenceMismatch
pub type OutOfSequence = discrepancy.OutOfSequence
pub type Owner = discrepancy.Owner
pub type Checker = checker.Checker
pub type Group = tracker.Group
pub type Report = checker.Report
pub type UnknownLevel = checker.UnknownLevel
pub type Writer<Record: Owned + Copy> = writer.Writer<Record>
pub type WriteError = writer.WriteError
pub type Held = sorting.Held
pub type HoldReason = sorting.HoldReason
pub type Passed = outgoing.Passed
pub type Totals = tally.Totals
pub type RenumberError = outgoing.RenumberError
pub type LimitError = limits.LimitError

pub data Split<Record: Owned + Copy> {
  // What goes out: the passed units under their envelopes' headers, with new trailers for those.
  records: List<Record>,
  // The report on the input, just as `check` gives it.
  report: Report,
  // These two are in the input's order.
  passed: List<Passed>,
  held: List<Held>,
  // Those of the records that went out, and of all the others.
  passed_totals: Totals,
  held_totals: Totals,
}

// Checks a whole stream. A group's records are then `records[group.start..group.end]`.
pub fn check<Record>(
  layout: Layout,
  records: [Record],
  classify: pure fn(Record) -> Kind,
) -> Report {
  claim tracker.is_right_report(layout, records.map(classify), result.groups, result.discrepancies)
  claim result.is_clean() == soundness.is_sound_stream(layout, records.map(classify))
  claim result.level_names == layout.levels.map(level => level.name)

  var stream = Checker(layout), groups = List<Group>()
  for at, record in records {
    invariant stream.stream() == records[..at].map(classify) and identical(stream.layout(), layout)
    invariant groups == stream.groups()

    groups.append(stream.push(classify(record)))
  }

  ending = stream.finish()
  Report { ..ending, groups: groups + ending.groups }
}

// Returns the records with a correct trailer at the end of each group. It takes named functions, as
// a Writer does.
pub fn add_trailers<Record: Owned + Copy>(
  layout: Layout,
  records: [Record],
  take classify: fn(Record) -> Kind,
  take make_trailer: fn(Record, Trailer) -> Record?,
) -> List<Record> fails WriteError {
  claim if succeeds { soundness.is_sound_stream(layout, result.map(old classify)) }
  claim if succeeds {
    identical(without_trailers(result, old classify), without_trailers(records, old classify))
  }

  var stream = Writer<Record>.new(layout, classify, make_trailer), output = List<Record>()
  spec fresh = stream
  for at, record in records {
    invariant stream.has_read_back(fresh, output)
    invariant identical(
      without_trailers(output, old classify),
      without_trailers(records[..at], old classify),
    )

    output.append(stream.write(record))
  }

  output + stream.finish()
}

// Passes on the sound groups of one level, once each, and accounts for the rest. Those groups are
// the units, and the groups around them are their envelopes.
//
// key_of is given the headers of a unit's envelopes and then its own, as they were received. Store
// the key of each unit that passes, and give it to later calls among the earlier_keys.
//
// renumber returns a header with a new number and no other change, or none to refuse.
//
// limit is the most units that may go out in one envelope of the level directly around them. An
// envelope with more goes out as several parts.
pub fn split<Record: Owned + Copy>(
  layout: Layout,
  records: [Record],
  take classify: fn(Record) -> Kind,
  take make_trailer: fn(Record, Trailer) -> Record?,
  level: Str,
  key_of: pure fn([Record]) -> Text,
  earlier_keys: Set<Text>,
  renumber: pure fn(Record, Int) -> Record?,
  limit: Int? = none,
) -> Split<Record> fails UnknownLevel | LimitError | RenumberError | WriteError {
  spec kinds = records.map(old classify)
  claim if not layout.levels.any(it => it.name == level) { fails UnknownLevel { name: level } }
  claim if succeeds {
    tracker.is_right_report(layout, kinds, result.report.groups, result.report.discrepancies)
  }

  // No rejected unit passes.
  claim if succeeds {
    every unit in result.passed {
      layout.depth_of(level) is some(depth)
        and unit.start < unit.end <= kinds.size
        and soundness.is_sound_group(layout, depth, kinds[unit.start..unit.end])
    }
  }

  // No key passes twice.
  claim if succeeds {
    every index, unit in result.passed {
      not earlier_keys.has(unit.key)
        and every before in 0..index { result.passed[before].key != unit.key }
    }
  }

  // What goes out checks clean.
  claim if succeeds and result.records.size > 0 {
    soundness.is_sound_stream(layout, result.records.map(old classify))
  }

  // The passed totals are those of what goes out, and the held totals are the rest of what came in.
  claim if succeeds {
    result.passed_totals.are_of(layout, result.records.map(old classify))
  }

  claim if succeeds {
    result.passed_totals.add_up_to(result.held_totals, layout, kinds)
  }

  // A bad limit is refused, and no envelope goes out with more units than the limit.
  claim if succeeds and limit is some(most) {
    most >= 1
      and layout.depth_of(level) is some(depth)
      and depth >= 1
      and limits.keeps_to(
        most,
        result.records.map(old classify),
        layout.levels[depth - 1].name,
        layout.levels[depth].name,
      )
  }

  // The units that pass or are held are just those that `sort` chose, and it isn't given the limit.
  claim if succeeds {
    any sorting.sort<Record>(report: report, earlier_keys: keys) returned sorted {
      report == result.report
        and keys == earlier_keys
        and result.held == sorted.held
        and result.passed.size == sorted.passing.size
        and every index, unit in sorted.passing {
          outgoing.is_listed_as(unit, result.passed[index])
        }
    }
  }

  depth = layout.depth_of(level) else fail UnknownLevel { name: level }
  if limit is some(most) { limits.refuse_bad_limit(most, level, depth) }

  report = check(layout, records, classify)
  sorted = sorting.sort(layout, records, classify, report, depth, key_of, earlier_keys)
  plan = Plan(layout.levels, records.size, sorted.passing, limit)
  gathered = outgoing.gather(layout, records, plan, classify, renumber)

  // A writer refuses an empty stream.
  var output = List<Record>()
  if not gathered.sent.is_empty() {
    output = add_trailers(layout, gathered.sent, classify, make_trailer)
    proof outgoing.trailers_carry_nothing(layout, gathered.sent, old classify)
    proof outgoing.trailers_carry_nothing(layout, output, old classify)
  }

  if limit is some(most) {
    (envelope, unit) = (layout.levels[depth - 1], layout.levels[depth])
    if not limits.is_kept(most, output, classify, envelope.name, unit.name) {
      panic("the plan keeps each part within the limit")
    }
  }

  Split {
    records: output,
    report,
    passed: plan.passed,
    held: sorted.held,
    passed_totals: gathered.passed,
    held_totals: gathered.held,
  }
}
