// Compares whole reports with the reference reader's, on generated layouts and streams.

import envelopes { Checker, Group, Kind, Level, Report, UnknownLevel }
import random
import ./generated_layouts {
  any_levels, any_record, damage, level_names, sound_group, sound_stream,
}
import ./reference { Verdict, expected_report }
import ./sample { layout_of }

fn check(levels: List<Level>, records: [Kind]) -> Report {
  envelopes.check(layout_of(levels), records, record => record)
}

fn verdict_of(group: Group) -> Verdict {
  Verdict {
    level: group.level,
    sequence: group.sequence,
    start: group.start,
    end: group.end,
    totals: group.totals,
    discrepancies: group.discrepancies,
  }
}

fn expect_agreement(levels: List<Level>, records: List<Kind>) {
  report = check(levels, records)
  expected = expected_report(levels, records)
  expect report.discrepancies == expected.discrepancies
  expect report.groups.map(verdict_of) == expected.groups
  expect report.is_clean() == expected.discrepancies.is_empty()

  for level in levels {
    groups = expected.groups.filter(group => group.level == level.name)
    expect report.accepted(level.name).map(verdict_of)
      == groups.filter(group => group.discrepancies.is_empty())
    expect report.rejected(level.name).map(verdict_of)
      == groups.filter(group => not group.discrepancies.is_empty())
  }

  // Damaged records name these too.
  for name in level_names[levels.size..] {
    expect report.accepted(name) fails UnknownLevel { .. }
    expect report.rejected(name) fails UnknownLevel { .. }
  }
}

test "a report is exactly the one that's due, as a sound stream is damaged more and more" (
  seed: u64,
) {
  var rng = random.new(seed)
  levels = any_levels(edit rng)
  var records = sound_stream(edit rng, levels)
  expect check(levels, records).is_clean()

  for _ in 0..6 {
    expect_agreement(levels, records)
    damage(edit rng, edit records)
  }
}

test "a report is exactly the one that's due for records in no order" (seed: u64) {
  var rng = random.new(seed)
  levels = any_levels(edit rng)
  expect_agreement(levels, List.filled_by(rng.below(25), _ => any_record(edit rng)))
}

test "a sound group of any level is accepted between any other records" (seed: u64) {
  var rng = random.new(seed)
  levels = any_levels(edit rng)
  depth = rng.below(levels.size)
  group = sound_group(edit rng, levels, depth, rng.below(5))
  before = List.filled_by(rng.below(8), _ => any_record(edit rng))
  after = List.filled_by(rng.below(8), _ => any_record(edit rng))

  accepted = check(levels, before + group + after).accepted(levels[depth].name)
  expect accepted.any(it => it.start == before.size and it.end == before.size + group.size)
}

test "a Checker gives each verdict and discrepancy as soon as it's due" (seed: u64) {
  var rng = random.new(seed)
  levels = any_levels(edit rng)
  var records = sound_stream(edit rng, levels), checker = Checker(layout_of(levels))
  for _ in 0..3 { damage(edit rng, edit records) }
  expected = expected_report(levels, records)

  for at, record in records {
    expect checker.position() == at
    expect checker.push(record).map(verdict_of)
      == expected.groups.filter(group => closed_at(group) == at)
    expect checker.discrepancies() == expected.discrepancies.filter(found => found.position <= at)
  }

  expect checker.finish().groups.map(verdict_of)
    == expected.groups.filter(group => closed_at(group) == records.size)
}

// A group closes at its trailer, or else at the record that cuts it off.
fn closed_at(group: Verdict) -> Int {
  last = group.discrepancies.last() else return group.end - 1
  if last.problem is :missing_trailer and last.position == group.end {
    group.end
  } else {
    group.end - 1
  }
}

// A generator that stopped reaching some problem would leave the tests above passing.
test "the damage causes every kind of problem" {
  set_time_limit(120s)
  var rng = random.new(1), seen = Set<Int>()
  for _ in 0..100 {
    levels = any_levels(edit rng)
    var records = sound_stream(edit rng, levels)
    for _ in 0..3 { damage(edit rng, edit records) }
    for found in expected_report(levels, records).discrepancies {
      seen.add(match found.problem {
        :missing_header => 0
        :missing_trailer => 1
        :mismatch(_) => 2
        :missing_figure(_) => 3
        :missing_sequence => 4
        :sequence_mismatch(_) => 5
        :out_of_sequence(_) => 6
        :unknown_figure(_) => 7
        :unknown_amount(_) => 8
        :unknown_level(_) => 9
        :unreadable(_) => 10
        :empty => 11
      })
    }
  }

  expect seen.size == 12
}
