// Tries the rules in NOTES.md on many damaged streams of the fixed layout.

import envelopes
import random
import ./fixed_layout {
  FixedLine, classify, damage_fixed_stream, is_sound_stream, fixed_level_names, sound_end,
  sound_fixed_stream,
}

fn expect_rules(layout: envelopes.Layout, lines: [FixedLine]) {
  report = envelopes.check(layout, lines, classify)
  expect report.is_clean() == is_sound_stream(lines)

  // The sound groups are accepted, and no others.
  var sound = List<(Int, Int, Text)>()
  for start, line in lines {
    if line is :header(depth, _) and sound_end(lines, start) is some(end) {
      sound.push((start, end, fixed_level_names[depth]))
    }
  }

  accepted = report.groups.filter(group => group.is_accepted())
  expect accepted.map(group => (Int(group.start), Int(group.end), group.level)).sorted() == sound

  // A group has the discrepancies of the groups inside it, and the stream has them all.
  for index, inner in report.groups {
    expect inner.discrepancies.all(found => report.discrepancies.has(found))
    for outer in report.groups[index + 1..] {
      if outer.start >= inner.end { continue }
      expect outer.start <= inner.start and inner.end <= outer.end
      expect inner.discrepancies.all(found => outer.discrepancies.has(found))
    }
  }

  // No record goes missing, or is in two files.
  files = report.groups.filter(group => group.level == "file")
  for at, line in lines {
    holders = files.count(file => file.start <= at < file.end)
    is_named = report.discrepancies.any(found => found.position == at)
    expect holders == 1 or (holders == 0 and (line is :padding or is_named))
  }
}

test "the rules hold as a sound stream is damaged more and more" (seed: u64) {
  layout = fixed_layout.layout()
  var rng = random.new(seed), lines = sound_fixed_stream(edit rng)
  expect is_sound_stream(lines)

  for _ in 0..6 {
    expect_rules(layout, lines)
    damage_fixed_stream(edit rng, edit lines)
  }
}

test "a sound batch is accepted between any three records, and the rules hold" {
  set_time_limit(120s)
  layout = fixed_layout.layout()
  var choices: List<FixedLine> = [:pay(0), :padding, :junk]
  for depth in 0..3 {
    choices.extend([:header(depth, 1), :trailer(depth, 1, [0, 2, 0, 0])])
  }

  batch: List<FixedLine> = [:header(1, 1), :pay(5), :trailer(1, 1, [1, 3, 0, 5])]
  for first in choices {
    for second in choices {
      for last in choices {
        lines = [first, second].list() + batch + [last]
        expect_rules(layout, lines)
        report = envelopes.check(layout, lines, classify)
        expect report.accepted("batch").any(group => group.start == 2 and group.end == 5)
      }
    }
  }
}
