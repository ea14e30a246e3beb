// What a split must never do to the money, on generated layouts and streams. These follow each
// record by its note, and not by its key, and they don't use the reference's split.

import envelopes { Amount, Level }
import random { Rng }
import ./generated_layouts { any_levels, sound_stream }
import ./noted_lines { Line, classify, lines_of, split }
import ./sample { layout_of }

// Each level is numbered, so that no two units of a sound stream have the same key.
fn numbered_levels(edit rng: Rng) -> List<Level> {
  var levels = any_levels(edit rng)
  for edit level in levels {
    if level.numbering is :unchecked { level.numbering = :unique }
  }

  levels
}

fn is_header(line: Line, level: Level) -> Bool {
  line.kind is :header(header) and header.level == level.name
}

fn is_clean(levels: List<Level>, lines: [Line]) -> Bool {
  envelopes.check(layout_of(levels), lines, classify).is_clean()
}

// Lists the headers of one level by where they first came from, whether or not they're renumbered.
fn origins(lines: [Line], level: Level) -> List<Text> {
  lines.filter(line => is_header(line, level)).map(line => "{line.note.cut(' ').0}").sorted()
}

fn expect_each_unit_once(levels: List<Level>, depth: Int, damaged: [Line], whole: [Line]) {
  first = split(levels, damaged, depth, Set())
  second = split(levels, whole, depth, Set.of(first.passed.map(unit => unit.key)))
  expect origins(first.records + second.records, levels[depth]) == origins(whole, levels[depth])
}

test "if a check can see that a unit's number is garbled, a resend pays each unit once" (
  seed: u64,
) {
  var rng = random.new(seed), levels = numbered_levels(edit rng)
  depth = rng.below(levels.size)
  levels[depth].repeats_sequence = false
  whole = lines_of(sound_stream(edit rng, levels))
  for at, line in whole {
    if not is_header(line, levels[depth]) { continue }
    var garbled = copy whole
    if edit garbled[at].kind is :header(header) { header.sequence = rng.between(-2, 8) }
    if not is_clean(levels, garbled) { expect_each_unit_once(levels, depth, garbled, whole) }
  }
}

test "if a check can see that a header's amount has changed, that envelope doesn't go out" (
  seed: u64,
) {
  var rng = random.new(seed), levels = numbered_levels(edit rng)
  depth = levels.size - 1
  whole = lines_of(sound_stream(edit rng, levels))
  for at, line in whole {
    level = levels[..depth].first_where(it => is_header(line, it)) else continue
    var changed = copy whole
    if edit changed[at].kind is :header(header) and not header.amounts.is_empty() {
      // Even a hash total with no digits before the point shows a cent.
      edit amount = header.amounts[rng.below(header.amounts.size)]
      amount.value = amount.value.add(Amount.of_units(1, 2))
    }

    if is_clean(levels, changed) { continue }
    expect not origins(split(levels, changed, depth, Set()).records, level).has(line.note)
    expect_each_unit_once(levels, depth, changed, whole)
  }
}

test "if envelopes' trailers repeat their numbers, a resend pays each unit once, whatever was lost" (
  seed: u64,
) {
  var rng = random.new(seed), levels = numbered_levels(edit rng)
  depth = levels.size - 1
  for edit level in levels[..depth] { level.repeats_sequence = true }
  whole = lines_of(sound_stream(edit rng, levels))
  for chance in [0.1, 0.3, 0.5] {
    var damaged = whole.filter(_ => not rng.chance(chance))
    if rng.chance(0.5) { damaged.truncate(rng.below(damaged.size + 1)) }
    expect_each_unit_once(levels, depth, damaged, whole)
  }
}
