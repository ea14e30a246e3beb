// Tries `split` on generated layouts and streams, with each level as the units.

import envelopes { Amount, Figure, HoldReason, Kind, Level, Split, Totals }
import random { Rng }
import ./generated_layouts { any_levels, any_record, damage, garble_figures, sound_stream }
import ./noted_lines { Line, classify, lines_of, split }
import ./reference { expected_report, sum_of, summed_names }
import ./sample { layout_of }
import ./split_reference { ExpectedSplit, expected_split }

// A stream to split, and the depth of its units.
data Drawn { levels: List<Level>, kinds: List<Kind>, depth: Int, limit: Int? = none }

fn Drawn.actual(self, keys: Set<Text> = Set()) -> Split<Line> {
  split(@levels, lines_of(@kinds), @depth, keys, @limit)
}

fn Drawn.expected(self, keys: Set<Text> = Set()) -> ExpectedSplit? {
  expected_split(@levels, lines_of(@kinds), @depth, keys, @limit)
}

fn any_sound(edit rng: Rng) -> Drawn {
  levels = any_levels(edit rng)
  depth = rng.below(levels.size)
  Drawn { levels, kinds: sound_stream(edit rng, levels), depth }
}

fn are_totals_of(totals: Totals, levels: [Level], kinds: [Kind]) -> Bool {
  names = Set.of(summed_names(levels))
  totals.details == kinds.count(kind => kind is :detail(_))
    and totals.sums.size == names.size
    and names.all(name => totals.sum(name) == Amount.of_units(sum_of(kinds, name), 2))
}

// Returns the keys that passed.
fn expect_agreement(drawn: Drawn, keys: Set<Text> = Set()) -> List<Text> {
  expected = drawn.expected(keys) else {
    overflowed = {
      _ = drawn.actual(keys)
      false
    } catch :overflow(_) {
      true
    }

    if not overflowed { panic("a new number should have overflowed") }
    return []
  }

  if expected.repeated_amount() is some((envelope, name)) {
    expect drawn.actual(keys) fails :repeated_amount(envelope, name)
    return []
  }

  (levels, kinds) = (drawn.levels, drawn.kinds)
  parts = drawn.actual(keys)
  expect parts.passed == expected.passed
  expect parts.held == expected.held
  expect parts.records == expected.records
  expect parts.report == envelopes.check(layout_of(levels), lines_of(kinds), classify)

  unsent = List
    .filled_by(kinds.size, at => at)
    .filter(at => not expected.sent.has(at))
    .map(at => kinds[at])
  sent = parts.records.map(classify)
  expect are_totals_of(parts.passed_totals, levels, sent)
  expect are_totals_of(parts.held_totals, levels, unsent)
  expect sent.is_empty() or expected_report(levels, sent).discrepancies.is_empty()
  parts.passed.map(unit => unit.key)
}

test "a split is exactly the one that's due, as a stream is damaged more and more" (seed: u64) {
  var rng = random.new(seed), drawn = any_sound(edit rng), keys = Set<Text>()
  for _ in 0..5 {
    passed = expect_agreement(drawn, keys)
    keys = Set.of(passed.filter(_ => rng.chance(0.3)))
    damage(edit rng, edit drawn.kinds)
  }
}

test "a split is exactly the one that's due for sound streams among records in no order" (
  seed: u64,
) {
  var rng = random.new(seed)
  levels = any_levels(edit rng)
  var kinds = List<Kind>()
  for _ in 0..2 {
    kinds.append(sound_stream(edit rng, levels))
    for _ in 0..3 {
      kinds.insert(rng.below(kinds.size + 1), any_record(edit rng))
    }
  }

  _ = expect_agreement(Drawn { levels, kinds, depth: rng.below(levels.size) })
}

// This doesn't use the reference's split.
test "when damaged copies come before a whole one, each of its units passes exactly once" (
  seed: u64,
) {
  var rng = random.new(seed), keys = Set<Text>()
  whole = any_sound(edit rng)
  for damages in [2, 1, 0] {
    var damaged = copy whole
    for _ in 0..damages { damage(edit rng, edit damaged.kinds) }

    // A call that fails passes nothing.
    parts = damaged.actual(keys) catch :overflow(_) { continue }
    for unit in parts.passed { expect keys.add(unit.key) }
  }

  for unit in whole.actual().passed { expect keys.has(unit.key) }
  expect whole.actual(keys).records.is_empty()
}

// A generator that stopped reaching some outcome would leave the tests above passing. A doubtful
// number is rare in their streams, so it has streams of its own below.
test "the damage causes each common reason to hold, and renumbers units and envelopes" {
  set_time_limit(120s)
  var rng = random.new(1), reasons = List<HoldReason>(), renumbered = Set<Text>()
  for _ in 0..100 {
    var drawn = any_sound(edit rng)
    for _ in 0..3 { damage(edit rng, edit drawn.kinds) }
    expected = drawn.expected() else continue
    reasons.append(expected.held.map(it => it.reason))
    for line in expected.records {
      if line.kind is :header(header) and line.note.ends_with("renumbered") {
        is_unit = header.level == drawn.levels[drawn.depth].name
        renumbered.add(if is_unit { "unit" } else { "envelope" })
      }
    }
  }

  expect reasons.has(:rejected) and reasons.has(:bad_envelope) and reasons.has(:stray)
  expect reasons.any(reason => reason is :repeat(_))
  expect renumbered == Set.of(["unit", "envelope"])
}

fn any_misnumbered(edit rng: Rng) -> Drawn {
  var levels = any_levels(edit rng)
  depth = rng.below(levels.size)
  levels[depth].repeats_sequence = false
  var kinds = sound_stream(edit rng, levels)
  for edit kind in kinds {
    if edit kind is :header(header) and header.level == levels[depth].name and rng.chance(0.5) {
      header.sequence = if rng.chance(0.2) { none } else { rng.below(3) }
    }
  }

  if rng.chance(0.5) { damage(edit rng, edit kinds) }
  Drawn { levels, kinds, depth }
}

test "a split is exactly the one that's due when many units' numbers are garbled" (seed: u64) {
  var rng = random.new(seed)
  for _ in 0..3 { _ = expect_agreement(any_misnumbered(edit rng)) }
}

test "the garbled numbers put units in doubt under each rule" {
  set_time_limit(120s)
  var rng = random.new(1), seen = Set<Text>()
  for _ in 0..100 {
    drawn = any_misnumbered(edit rng)
    expected = drawn.expected() else continue
    if expected.held.any(unit => unit.reason is :doubtful_number) {
      seen.add("{drawn.levels[drawn.depth].numbering}".cut('(').0)
    }
  }

  expect seen == Set.of(["unique", "ascending", "consecutive", "consecutive_from"])
}

test "a split is exactly the one that's due when many envelopes' totals are garbled" (seed: u64) {
  var rng = random.new(seed)
  levels = any_levels(edit rng)
  depth = levels.size - 1
  var kinds = sound_stream(edit rng, levels)
  for _ in 0..2 {
    for edit kind in kinds {
      if edit kind is :trailer(trailer)
          and trailer.level != levels[depth].name
          and rng.chance(0.4) {
        garble_figures(edit rng, edit trailer.figures)
      }
    }

    _ = expect_agreement(Drawn { levels, kinds, depth })
  }
}

fn any_limited(edit rng: Rng) -> Drawn {
  var levels = any_levels(edit rng)
  while levels.size == 1 { levels = any_levels(edit rng) }
  depth = rng.between(1, levels.size - 1)
  var kinds = sound_stream(edit rng, levels)

  // Most headers have an amount, which would fail most calls. So this cancels some of them out.
  for edit kind in kinds {
    if edit kind is :header(header) and header.level == levels[depth - 1].name and rng.chance(0.8) {
      header.amounts.append(header.amounts.map(it => Figure(it.name, Amount.zero().sub(it.value))))
    }
  }

  Drawn { levels, kinds, depth, limit: rng.between(1, 2) }
}

test "a split with a limit is exactly the one that's due, as a stream is damaged" (seed: u64) {
  var rng = random.new(seed), drawn = any_limited(edit rng), keys = Set<Text>()
  for _ in 0..3 {
    passed = expect_agreement(drawn, keys)
    keys = Set.of(passed.filter(_ => rng.chance(0.3)))
    damage(edit rng, edit drawn.kinds)
  }
}

// This doesn't use the reference's split.
test "a limit overfills no envelope, and changes neither what passes nor its totals" (seed: u64) {
  var rng = random.new(seed), drawn = any_limited(edit rng)
  for _ in 0..rng.below(3) { damage(edit rng, edit drawn.kinds) }
  limit = try drawn.limit
  (whole, limited) = {
    (Drawn { ..drawn, limit: none }.actual(), drawn.actual())
  } catch :overflow(_) | :repeated_amount(_, _) {
    return
  }

  expect limited.passed.map(unit => (unit.start, unit.end, unit.key))
    == whole.passed.map(unit => (unit.start, unit.end, unit.key))
  expect limited.held == whole.held and limited.report == whole.report
  expect limited.passed_totals == whole.passed_totals and limited.held_totals == whole.held_totals

  report = envelopes.check(layout_of(drawn.levels), limited.records, classify)
  units = report.accepted(drawn.levels[drawn.depth].name)
  expect units.size == whole.passed.size
  for envelope in report.accepted(drawn.levels[drawn.depth - 1].name) {
    expect 1 <= units.count(unit => envelope.start < unit.start < envelope.end) <= limit
  }
}

test "the limits cut envelopes at each depth, and some are refused for their amounts" {
  set_time_limit(120s)
  var rng = random.new(1), seen = Set<Text>()
  for _ in 0..100 {
    drawn = any_limited(edit rng)
    expected = drawn.expected() else continue
    if expected.repeated_amount() is not none {
      seen.add("refused")
    } else {
      for envelope in expected.cut { seen.add(envelope.level) }
    }
  }

  expect seen == Set.of(["refused", "file", "batch", "box"])
}
