// Splits a file of 200,000 batches against a million earlier keys, which hold every other batch.
// Then it cuts the whole file into parts of 1,000 batches, and of one. Last, it splits a file in
// which as many unique batches all come twice.

import envelopes { Amount, Held, Layout, Passed, Split }
import ./large_files {
  batches, check_time, classify, file_of, file_of_batches, file_of_repeats, key_of, layout_of,
  make_trailer, renumber,
}

const other_keys = 900_000

fn timed_split(layout: Layout, lines: [Text], keys: Set<Text>, limit: Int?) -> Split<Text> {
  began = Clock.monotonic()
  parts =
    envelopes.split(layout, lines, classify, make_trailer, "batch", key_of, keys, renumber, limit)
  check_time("split", began)
  parts
}

pub fn time_splits() {
  lines = file_of_batches()
  against_keys(lines)
  in_parts(lines, 1000, "E,7,1000,10.00")
  in_parts(lines, 1, "E,7,1,0.01")
  with_repeats(lines, file_of_repeats())
}

fn with_repeats(once: [Text], twice: [Text]) {
  parts = timed_split(layout_of(:unique), twice, Set(), none)
  if parts.records != once or parts.passed.size != batches { panic("the wrong batches pass") }
  if parts.held.size != batches or not parts.held.all(it => it.reason is :repeat(_)) {
    panic("the repeats aren't held")
  }

  unconfirmed: List<Text> = twice.map(line => if line.starts_with("T") { "T,,0.01" } else { line })
  held = timed_split(layout_of(:unique, repeats_sequence: false), unconfirmed, Set(), none).held
  if held.size != 2 * batches or not held.all(it => it.reason is :doubtful_number) {
    panic("the doubtful numbers aren't held")
  }
}

fn in_parts(lines: [Text], limit: Int, trailer: Str) {
  var expected = List<Text>()
  for part in 0..batches / limit {
    expected.append(file_of(part * limit + 1, (part + 1) * limit, trailer))
  }

  if timed_split(layout_of(:consecutive), lines, Set(), limit).records != expected {
    panic("the parts are wrong")
  }
}

fn against_keys(lines: [Text]) {
  var keys = Set<Text>()
  for number in 1..=batches by 2 { keys.add("7/{number}") }
  for number in 1..=other_keys { keys.add("6/{number}") }

  parts = timed_split(layout_of(:consecutive), lines, keys, none)
  if parts.records != file_of(2, 100_001, "E,7,100000,1000.00") { panic("the output is wrong") }

  held = List.filled_by(batches / 2, pair => {
    Held { start: 6 * pair + 1, end: 6 * pair + 4, reason: :repeat("7/{2 * pair + 1}") }
  })

  passed = List.filled_by(batches / 2, pair => Passed {
    start: 6 * pair + 4,
    end: 6 * pair + 7,
    key: "7/{2 * pair + 2}",
    old_sequence: 2 * pair + 2,
    new_sequence: pair + 2,
  })

  if parts.held != held or parts.passed != passed { panic("the wrong batches are listed") }
  for totals in [parts.passed_totals, parts.held_totals] {
    if totals.details != 100_000 or totals.sum("amount") != Amount.of_int(1000) {
      panic("the totals are wrong")
    }
  }
}
