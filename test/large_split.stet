// Splits a file of 200,000 batches against a million earlier keys, which hold every other batch.
// Then it cuts the whole file into parts of 1,000 batches, and of one. Last, it checks and splits
// a file in which as many unique batches all come twice. It runs growth.stet's comparison too.

import envelopes {
  Amount, Control, Figure, Header, Held, Kind, Layout, Level, Numbering, Passed, Split, Trailer,
}
import ./growth

const batches = 200_000
const other_keys = 900_000

// Each call has to take a few seconds at most. This leaves room for a slow, busy machine.
const time_limit = 15s

fn classify(line: Text) -> Kind { parse(line) else :unreadable(line) }

fn parse(line: Str) -> Kind? {
  match line.split(',').list() {
    ["F", number] => :header(Header { level: "file", sequence: try number.to_int() })
    ["H", number] => :header(Header { level: "batch", sequence: try number.to_int() })
    ["D", amount] => :detail([try figure("amount", amount)])
    ["T", number, total] => :trailer(Trailer {
      level: "batch",
      sequence: number.to_int(),
      figures: [try figure("total", total)],
    })
    ["E", number, count, total] => :trailer(Trailer {
      level: "file",
      sequence: try number.to_int(),
      figures: [try figure("batches", count), try figure("total", total)],
    })
    else => none
  }
}

fn figure(name: Str, field: Str) -> Figure? { Figure(name, try Amount.read(field)) }

fn make_trailer(_header: Text, trailer: Trailer) -> Text? {
  total = try trailer.figure("total")?.to_fixed(2)
  if trailer.level == "batch" { return "T,{try trailer.sequence},{total}" }
  "E,{try trailer.sequence},{try trailer.figure("batches")},{total}"
}

fn key_of(headers: [Text]) -> Text { headers.map(header => header[2..]).join("/") }

fn renumber(header: Text, number: Int) -> Text? { "{header[..2]}{number}" }

fn file_of(first: Int, last: Int, trailer: Str) -> List<Text> {
  var lines: List<Text> = ["F,7"]
  for number in first..=last { lines.extend(["H,{number}", "D,0.01", "T,{number},0.01"]) }
  lines.push(trailer)
  lines
}

fn layout_of(numbering: Numbering, repeats_sequence: Bool = true) -> Layout {
  total = Control("total", :sum("amount"))
  Layout([
    Level { name: "file", controls: [Control("batches", :groups("batch")), total] },
    Level { name: "batch", controls: [total], numbering, repeats_sequence },
  ])
}

fn check_time(call: Str, began: MonotonicTime) {
  elapsed = Clock.monotonic() - began
  Console.print("The {call} took {elapsed}.")
  if elapsed > time_limit { panic("the call is too slow") }
}

fn timed_split(layout: Layout, lines: [Text], keys: Set<Text>, limit: Int?) -> Split<Text> {
  began = Clock.monotonic()
  parts =
    envelopes.split(layout, lines, classify, make_trailer, "batch", key_of, keys, renumber, limit)
  check_time("split", began)
  parts
}

fn main() {
  growth.compare_times()

  lines = file_of(1, batches, "E,7,200000,2000.00")
  against_keys(lines)
  in_parts(lines, 1000, "E,7,1000,10.00")
  in_parts(lines, 1, "E,7,1,0.01")

  twice = lines[..lines.size - 1] + file_of(1, batches, "E,7,400000,4000.00")[1..]
  check_repeats(twice)
  split_repeats(lines, twice)
}

fn check_repeats(twice: [Text]) {
  began = Clock.monotonic()
  report = envelopes.check(layout_of(:unique), twice, classify)
  check_time("check", began)
  if report.discrepancies.size != batches { panic("the wrong discrepancies are found") }
}

fn split_repeats(once: [Text], twice: [Text]) {
  parts = timed_split(layout_of(:unique), twice, Set(), none)
  if parts.records != once or parts.passed.size != batches { panic("the wrong batches pass") }
  if parts.held.size != batches or not parts.held.all(it => it.reason is :repeat(_)) {
    panic("the repeats aren't held")
  }

  unconfirmed: List<Text> = twice.map(line => if line.starts_with("T") { "T,,0.01" } else { line })
  held = timed_split(layout_of(:unique, repeats_sequence: false), unconfirmed, Set(), none).held
  if held.size != 2 * batches or not held.all(it => it.reason is :doubtful_number) {
    panic("the doubtful numbers aren't held")
  }
}

fn in_parts(lines: [Text], limit: Int, trailer: Str) {
  var expected = List<Text>()
  for part in 0..batches / limit {
    expected.append(file_of(part * limit + 1, (part + 1) * limit, trailer))
  }

  if timed_split(layout_of(:consecutive), lines, Set(), limit).records != expected {
    panic("the parts are wrong")
  }
}

fn against_keys(lines: [Text]) {
  var keys = Set<Text>()
  for number in 1..=batches by 2 { keys.add("7/{number}") }
  for number in 1..=other_keys { keys.add("6/{number}") }

  parts = timed_split(layout_of(:consecutive), lines, keys, none)
  if parts.records != file_of(2, 100_001, "E,7,100000,1000.00") { panic("the output is wrong") }

  held = List.filled_by(batches / 2, pair => {
    Held { start: 6 * pair + 1, end: 6 * pair + 4, reason: :repeat("7/{2 * pair + 1}") }
  })

  passed = List.filled_by(batches / 2, pair => Passed {
    start: 6 * pair + 4,
    end: 6 * pair + 7,
    key: "7/{2 * pair + 2}",
    old_sequence: 2 * pair + 2,
    new_sequence: pair + 2,
  })

  if parts.held != held or parts.passed != passed { panic("the wrong batches are listed") }
  for totals in [parts.passed_totals, parts.held_totals] {
    if totals.details != 100_000 or totals.sum("amount") != Amount.of_int(1000) {
      panic("the totals are wrong")
    }
  }
}
