// The large files that are checked and split against the clock, their format, and the time allowed.

import envelopes { Amount, Control, Figure, Header, Kind, Layout, Level, Numbering, Trailer }

pub const batches = 200_000

// Each call has to take a few seconds at most. This leaves room for a slow, busy machine.
const time_limit = 15s

pub fn classify(line: Text) -> Kind { parse(line) else :unreadable(line) }

fn parse(line: Str) -> Kind? {
  match line.split(',').list() {
    ["F", number] => :header(Header { level: "file", sequence: try number.to_int() })
    ["H", number] => :header(Header { level: "batch", sequence: try number.to_int() })
    ["D", amount] => :detail([try figure("amount", amount)])
    ["T", number, total] => :trailer(Trailer {
      level: "batch",
      sequence: number.to_int(),
      figures: [try figure("total", total)],
    })
    ["E", number, count, total] => :trailer(Trailer {
      level: "file",
      sequence: try number.to_int(),
      figures: [try figure("batches", count), try figure("total", total)],
    })
    else => none
  }
}

fn figure(name: Str, field: Str) -> Figure? { Figure(name, try Amount.read(field)) }

pub fn make_trailer(_header: Text, trailer: Trailer) -> Text? {
  total = try trailer.figure("total")?.to_fixed(2)
  if trailer.level == "batch" { return "T,{try trailer.sequence},{total}" }
  "E,{try trailer.sequence},{try trailer.figure("batches")},{total}"
}

pub fn key_of(headers: [Text]) -> Text { headers.map(header => header[2..]).join("/") }

pub fn renumber(header: Text, number: Int) -> Text? { "{header[..2]}{number}" }

pub fn file_of(first: Int, last: Int, trailer: Str) -> List<Text> {
  var lines: List<Text> = ["F,7"]
  for number in first..=last { lines.extend(["H,{number}", "D,0.01", "T,{number},0.01"]) }
  lines.push(trailer)
  lines
}

pub fn file_of_batches() -> List<Text> { file_of(1, batches, "E,7,200000,2000.00") }

// The same file, with all its batches sent a second time before its trailer.
pub fn file_of_repeats() -> List<Text> {
  once = file_of_batches()
  once[..once.size - 1] + file_of(1, batches, "E,7,400000,4000.00")[1..]
}

pub fn layout_of(numbering: Numbering, repeats_sequence: Bool = true) -> Layout {
  total = Control("total", :sum("amount"))
  Layout([
    Level { name: "file", controls: [Control("batches", :groups("batch")), total] },
    Level { name: "batch", controls: [total], numbering, repeats_sequence },
  ])
}

pub fn check_time(call: Str, began: MonotonicTime) {
  elapsed = Clock.monotonic() - began
  Console.print("The {call} took {elapsed}.")
  if elapsed > time_limit { panic("the call is too slow") }
}
