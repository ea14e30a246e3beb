// A text format for the tests of `split`, with files around batches. Its records look like these:
//
//     F,7  H,1  D,5.00  T,1,5.00  E,7,1,5.00  #
//
// A header may carry an amount, as in F,7,100.00. An amount that ends in ? has a name that no
// control adds up. A number may be left blank, and X is the header of a level that the layout
// lacks. Where runs stand around the files, they go from R,1 to Z,1,1,5.00.

import envelopes {
  Amount, Control, Figure, Header, Kind, Layout, Level, Numbering, Split, Totals, Trailer,
}
import ./sample { layout_of }

pub data Format {
  files: Numbering = :unchecked,
  batches: Numbering = :consecutive,
  files_repeat_number: Bool = true,
  batches_repeat_number: Bool = true,
  files_allow_details: Bool = false,
  files_have_totals: Bool = true,
  has_runs: Bool = false,
}

pub fn Format.layout(self) -> Layout {
  total = Control("total", :sum("amount"))
  var levels: List<Level> = [
    Level {
      name: "file",
      controls: [Control("batches", :groups("batch")), total],
      numbering: @files,
      repeats_sequence: @files_repeat_number,
      allows_details: @files_allow_details,
    },
    Level {
      name: "batch",
      controls: [total],
      numbering: @batches,
      repeats_sequence: @batches_repeat_number,
    },
  ]

  if not @files_have_totals { _ = levels[0].controls.pop() }
  if @has_runs {
    levels.insert(0, Level { name: "run", controls: [Control("files", :groups("file")), total] })
  }

  layout_of(levels)
}

pub fn classify(line: Text) -> Kind { parse(line) else :unreadable(line) }

fn parse(line: Str) -> Kind? {
  match line.split(',').list() {
    ["#"] => :filler
    ["X"] => :header(Header { level: "crate" })
    ["R", number] => :header(Header { level: "run", sequence: number.to_int() })
    ["F", number] => :header(Header { level: "file", sequence: number.to_int() })
    ["F", number, field] =>
      :header(Header { level: "file", sequence: number.to_int(), amounts: [try amount(field)] })
    ["H", number] => :header(Header { level: "batch", sequence: number.to_int() })
    ["D", field] => :detail([try amount(field)])
    ["T", number, total] => :trailer(Trailer {
      level: "batch",
      sequence: number.to_int(),
      figures: [try figure("total", total)],
    })
    ["E", number, batches] => :trailer(Trailer {
      level: "file",
      sequence: number.to_int(),
      figures: [try figure("batches", batches)],
    })
    ["E", number, batches, total] => :trailer(Trailer {
      level: "file",
      sequence: number.to_int(),
      figures: [try figure("batches", batches), try figure("total", total)],
    })
    ["Z", number, files, total] => :trailer(Trailer {
      level: "run",
      sequence: number.to_int(),
      figures: [try figure("files", files), try figure("total", total)],
    })
    else => none
  }
}

fn amount(field: Str) -> Figure? {
  if field.strip_suffix("?") is some(rest) {
    figure("other", rest)
  } else {
    figure("amount", field)
  }
}

fn figure(name: Str, field: Str) -> Figure? { Figure(name, try Amount.read(field)) }

pub fn make_trailer(_header: Text, trailer: Trailer) -> Text? {
  number = trailer.sequence.map(sequence => "{sequence}") else ""
  total = if trailer.figure("total") is some(sum) { ",{try sum.to_fixed(2)}" } else { "" }
  match trailer.level {
    "batch" => "T,{number}{total}"
    "file" => "E,{number},{try trailer.figure("batches")}{total}"
    "run" => "Z,{number},{try trailer.figure("files")}{total}"
    else => none
  }
}

pub fn renumber(header: Text, number: Int) -> Text? {
  var fields = header.split(',').map(field => "{field}")
  fields[1] = "{number}"
  fields.join(",")
}

pub fn key_of(headers: [Text]) -> Text {
  headers
    .map(header => header.split(',').get(1) else panic("a header has a number field"))
    .join("/")
}

pub fn lines(records: Str) -> List<Text> { records.words().map(word => "{word}") }

// Writes out each B,1,5.00 as the three records of a sound batch. A b,1,5.00 is the same, with no
// number in its trailer.
pub fn expand(records: Str) -> Text {
  records.words()
    .map(word => match word.split(',').list() {
      ["B", number, amount] => "H,{number} D,{amount} T,{number},{amount}"
      ["b", number, amount] => "H,{number} D,{amount} T,,{amount}"
      else => "{word}"
    })
    .join(" ")
}

// Splits records that are separated by spaces.
pub fn split(
  records: Str,
  format: Format = Format {},
  keys: Str = "",
  level: Str = "batch",
  take trailer_maker: fn(Text, Trailer) -> Text? = make_trailer,
  take renumberer: fn(Text, Int) -> Text? = renumber,
  limit: Int? = none,
) -> Split<Text> {
  earlier_keys = Set.of(lines(keys))
  envelopes.split(
    format.layout(),
    lines(records),
    classify,
    trailer_maker,
    level,
    key_of,
    earlier_keys,
    renumberer,
    limit,
  )
}

pub fn out(parts: Split<Text>) -> Text { parts.records.join(" ") }

// These two count records from 1, and name the first and last of each place.
pub fn passed(parts: Split<Text>) -> Text {
  parts.passed.map(unit => "{unit.start + 1}-{unit.end} {unit.key}").join(", ")
}

// Gives the number of details and their sum, for what passed and then for what was held.
pub fn totals(parts: Split<Text>) -> Text {
  "{describe(parts.passed_totals)}, {describe(parts.held_totals)}"
}

fn describe(part: Totals) -> Text {
  "{part.details} for {part.sum("amount")?.to_fixed(2) else panic("the sum is in whole cents")}"
}

// Lists the old and new number of each unit that passed.
pub fn numbers(parts: Split<Text>) -> List<(Int?, Int?)> {
  parts.passed.map(unit => (unit.old_sequence, unit.new_sequence))
}

pub fn held(parts: Split<Text>) -> Text {
  parts.held
    .map(
      it => "{it.start + 1}-{it.end} " + match it.reason {
        :rejected => "rejected"
        :bad_envelope => "bad envelope"
        :doubtful_number => "doubtful number"
        :repeat(key) => "repeat of {key}"
        :stray => "stray"
      }
    )
    .join(", ")
}
