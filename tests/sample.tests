// A small text format for the tests. Its records look like these:
//
//     batch 7    pay 1.50    /batch 7 count=1 total=1.50    # filler

import envelopes { Amount, Control, Figure, Header, Kind, Layout, Level, Report, Trailer }

pub fn levels() -> List<Level> {
  total = Control("total", :sum("pay"))
  [
    Level { name: "file", controls: [Control("batches", :groups("batch")), total] },
    Level { name: "batch", controls: [Control("count", :details), total] },
  ]
}

pub fn layout_of(levels: List<Level>) -> Layout {
  Layout(levels) catch e { panic("{e}") }
}

pub fn classify(record: Str) -> Kind { parse(record) else :unreadable(record) }

fn parse(record: Str) -> Kind? {
  words = record.words().list()
  tag = try words.first()
  if tag == "#" { return :filler }
  if tag is "pay" | "fee" {
    return :detail([Figure(tag, try Amount.read(try words.get(1)))])
  }

  sequence = words.get(1)?.to_int()
  var figures = List<Figure>()
  for word in words[if sequence is none { 1 } else { 2 }..] {
    (name, value) = word.cut('=')
    figures.push(Figure(name, try Amount.read(try value)))
  }

  if tag.strip_prefix("/") is some(level) { return :trailer(Trailer { level, sequence, figures }) }
  :header(Header { level: tag, sequence, amounts: figures })
}

// A trailer maker that returns this record, whatever is due. It suits any format of Text records.
pub fn make_faulty(_header: Text, _trailer: Trailer, record: Text?) -> Text? { record }

// Checks records that are separated by semicolons.
pub fn check(records: Str, levels: List<Level> = levels()) -> Report {
  envelopes.check(layout_of(levels), records.split(';').list(), record => classify(record))
}

// Lists each group with its positions, and marks it with a ! if it's rejected.
pub fn verdicts(report: Report) -> Text {
  report.groups
    .map(
      group => "{if group.is_accepted() { "" } else { "!" }}{group.level} {group.start}..{group.end}"
    )
    .join(", ")
}

pub fn messages(report: Report) -> List<Text> { report.discrepancies.map(each => "{each}") }
