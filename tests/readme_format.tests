// The layout, classifier and trailer maker of the example in README.md.

import envelopes { Amount, Control, Figure, Header, Kind, Layout, Level, Trailer }
import ./sample { layout_of }

pub fn layout() -> Layout {
  layout_of([
    Level { name: "batch", controls: [Control("total", :sum("amount"))], numbering: :consecutive },
  ])
}

pub fn classify(line: Text) -> Kind { parse(line) else :unreadable(line) }

fn parse(line: Str) -> Kind? {
  match line.split(',').list() {
    ["H", number] => :header(Header { level: "batch", sequence: try number.to_int() })
    ["D", amount] => :detail([Figure("amount", try Amount.read(amount))])
    ["T", number, total] => :trailer(Trailer {
      level: "batch",
      sequence: try number.to_int(),
      figures: [Figure("total", try Amount.read(total))],
    })
    else => none
  }
}

pub fn make_trailer(_header: Text, trailer: Trailer) -> Text? {
  "T,{try trailer.sequence},{try trailer.figure("total")?.to_fixed(2)}"
}
