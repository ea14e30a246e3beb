// Checks a damaged payment file, and then writes a new one that has only the accepted batches.
//
// A file runs from FH to FT, and a batch from BH to BT. Each P is a payment to an account.

import envelopes { Amount, Control, Figure, Header, Kind, Layout, Level, Trailer }

// The payment in batch 2 has been changed, and batch 3 has lost its trailer.
const received = """
  FH,ACME
  BH,1
  P,8801,120.50
  P,7702,79.50
  BT,1,2,200.00,6503
  BH,2
  P,6603,910.00
  BT,2,1,190.00,6603
  BH,3
  P,5504,15.25
  BH,4
  P,4405,0.10
  P,3306,0.20
  BT,4,2,0.30,7711
  FT,4,405.55
  """

fn payment_layout() -> Layout {
  total = Control("total", :sum("amount"))
  Layout([
    Level { name: "file", controls: [Control("batches", :groups("batch")), total] },
    Level {
      name: "batch",
      controls: [Control("count", :details), total, Control("hash", :hash("account", 4))],
      numbering: :ascending,
    },
  ])
}

fn classify(line: Text) -> Kind { parse(line) else :unreadable(line) }

fn parse(line: Str) -> Kind? {
  match line.split(',').list() {
    ["FH", _sender] => :header(Header { level: "file" })
    ["BH", number] => :header(Header { level: "batch", sequence: try number.to_int() })
    ["P", account, amount] =>
      :detail([try figure("account", account), try figure("amount", amount)])
    ["BT", number, count, total, hash] => :trailer(Trailer {
      level: "batch",
      sequence: try number.to_int(),
      figures: [try figure("count", count), try figure("total", total), try figure("hash", hash)],
    })
    ["FT", batches, total] => :trailer(Trailer {
      level: "file",
      figures: [try figure("batches", batches), try figure("total", total)],
    })
    else => none
  }
}

fn figure(name: Str, field: Str) -> Figure? { Figure(name, try Amount.read(field)) }

fn make_trailer(_header: Text, trailer: Trailer) -> Text? {
  total = try trailer.figure("total")?.to_fixed(2)
  if trailer.level == "file" { return "FT,{try trailer.figure("batches")},{total}" }
  "BT,{try trailer.sequence},{try trailer.figure("count")},{total},{try trailer.figure("hash")}"
}

// A batch is known by its sender and its number.
fn key_of(headers: [Text]) -> Text { headers.join(" ") }

// Files have no numbers, so this is only given a batch's header.
fn renumber(_header: Text, number: Int) -> Text? { "BH,{number}" }

fn main() {
  layout = payment_layout()
  lines: List<Text> = received.lines().map(line => "{line}")

  // A real program would load the keys of the batches that it has paid, and store the new ones. A
  // misspelled level would fail here and end the program, before an empty file was written.
  paid = Set<Text>()
  parts = envelopes.split(layout, lines, classify, make_trailer, "batch", key_of, paid, renumber)
  for discrepancy in parts.report.discrepancies { Console.print("{discrepancy}") }

  Console.print("\nThe accepted batches, in a file of their own:")
  for line in parts.records { Console.print(line) }
}
