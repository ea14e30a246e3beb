// Shows that the levels and controls can describe real formats, on files that were totaled by hand.

import decimal { Places }
import envelopes { Amount, Control, Figure, Header, Kind, Level, Trailer }
import ./sample { layout_of }

fn figure(name: Str, field: Str, places: Places = 0) -> Figure? {
  Figure(name, try Amount.read_units(field, places))
}

fn x12(segment: Str) -> Kind? {
  fields = segment.split('*').list()
  header = match fields {
    ["ISA", ..] => Header { level: "ISA", sequence: fields.get(13)?.to_int() }
    ["GS", ..] => Header { level: "GS", sequence: fields.get(6)?.to_int() }
    ["ST", ..] => Header { level: "ST", sequence: fields.get(2)?.to_int() }
    ["IEA", count, number] => return x12_trailer("ISA", count, number)
    ["GE", count, number] => return x12_trailer("GS", count, number)
    ["SE", count, number] => return x12_trailer("ST", count, number)
    else => return :detail([])
  }

  :header(header)
}

fn x12_trailer(level: Str, count: Str, number: Str) -> Kind? {
  :trailer(Trailer { level, sequence: try number.to_int(), figures: [try figure("count", count)] })
}

test "X12 counts segments and groups, and repeats control numbers" {
  layout = layout_of([
    Level { name: "ISA", controls: [Control("count", :groups("GS"))], numbering: :unique },
    Level { name: "GS", controls: [Control("count", :groups("ST"))], numbering: :unique },
    Level { name: "ST", controls: [Control("count", :records)], numbering: :unique },
  ])

  segments = """
    ISA*00**00**ZZ*SENDER*ZZ*RECEIVER*270107*0900*U*00401*000000905*0*P*>
    GS*PO*SENDER*RECEIVER*20270107*0900*17*X*004010
    ST*850*0002
    BEG*00*SA*1001**20270107
    PO1*1*10*EA*9.25
    SE*4*0002
    ST*850*0001
    BEG*00*SA*1002**20270107
    SE*3*0001
    GE*2*17
    IEA*1*000000905
    """.lines()

  expect envelopes.check(layout, segments, each => x12(each) else :unreadable(each)).is_clean()
}

// This has only the fields of a NACHA file that its controls involve.
fn nacha(line: Str) -> Kind? {
  match line.words().list() {
    ["1"] => :header(Header { level: "file" })
    ["5", number] => :header(Header { level: "batch", sequence: try number.to_int() })
    ["6", code, routing, cents] => :detail([
      try figure("routing", routing),
      try figure(if code == "27" { "debit" } else { "credit" }, cents, 2),
    ])
    ["7"] => :detail([])
    ["8", count, hash, debit, credit, number] => :trailer(Trailer {
      level: "batch",
      sequence: try number.to_int(),
      figures: try nacha_totals(count, hash, debit, credit),
    })
    ["9", batches, blocks, count, hash, debit, credit] => {
      var figures = try nacha_totals(count, hash, debit, credit)
      figures.extend([try figure("batches", batches), try figure("blocks", blocks)])
      :trailer(Trailer { level: "file", figures })
    }
    ["9999999999"] => :filler
    else => none
  }
}

fn nacha_totals(count: Str, hash: Str, debit: Str, credit: Str) -> List<Figure>? {
  [
    try figure("count", count),
    try figure("hash", hash),
    try figure("debit", debit, 2),
    try figure("credit", credit, 2),
  ]
}

test "NACHA has a hash that overflows its field, a block count and padding" {
  controls: List<Control> = [
    Control("count", :details),
    Control("hash", :hash("routing", 10)),
    Control("debit", :sum("debit")),
    Control("credit", :sum("credit")),
  ]

  file_controls = controls + [Control("batches", :groups("batch")), Control("blocks", :blocks(10))]
  layout = layout_of([
    Level { name: "file", controls: file_controls },
    Level { name: "batch", controls, numbering: :ascending },
  ])

  text = "1\n5 0000001\n"
    + "6 27 99000000 0000000150\n".repeat(101)
    + """
      6 22 02100002 0000012345
      7
      8 000103 0001100002 000000015150 000000012345 0000001
      9 000001 000011 00000103 0001100002 000000015150 000000012345

      """
    + "9999999999\n".repeat(3)

  expect envelopes
    .check(layout, text.lines(), each => nacha(each) else :unreadable(each))
    .is_clean()
}
