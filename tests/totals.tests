import envelopes { Amount, Checker, Control, Figure, Header, Kind, Level, Trailer }
import ./sample { check, classify, layout_of, levels, messages, verdicts }

test "a sound file is accepted at every level" {
  report = check("""
    file; batch; pay 0.1; pay 0.2; /batch count=2 total=0.30; # note
    ; batch; /batch count=0 total=0; /file batches=2 total=0.3; # padding
    """)

  expect report.is_clean()
  expect verdicts(report) == "batch 1..5, batch 6..8, file 0..9"
  expect report.accepted("batch")[0].total("total") == Amount.read("0.3")
  expect report.accepted("batch")[0].total("batches") is none
}

test "a wrong total rejects its batch and the file, but not the next batch" {
  report = check("""
    file; batch; pay 5; /batch count=1 total=5.000000000000000001;
    batch; pay 2; /batch count=1 total=2; /file batches=2 total=7
    """)

  expect verdicts(report) == "!batch 1..4, batch 4..7, !file 0..8"
  expect messages(report) == [
    "record 4, in the batch from record 2: the trailer gives total as 5.000000000000000001, but it's 5",
  ]

  expect report.rejected("batch").map(batch => batch.discrepancies) == [report.discrepancies]
  expect report.rejected("file").map(file => file.discrepancies) == [report.discrepancies]
}

test "a file's totals come from the details, and not from its batches' trailers" {
  report = check("file; batch; pay 5; /batch count=1 total=6; /file batches=1 total=6")
  expect report.discrepancies.map(each => each.owner?.level else "") == ["batch", "file"]
}

test "a wrong file trailer leaves its batches accepted" {
  report = check("file; batch; pay 5; /batch count=1 total=5; /file batches=2 total=5")
  expect verdicts(report) == "batch 1..4, !file 0..5"
}

test "a header's amounts count toward its own group" {
  expect check("file pay=1; batch pay=2; pay 4; /batch count=1 total=6; /file batches=1 total=7")
    .is_clean()
}

test "names that the layout lacks are discrepancies" {
  report = check("file; batch; fee 1; box; /box; /batch count=1 total=0; /file batches=1 total=0")
  expect report.discrepancies.map(each => each.problem)
    == [:unknown_amount("fee"), :unknown_level("box"), :unknown_level("box")]
  expect verdicts(report) == "!batch 1..6, !file 0..7"
  expect messages(report)[1] == "record 4, in the batch from record 2: no level is named box"
}

test "an amount that the layout lacks is charged to its header's own group" {
  report = check("file; batch fee=1; /batch count=0 total=0; /file batches=1 total=0")
  expect verdicts(report) == "!batch 1..3, !file 0..4"
  expect messages(report)
    == ["record 2, in the batch from record 2: no control adds up the amount fee"]
}

test "an amount that no group around it adds up goes unchecked" {
  only_batches_sum: List<Level> = [
    Level { name: "file", controls: [Control("batches", :groups("batch"))], allows_details: true },
    Level { name: "batch", controls: [Control("total", :sum("amount"))] },
  ]

  one = Amount.of_int(1)
  records: List<Kind> = [
    :header(Header { level: "file", amounts: [Figure("amount", Amount.of_int(500))] }),
    :detail([Figure("amount", Amount.of_int(900))]),
    :header(Header { level: "batch" }),
    :detail([Figure("amount", one)]),
    :trailer(Trailer { level: "batch", figures: [Figure("total", one)] }),
    :trailer(Trailer { level: "file", figures: [Figure("batches", one)] }),
  ]

  report = envelopes.check(layout_of(only_batches_sum), records, record => record)
  expect report.is_clean()
  expect verdicts(report) == "batch 2..5, file 0..6"
  expect report.accepted("batch")[0].total("total") == one
}

test "a batch's verdict comes with its trailer, before the stream ends" {
  var checker = Checker(layout_of(levels()))
  for record in ["file", "batch", "pay 1"] { expect checker.push(classify(record)).is_empty() }
  expect checker.push(classify("/batch count=1 total=1")).map(batch => batch.is_accepted())
    == [true]
  expect verdicts(checker.finish()) == "!file 0..4"
}

test "totals are exact beyond an Int and down to the 18th place, and a hash keeps its sign" {
  controls: List<Control> = [
    Control("sum", :sum("pay")),
    Control("short", :hash("pay", 2)),
    Control("long", :hash("pay", 255)),
  ]

  sum = "-18446744073709551616.000000000000000001"
  body = "file; pay -9223372036854775808; pay -0.000000000000000001; pay -9223372036854775808"
  file: List<Level> = [Level { name: "file", controls }]
  expect check("{body}; /file sum={sum} short=-16.000000000000000001 long={sum}", file).is_clean()
  expect messages(check("{body}; /file sum=0 short=-16 long={sum}", file)).size == 2
}

test "a total is found by its whole name" {
  controls: List<Control> = [Control("debits", :details), Control("debit", :sum("pay"))]
  group = check("file; pay 5; /file debits=1 debit=5", [Level { name: "file", controls }]).groups[0]
  trailer = Trailer { level: "file", figures: group.totals }

  (name, value) = each(("debits", "1"), ("debit", "5"), ("deb", ""), ("debits2", ""))
  expect group.total(name) == Amount.read(value)
  expect trailer.figure(name) == Amount.read(value)
}
