// Which damage makes a bad envelope, and so holds its units, and which doesn't.

import envelopes { Amount, Control, Figure, Header, Held, Kind, Level, Split, Trailer }
import ./noted_lines { Line, classify, lines_of }
import ./payments { Format, expand, held, out, passed, split, totals }

test "a lost or mismatched file header holds its batches, and a wrong total doesn't" {
  parts = split(expand("B,1,1.00 E,6,1,1.00 F,7 B,1,2.00 E,9,1,2.00 F,8 B,1,4.00 ??? E,8,1,99.00"))
  expect out(parts) == expand("F,8 B,1,4.00 E,8,1,4.00")
  expect passed(parts) == "11-13 8/1"
  expect held(parts) == "1-3 bad envelope, 6-8 bad envelope, 14-14 stray"
  expect totals(parts) == "1 for 4.00, 2 for 3.00"
}

test "a file is a bad envelope if it lacks a number, or its header has an unknown amount" {
  records = each("F, H,1 T,1,0 E,,1,0", "F,7 H,1 T,1,0 E,,1,0", "F,7,1? H,1 T,1,0 E,7,1,0")
  expect held(split(records, Format { files: :ascending })) == "2-3 bad envelope"
}

test "the same damage to a stray or a sibling doesn't make a bad envelope" {
  format = Format { files_allow_details: true }
  parts = split("F,7 D,1? H, T,,0 H,1 T,2,0 T,3,0 H,4 T,4,0 E,7,3,0", format)
  expect passed(parts) == "8-9 7/4"
  expect held(parts) == "2-2 stray, 3-4 rejected, 5-6 rejected, 7-7 rejected"
}

const second_file = "F,8,50.00 B,1,2.00 E,8,9,52.00"

test "a wrong total holds a file whose header has an amount, even zero, and a wrong count doesn't" {
  (amount, in_all) = each(("900.00", "901.00"), ("0.00", "1.00"))
  parts = split(expand("F,7,{amount} B,1,1.00 E,7,1,101.00 {second_file}"))
  expect out(parts) == expand("F,8,50.00 B,1,2.00 E,8,1,52.00")
  expect held(parts) == "2-4 bad envelope"
  expect totals(parts) == "1 for 52.00, 1 for {in_all}"
}

test "a wrong total holds nothing if the header has no amount" {
  expect passed(split(expand("F,7 B,1,1.00 E,7,1,101.00 {second_file}"))) == "2-4 7/1, 7-9 8/1"
}

test "a total that's left out holds a file whose header has an amount" {
  expect held(split(expand("F,7,100.00 B,1,1.00 E,7,1"))) == "2-4 bad envelope"
  expect held(split(expand("F,7 B,1,1.00 E,7,1"))) == ""
}

const three_names: List<Text> = ["debit", "credit", "fee"]

fn figure(name: Str, value: Int) -> Figure { Figure(name, Amount.of_int(value)) }

// A file whose header has a fee of 5, around a batch with a debit of 1 and a credit of 2.
fn file_stating(debit: Int, credit: Int, fee: Int) -> List<Kind> {
  figures: List<Figure> = [figure("debit", debit), figure("credit", credit), figure("fee", fee)]
  [
    :header(Header { level: "file", sequence: 7, amounts: [figure("fee", 5)] }),
    :header(Header { level: "batch", sequence: 1 }),
    :detail([figure("debit", 1), figure("credit", 2)]),
    :trailer(Trailer { level: "batch", sequence: 1 }),
    :trailer(Trailer { level: "file", sequence: 7, figures }),
  ]
}

fn split_with_three_totals(kinds: [Kind]) -> Split<Line> {
  levels: List<Level> = [
    Level { name: "file", controls: three_names.map(name => Control(name, :sum(name))) },
    Level { name: "batch", numbering: :consecutive },
  ]

  noted_lines.split(levels, lines_of(kinds), depth: 1, keys: Set())
}

test "a header's amount is confirmed by the totals of its own name, however many others are wrong" {
  confirmed = split_with_three_totals(file_stating(debit: 9, credit: 9, fee: 5))
  expect confirmed.held.is_empty()
  expect confirmed.records.map(classify) == file_stating(debit: 1, credit: 2, fee: 5)

  misstated = split_with_three_totals(file_stating(debit: 1, credit: 2, fee: 9))
  expect misstated.held == [Held { start: 1, end: 4, reason: :bad_envelope }]
  expect misstated.records.is_empty()
}

test "a file's own total confirms its amount, whatever the run's says" {
  records = expand("R,1 F,7,100.00 B,1,1.00 E,7,1,101.00 Z,1,1,999.00")
  expect passed(split(records, Format { has_runs: true })) == "3-5 1/7/1"
}

const totalled_by_runs = Format { has_runs: true, files_have_totals: false }

test "if files have no totals, the run's decides" {
  file = expand("R,1 F,7,900.00 B,1,1.00 E,7,1")
  expect held(split("{file} Z,1,1,101.00", totalled_by_runs)) == "3-5 bad envelope"
  expect out(split("{file} Z,1,1,901.00", totalled_by_runs)) == "{file} Z,1,1,901.00"
}

test "of two outer trailers that total a header's amount, the nearer decides" {
  controls: List<Control> = [Control("fee", :sum("fee"))]
  levels: List<Level> = [
    Level { name: "day", controls },
    Level { name: "run", controls },
    Level { name: "file" },
    Level { name: "batch" },
  ]

  (in_run, in_day) = (each(5, 9), each(5, 9))
  kinds: List<Kind> = [
    :header(Header { level: "day" }),
    :header(Header { level: "run" }),
    :header(Header { level: "file", amounts: [figure("fee", 5)] }),
    :header(Header { level: "batch" }),
    :trailer(Trailer { level: "batch" }),
    :trailer(Trailer { level: "file" }),
    :trailer(Trailer { level: "run", figures: [figure("fee", in_run)] }),
    :trailer(Trailer { level: "day", figures: [figure("fee", in_day)] }),
  ]

  parts = noted_lines.split(levels, lines_of(kinds), depth: 3, keys: Set())
  expect parts.held
    == if in_run == 5 { [] } else { [Held { start: 3, end: 5, reason: :bad_envelope }] }
}

test "a run's wrong total holds only the files in it whose headers have amounts" {
  files = expand("F,7,9 B,1,1 E,7,1 F,8 B,1,1 E,8,1")
  parts = split("R,1 {files} Z,1,2,3 R,2 {files} Z,2,2,11", totalled_by_runs)
  expect held(parts) == "3-5 bad envelope"
}

test "an amount that no trailer around it has to total stays unchecked" {
  records = expand("F,7,900.00 B,1,1.00 E,7,1")
  expect out(split(records, Format { files_have_totals: false })) == records
}

// README.md gives this as the cost.
test "one changed detail holds every batch of a file whose header has an amount" {
  parts = split(expand("F,7,100.00 B,1,1.00 H,2 D,9.00 T,2,2.00 B,3,3.00 E,7,3,106.00"))
  expect held(parts) == "2-4 bad envelope, 5-7 rejected, 8-10 bad envelope"
}

// README.md gives this as a limit.
test "an envelope's wrong total doesn't hold a unit for the unit's own amount" {
  parts =
    split(expand("R,1 F,7,900.00 B,1,1.00 E,7,1 Z,1,1,101.00"), totalled_by_runs, level: "file")
  expect out(parts) == expand("R,1 F,7,900.00 B,1,1.00 E,7,1 Z,1,1,901.00")
}

test "a file that has lost its trailer passes nothing, so a resend pays each batch once" {
  merged = split(expand("F,7 B,1,1.00 B,1,10.00 B,2,20.00"))
  expect merged.records.is_empty() and merged.passed.is_empty()
  expect held(merged) == "2-4 bad envelope, 5-7 bad envelope, 8-10 bad envelope"
  expect totals(merged) == "0 for 0.00, 3 for 31.00"
  expect merged.report.accepted("batch").size == 3

  resent = expand("F,7 B,1,1.00 E,7,1,1.00 F,8 B,1,10.00 B,2,20.00 E,8,2,30.00")
  expect out(split(resent)) == resent
}

test "a transfer that's cut off and starts again passes each batch once" {
  restarted = expand("F,7 B,1,5.00 H,2 D,6.00 F,7 B,1,5.00 B,2,6.00 E,7,2,11.00")
  parts = split(restarted, Format { files: each(:unchecked, :unique) })
  expect out(parts) == expand("F,7 B,1,5.00 B,2,6.00 E,7,2,11.00")
  expect passed(parts) == "8-10 7/1, 11-13 7/2"
  expect held(parts) == "2-4 bad envelope, 5-6 rejected"
  expect totals(parts) == "2 for 11.00, 2 for 11.00"
}

test "a run that has lost its trailer holds the batches of its whole files" {
  (file, format) = each(
    ("F,7,100.00 B,1,1.00 E,7,1,101.00", Format { has_runs: true }),
    ("F,7,900.00 B,1,1.00 E,7,1", totalled_by_runs),
    ("F,7 B,1,1.00 E,7,1,1.00", Format { has_runs: true }),
  )
  expect held(split(expand("R,1 {file}"), format)) == "3-5 bad envelope"
}

// README.md gives this as a limit.
test "when a file's trailer and the next one's header are lost, only a number can show it" {
  merged = expand("F,7 B,1,1 B,2,2")
  expect held(split("{merged} E,8,1,2")) == "2-4 bad envelope, 5-7 bad envelope"
  expect out(split("{merged} E,7,1,2")) == "{merged} E,7,2,3.00"
}
