// Splits with a limit on the units in one envelope.

import envelopes { LimitError, Owner, UnknownLevel }
import ./payments { Format, expand, held, numbers, out, passed, renumber, split, totals }

const five = expand("F,7 B,1,1.00 B,2,2.00 B,3,3.00 B,4,4.00 B,5,5.00 E,7,5,15.00")

const five_in_parts = expand(
  "F,7 B,1,1.00 B,2,2.00 E,7,2,3.00 F,7 B,3,3.00 B,4,4.00 E,7,2,7.00 F,7 B,5,5.00 E,7,1,5.00"
)

const all_five = "2-4 7/1, 5-7 7/2, 8-10 7/3, 11-13 7/4, 14-16 7/5"

test "a file with more batches than the limit goes out in parts, each full but the last" {
  parts = split(five, limit: 2)
  expect out(parts) == five_in_parts
  expect passed(parts) == all_five
  expect numbers(parts) == [(1, 1), (2, 2), (3, 3), (4, 4), (5, 5)]
  expect held(parts) == ""
  expect totals(parts) == "5 for 15.00, 0 for 0.00"
}

test "a file that's within the limit goes out as received" {
  limit: Int? = each(5, 6, Int.max_value(), none)
  expect out(split(five, limit: limit)) == five
}

const restarting = Format { files: :unique, batches: :consecutive_from(1) }

test "parts are numbered as siblings, and the batches in each start afresh" {
  parts = split(five, restarting, limit: 2)
  expect out(parts) == expand(
    "F,7 B,1,1.00 B,2,2.00 E,7,2,3.00 F,8 B,1,3.00 B,2,4.00 E,8,2,7.00 F,9 B,1,5.00 E,9,1,5.00"
  )
  expect passed(parts) == all_five
  expect numbers(parts) == [(1, 1), (2, 2), (3, 1), (4, 2), (5, 1)]
}

fn renumber_files_as(header: Text, number: Int, record: Text?) -> Text? {
  if header.starts_with("F") { record } else { renumber(header, number) }
}

test "a split fails if a part's number is refused, or reads back wrongly" {
  file = Owner { level: "file", start: 0 }
  expect split(
    five,
    restarting,
    renumberer: renumber_files_as(_, _, none),
    limit: 2,
  ) fails :refused(file, 8)
  expect split(
    five,
    restarting,
    renumberer: renumber_files_as(_, _, "F,8,1.00"),
    limit: 2,
  ) fails :misread(file, 8)
}

test "a split fails if a part's number would overflow" {
  records = expand("# F,9223372036854775807 B,1,1.00 B,2,2.00 E,9223372036854775807,2,3.00")
  expect split(records, restarting, limit: 1) fails :overflow(Owner { level: "file", start: 1 })
}

test "held batches take up no room" {
  parts = split(five.replace("T,4,4.00", "T,4,9.00"), keys: "7/2", limit: 2)
  expect out(parts) == expand("F,7 B,1,1.00 B,2,3.00 E,7,2,4.00 F,7 B,5,5.00 E,7,1,5.00")
  expect passed(parts) == "2-4 7/1, 8-10 7/3, 14-16 7/5"
  expect numbers(parts) == [(1, 1), (3, 2), (5, 5)]
  expect held(parts) == "5-7 repeat of 7/2, 11-13 rejected"
  expect totals(parts) == "3 for 9.00, 2 for 6.00"
}

test "two files never share a part, and the second is numbered after the first one's parts" {
  records = expand("F,7 B,1,1.00 B,2,2.00 B,3,3.00 E,7,3,6.00 F,8 B,1,4.00 E,8,1,4.00")
  parts = split(records, Format { files: :consecutive }, limit: 2)
  expect out(parts)
    == expand("F,7 B,1,1.00 B,2,2.00 E,7,2,3.00 F,8 B,3,3.00 E,8,1,3.00 F,9 B,1,4.00 E,9,1,4.00")
  expect parts.passed.map(unit => unit.key) == ["7/1", "7/2", "7/3", "8/1"]
}

test "a part's header goes out as received where its number fits, though the first part's didn't" {
  records = expand("F,02 B,1,1.00 B,2,2.00 E,2,2,3.00")
  expect out(split(records, Format { files: :consecutive_from(1) }, limit: 1))
    == expand("F,1 B,1,1.00 E,1,1,1.00 F,02 B,2,2.00 E,2,1,2.00")
}

const in_runs = Format { has_runs: true }

test "parts stay inside their run, which counts each of them" {
  expect out(split("R,1 {five} Z,1,1,15.00", in_runs, limit: 2))
    == "R,1 {five_in_parts} Z,1,3,15.00"
}

test "a limit counts the units, and not the groups inside them" {
  run = "R,1 {five} Z,1,1,15.00"
  expect out(split(run, in_runs, level: "file", limit: 2)) == run
}

test "a split fails for a limit below 1, whatever the records" {
  limit = each(0, -1, Int.min_value())
  expect split(each(five, ""), level: each("batch", "file"), limit: limit) fails :below_one(limit)
}

test "a split fails for a limit on the outermost level, whatever the records" {
  expect split(each(five, ""), level: "file", limit: 2) fails :outermost("file")
}

test "a level that the layout lacks is reported before a bad limit" {
  expect split(five, level: "bacth", limit: 0) fails UnknownLevel { name: "bacth" }
}

test "no part goes out if no batch passes" {
  expect split(five, keys: "7/1 7/2 7/3 7/4 7/5", limit: 2).records.is_empty()
}

test "a split fails rather than send a header's amount in each part" {
  (amount, total) = each(("100.00", "106.00"), ("-0.01", "5.99"))
  records = expand("F,6 B,1,1.00 E,6,1,1.00 F,7,{amount} B,1,1.00 B,2,2.00 B,3,3.00 E,7,3,{total}")
  format = Format { files: each(:unchecked, :unique) }
  expect split(records, format, limit: 2) fails :repeated_amount(
    Owner { level: "file", start: 5 },
    "amount",
  )
}

test "a header's amount is no obstacle if its file goes out whole" {
  records =
    expand("F,7,100.00 B,1,1.00 B,2,2.00 B,3,3.00 E,7,3,106.00 F,8 B,1,4 B,2,5 B,3,6 E,8,3,15")
  parts = split(records, keys: "7/1", limit: 2)
  expect out(parts) == expand(
    "F,7,100.00 B,2,2.00 B,3,3.00 E,7,2,105.00 F,8 B,1,4 B,2,5 E,8,2,9.00 F,8 B,3,6 E,8,1,6.00"
  )
  expect totals(parts) == "5 for 120.00, 1 for 1.00"
}

test "a header whose amount is zero goes out in each part" {
  parts = split(expand("F,7,0.00 B,1,1.00 B,2,2.00 E,7,2,3.00"), limit: 1)
  expect out(parts) == expand("F,7,0.00 B,1,1.00 E,7,1,1.00 F,7,0.00 B,2,2.00 E,7,1,2.00")
  expect totals(parts) == "2 for 3.00, 0 for 0.00"
}

test "a header's amount is no obstacle if its file passes nothing" {
  (first, second) = (expand("F,7,100.00 B,1,1.00 B,2,2.00"), expand("F,8 B,1,4.00 B,2,5.00"))
  parts = split("{first} E,7,2,999.00 {second} E,8,2,9.00", limit: 1)
  expect out(parts) == expand("F,8 B,1,4.00 E,8,1,4.00 F,8 B,2,5.00 E,8,1,5.00")
  expect held(parts) == "2-4 bad envelope, 5-7 bad envelope"
  expect totals(parts) == "2 for 9.00, 2 for 103.00"

  expect split("{first} E,7,2,103.00 {second} E,8,2,9.00", limit: 1) fails :repeated_amount(
    Owner { level: "file", start: 0 },
    "amount",
  )
}

// README.md warns of this.
test "a receiver may take the parts of one call for repeats" {
  format = Format { batches: :consecutive_from(1) }
  sent = out(split(expand("F,7 B,1,1.00 B,2,2.00 B,3,4.00 E,7,3,7.00"), format, limit: 2))
  expect sent == expand("F,7 B,1,1.00 B,2,2.00 E,7,2,3.00 F,7 B,1,4.00 E,7,1,4.00")

  received = split(sent, format)
  expect out(received) == expand("F,7 B,1,1.00 B,2,2.00 E,7,2,3.00")
  expect held(received) == "10-12 repeat of 7/1"
  expect totals(received) == "2 for 3.00, 1 for 4.00"
}

test "a refused limit says why" {
  expect "{LimitError.below_one(0)}" == "a limit has to be at least 1, but it's 0"
  expect "{LimitError.outermost("file")}"
    == "a limit needs an envelope, but nothing stands around a file"
  expect "{LimitError.repeated_amount(Owner { level: "file", start: 4 }, "fee")}"
    == "the file from record 5 can't go out in parts, since each would repeat its header's fee"
}
