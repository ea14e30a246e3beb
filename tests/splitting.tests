import envelopes { Trailer, UnknownLevel, WriteError }
import ./payments { Format, classify, held, key_of, lines, out, passed, split }
import ./sample { messages }

const damaged = "F,7 H,1 D,5.00 T,1,5.00 H,2 D,9.00 T,2,6.00 H,3 D,7.00 T,3,7.00 E,7,3,18.00"
const corrected = "F,7 H,1 D,5.00 T,1,5.00 H,2 D,6.00 T,2,6.00 H,3 D,7.00 T,3,7.00 E,7,3,18.00"

const restarted =
  "F,7 H,1 D,5.00 T,1,5.00 H,2 D,6.00 F,7 H,1 D,5.00 T,1,5.00 H,2 D,6.00 T,2,6.00 E,7,2,11.00"

const with_balances =
  "F,7,100.00 # D,20.00 H,1 # D,3.00 T,1,3.00 E,7,1,123.00 F,8,50.00 E,8,0,50.00 #"

test "a rejected batch is held, and the others pass" {
  parts = split(damaged, Format { batches: :ascending })
  expect out(parts) == "F,7 H,1 D,5.00 T,1,5.00 H,3 D,7.00 T,3,7.00 E,7,2,12.00"
  expect passed(parts) == "2-4 7/1, 8-10 7/3"
  expect held(parts) == "5-7 rejected"
  expect messages(parts.report) == [
    "record 7, in the batch from record 5: the trailer gives total as 6, but it's 9",
    "record 11, in the file from record 1: the trailer gives total as 18, but it's 21",
  ]
}

test "when the file is resent, only the corrected batch passes" {
  parts = split(corrected, keys: "7/1 7/3")
  expect out(parts) == "F,7 H,2 D,6.00 T,2,6.00 E,7,1,6.00"
  expect passed(parts) == "5-7 7/2"
  expect held(parts) == "2-4 repeat of 7/1, 8-10 repeat of 7/3"
  expect parts.report.is_clean() and parts.report.accepted("batch").size == 3
}

test "a split in which nothing passes is no failure" {
  parts = split(corrected, keys: "7/1 7/2 7/3")
  expect parts.records.is_empty() and parts.passed.is_empty()
  expect held(parts) == "2-4 repeat of 7/1, 5-7 repeat of 7/2, 8-10 repeat of 7/3"
}

test "a transfer that's cut off and starts again passes each batch once" {
  parts = split(restarted)
  expect out(parts) == "F,7 H,1 D,5.00 T,1,5.00 E,7,1,5.00 F,7 H,2 D,6.00 T,2,6.00 E,7,1,6.00"
  expect passed(parts) == "2-4 7/1, 11-13 7/2"
  expect held(parts) == "5-6 rejected, 8-10 repeat of 7/1"
}

test "a lost or mismatched file header holds its batches, and a wrong total doesn't" {
  parts = split(
    "H,1 D,1.00 T,1,1.00 E,6,1,1.00 F,7 H,1 D,2.00 T,1,2.00 E,9,1,2.00 "
      + "F,8 H,1 D,4.00 T,1,4.00 ??? E,8,1,99.00"
  )

  expect out(parts) == "F,8 H,1 D,4.00 T,1,4.00 E,8,1,4.00"
  expect passed(parts) == "11-13 8/1"
  expect held(parts) == "1-3 bad envelope, 6-8 bad envelope, 14-14 stray"
}

test "a file is a bad envelope if it lacks a number, or its header has an unknown amount" {
  records = each("F, H,1 T,1,0 E,,1,0", "F,7 H,1 T,1,0 E,,1,0", "F,7,1? H,1 T,1,0 E,7,1,0")
  expect held(split(records, Format { files: :ascending })) == "2-3 bad envelope"
}

test "the same damage to a stray or a sibling doesn't make a bad envelope" {
  format = Format { files_allow_details: true }
  parts = split("F,7 D,1? H, T,,0 H,1 T,2,0 T,3,0 H,4 T,4,0 E,7,3,0", format)
  expect passed(parts) == "8-9 7/4"
  expect held(parts) == "2-2 stray, 3-4 rejected, 5-6 rejected, 7-7 rejected"
}

test "a unit is held for the first reason that applies, and doesn't use up its key" {
  twice = "F,7 H,1 T,1,9 H,1 T,1,0 E,9,2,0 F,7 H,1 T,1,9 H,1 T,1,0 E,7,2,0"
  expect passed(split(twice)) == "10-11 7/1"
  expect held(split(twice, keys: "7/1"))
    == "2-3 rejected, 4-5 bad envelope, 8-9 rejected, 10-11 repeat of 7/1"
}

test "keys match exactly, and come from the headers as they were received" {
  parts = split("F,7 H,1 T,1,0 H,01 T,1,0", Format { batches: :unchecked }, keys: "7 7/ 7/10 07/1")
  expect passed(parts) == "2-3 7/1, 4-5 7/01"
}

test "a detail in a file is a stray, and filler and an empty file aren't" {
  parts = split(with_balances, Format { files_allow_details: true })
  expect out(parts) == "F,7,100.00 H,1 # D,3.00 T,1,3.00 E,7,1,103.00"
  expect passed(parts) == "4-7 7/1"
  expect held(parts) == "3-3 stray"
}

test "files can be the units" {
  parts = split(with_balances, Format { files_allow_details: true }, level: "file")
  expect out(parts) + " #" == with_balances
  expect passed(parts) == "1-8 7, 9-10 8"
  expect held(parts) == ""
}

test "each stray is listed, wherever it stands" {
  expect held(split("??? X F,7 X H,1 T,1,0 E,7,1,0 # ???"))
    == "1-1 stray, 2-2 stray, 4-4 stray, 9-9 stray"
}

test "a split fails for a level that the layout lacks" {
  expect split(each(damaged, ""), level: "bacth") fails UnknownLevel { name: "bacth" }
}

fn make_faulty(_header: Text, _trailer: Trailer, record: Text?) -> Text? { record }

test "a split fails if a trailer is refused, or is made wrongly" {
  record: Text? = each(none, "E,7,3,99.00")
  layout = Format {}.layout()
  expect envelopes.split(
    layout,
    lines(corrected),
    classify,
    make_faulty(_, _, record),
    "batch",
    key_of,
    Set(),
  ) fails WriteError(_)
}

test "a split of no records succeeds, with a report that isn't clean" {
  parts = split("")
  expect parts.records.is_empty() and parts.passed.is_empty() and parts.held.is_empty()
  expect not parts.report.is_clean()
}
