// Splits of files of batches. The cases of bad envelopes, doubtful numbers and limits are in
// bad_envelopes.tests, doubtful.tests and limited.tests.

import envelopes { Owner, RenumberError, UnknownLevel, WriteError }
import ./payments { Format, expand, held, numbers, out, passed, split, totals }
import ./sample { make_faulty, messages }

const damaged = expand("F,7 B,1,5.00 H,2 D,9.00 T,2,6.00 B,3,7.00 E,7,3,18.00")
const corrected = expand("F,7 B,1,5.00 B,2,6.00 B,3,7.00 E,7,3,18.00")

const with_balances =
  "F,7,100.00 # D,20.00 H,1 # D,3.00 T,1,3.00 E,7,1,123.00 F,8,50.00 E,8,0,50.00 #"

test "a rejected batch is held, and the others pass" {
  parts = split(damaged)
  expect out(parts) == expand("F,7 B,1,5.00 B,2,7.00 E,7,2,12.00")
  expect numbers(parts) == [(1, 1), (3, 2)]
  expect passed(parts) == "2-4 7/1, 8-10 7/3"
  expect held(parts) == "5-7 rejected"
  expect totals(parts) == "2 for 12.00, 1 for 9.00"
  expect messages(parts.report) == [
    "record 7, in the batch from record 5: the trailer gives total as 6, but it's 9",
    "record 11, in the file from record 1: the trailer gives total as 18, but it's 21",
  ]
}

test "when the file is resent, only the corrected batch passes" {
  parts = split(corrected, keys: "7/1 7/3")
  expect out(parts) == expand("F,7 B,2,6.00 E,7,1,6.00")
  expect passed(parts) == "5-7 7/2"
  expect held(parts) == "2-4 repeat of 7/1, 8-10 repeat of 7/3"
  expect totals(parts) == "1 for 6.00, 2 for 12.00"
  expect parts.report.is_clean() and parts.report.accepted("batch").size == 3
}

test "a split in which nothing passes is no failure" {
  parts = split(corrected, keys: "7/1 7/2 7/3")
  expect parts.records.is_empty() and parts.passed.is_empty()
  expect held(parts) == "2-4 repeat of 7/1, 5-7 repeat of 7/2, 8-10 repeat of 7/3"
  expect totals(parts) == "0 for 0.00, 3 for 18.00"
}

test "a unit is held for the first reason that applies, and doesn't use up its key" {
  twice = "F,7 H,1 T,1,9 H,1 T,1,0 E,9,2,0 F,7 H,1 T,1,9 H,1 T,1,0 E,7,2,0"
  expect passed(split(twice)) == "10-11 7/1"
  expect held(split(twice, keys: "7/1"))
    == "2-3 rejected, 4-5 bad envelope, 8-9 rejected, 10-11 repeat of 7/1"
}

test "keys match exactly, and come from the headers as they were received" {
  parts = split("F,7 H,1 T,1,0 H,01 T,1,0 E,7,2,0", keys: "7 7/ 7/10 07/1")
  expect passed(parts) == "2-3 7/1, 4-5 7/01"
}

test "a detail in a file is a stray, and filler and an empty file aren't" {
  parts = split(with_balances, Format { files_allow_details: true })
  expect out(parts) == "F,7,100.00 H,1 # D,3.00 T,1,3.00 E,7,1,103.00"
  expect passed(parts) == "4-7 7/1"
  expect held(parts) == "3-3 stray"
  expect totals(parts) == "1 for 103.00, 1 for 70.00"
}

test "files can be the units" {
  parts = split(with_balances, Format { files_allow_details: true }, level: "file")
  expect out(parts) + " #" == with_balances
  expect passed(parts) == "1-8 7, 9-10 8"
  expect held(parts) == ""
  expect totals(parts) == "2 for 173.00, 0 for 0.00"
}

test "an amount that no control adds up is in neither sum" {
  parts = split("F,7 H,1 D,5? D,2 T,1,2 E,7,1,2")
  expect totals(parts) == "0 for 0.00, 2 for 2.00"
  expect parts.held_totals.sum(each("other", "total", "amoun")) is none
}

test "each stray is listed, wherever it stands" {
  expect held(split("??? X F,7 X H,1 T,1,0 E,7,1,0 # ???"))
    == "1-1 stray, 2-2 stray, 4-4 stray, 9-9 stray"
}

test "a split fails for a level that the layout lacks" {
  expect split(each(damaged, ""), level: "bacth") fails UnknownLevel { name: "bacth" }
}

test "a split fails if a trailer is refused, or is made wrongly" {
  record: Text? = each(none, "T,2,99.00", "E,7,3,99.00")
  expect split(damaged, trailer_maker: make_faulty(_, _, record)) fails WriteError(_)
}

test "a split of no records succeeds, with a report that isn't clean" {
  parts = split("")
  expect parts.records.is_empty() and parts.passed.is_empty() and parts.held.is_empty()
  expect not parts.report.is_clean()
  expect totals(parts) == "0 for 0.00, 0 for 0.00"
}

test "a first batch takes its level's required first number, and keeps its key" {
  parts = split(corrected, Format { batches: :consecutive_from(1) }, keys: "7/1 7/3")
  expect out(parts) == expand("F,7 B,1,6.00 E,7,1,6.00")
  expect passed(parts) == "5-7 7/2" and numbers(parts) == [(2, 1)]
}

test "an envelope is renumbered too, and its units keep their keys" {
  records = expand("F,7 B,1,5.00 H,2 D,6.00 E,7,2,11.00 F,7 B,1,5.00 B,2,6.00 E,7,2,11.00")
  parts = split(records, Format { files: :unique })
  expect out(parts) == expand("F,7 B,1,5.00 E,7,1,5.00 F,8 B,2,6.00 E,8,1,6.00")
  expect passed(parts) == "2-4 7/1, 12-14 7/2"
}

const shuffled = "F,7 H,4 T,4,0 H,9 T,9,0 H,6 T,6,0 H,10 T,10,0 H,15 T,15,0 E,7,5,0"

test "ascending batches are only renumbered where they don't fit" {
  parts = split(shuffled, Format { batches: :ascending })
  expect out(parts)
    == "F,7 H,4 T,4,0 H,9 T,9,0 H,10 T,10,0.00 H,11 T,11,0.00 H,15 T,15,0 E,7,5,0.00"
  expect numbers(parts) == [(4, 4), (9, 9), (6, 10), (10, 11), (15, 15)]
  expect parts.passed.map(unit => unit.key) == ["7/4", "7/9", "7/6", "7/10", "7/15"]
}

fn always(_header: Text, _number: Int, record: Text?) -> Text? { record }

test "unique batches keep their numbers, so nothing asks for a new one" {
  parts = split(shuffled, Format { batches: :unique }, renumberer: always(_, _, none))
  expect out(parts) == shuffled + ".00"
  expect numbers(parts) == [(4, 4), (9, 9), (6, 6), (10, 10), (15, 15)]
}

test "a repeated unique number becomes one more than the greatest, and not the last" {
  parts =
    split("F,7 H,9 T,9,0 H,4 T,4,0 H,04 T,4,0 H,10 T,10,0 E,7,4,0", Format { batches: :unique })
  expect numbers(parts) == [(9, 9), (4, 4), (4, 10), (10, 11)]
}

test "a renumbered unit keeps all that's inside it" {
  parts =
    split(expand("F,7,1 # B,5,2 # E,7,1,3"), Format { files: :consecutive_from(1) }, level: "file")
  expect out(parts) == expand("F,1,1 # B,5,2 # E,1,1,3.00")
}

test "a split fails if a new number is refused" {
  expect split(damaged, renumberer: always(_, _, none)) fails :refused(
    Owner { level: "batch", start: 7 },
    2,
  )
}

test "a split fails if a renumbered header reads back as anything else" {
  record: Text? = each("H,3", "H,4", "H,", "F,2", "#", "???")
  expect split(damaged, renumberer: always(_, _, record)) fails :misread(
    Owner { level: "batch", start: 7 },
    2,
  )
}

test "a split fails if renumbering changes a header's amount" {
  record: Text? = each("F,1", "F,1,99.00")
  format = Format { files: :consecutive_from(1), files_allow_details: true }
  expect split(with_balances, format, renumberer: always(_, _, record)) fails :misread(
    Owner { level: "file", start: 0 },
    1,
  )
}

test "a split fails if a new number would overflow" {
  records = "F,7 H,9223372036854775807 T,9223372036854775807,0 H,1 T,1,0 E,7,2,0"
  expect split(records, Format { batches: :ascending }) fails :overflow(Owner {
    level: "batch",
    start: 3,
  })
}

test "a failure to renumber names the group, counting records from 1" {
  group = Owner { level: "batch", start: 7 }
  expect "{RenumberError.overflow(group)}"
    == "the batch from record 8 needs a new number, but that would overflow"
  expect "{RenumberError.refused(group, 2)}"
    == "the batch from record 8 can't be given the number 2"
  expect "{RenumberError.misread(group, 2)}"
    == "the batch from record 8 doesn't read back as its old header with the number 2"
}

// README.md gives these two as limits.
test "a file header's amount goes out again with a corrected batch" {
  parts = split(expand("F,7,100 B,1,1 B,2,2 E,7,2,103"), keys: "7/1")
  expect out(parts) == expand("F,7,100 B,2,2 E,7,1,102.00")
  expect totals(parts) == "1 for 102.00, 1 for 1.00"
}

test "an added batch passes, and only the report shows it" {
  parts = split(expand("F,7 B,1,1.00 B,2,2.00 B,9,4.00 E,7,2,3.00"))
  expect out(parts) == expand("F,7 B,1,1.00 B,2,2.00 B,3,4.00 E,7,3,7.00")
  expect held(parts) == "" and parts.report.discrepancies.size == 3
}
