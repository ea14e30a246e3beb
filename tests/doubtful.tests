// Splits of units whose trailers needn't repeat their numbers.

import envelopes { Numbering }
import ./payments { Format, expand, held, out, passed, split, totals }

const unconfirmed = Format { batches_repeat_number: false }

fn numbered(batches: Numbering) -> Format { Format { ..unconfirmed, batches } }

test "a garbled number holds both sides of the break, and a resend pays them once" {
  garbled = split(expand("F,7 b,1,1.00 b,3,20.00 b,3,300.00 b,4,4.00 E,7,4,325.00"), unconfirmed)
  expect out(garbled) == expand("F,7 b,4,4.00 E,7,1,4.00")
  expect held(garbled) == "2-4 doubtful number, 5-7 doubtful number, 8-10 doubtful number"
  expect totals(garbled) == "1 for 4.00, 3 for 321.00"
  expect garbled.report.accepted("batch").size == 4

  resent =
    split(expand("F,7 b,1,1.00 b,2,20.00 b,3,300.00 b,4,4.00 E,7,4,325.00"), unconfirmed, "7/4")
  expect out(resent) == expand("F,7 b,1,1.00 b,2,20.00 b,3,300.00 E,7,3,321.00")
  expect held(resent) == "11-13 repeat of 7/4"
}

test "among ascending batches, a number that's too high is held with the next" {
  parts = split(expand("F,7 b,1,1 b,2,1 b,9,1 b,4,1 b,5,1 E,7,5,5"), numbered(:ascending))
  expect held(parts) == "8-10 doubtful number, 11-13 doubtful number"
  expect passed(parts) == "2-4 7/1, 5-7 7/2, 14-16 7/5"
}

test "among unique batches, just those that share a number are held, and not as repeats" {
  records = expand("F,7 b,1,1 b,4,1 b,3,1 b,4,1 b,5,1 E,7,5,5")
  parts = split(records, numbered(:unique), keys: each("", "7/4"))
  expect held(parts) == "5-7 doubtful number, 11-13 doubtful number"
  expect passed(parts) == "2-4 7/1, 8-10 7/3, 14-16 7/5"
}

test "a number that its trailer gives isn't in doubt" {
  parts = split(expand("F,7 B,1,1.00 b,3,1.00 b,4,1.00 E,7,3,3.00"), unconfirmed)
  expect held(parts) == "5-7 doubtful number"
  expect out(parts) == expand("F,7 B,1,1.00 b,2,1.00 E,7,2,2.00")
  expect passed(parts) == "2-4 7/1, 8-10 7/4"
}

test "of three unique batches with one number, only the one whose trailer gives it passes" {
  parts = split(expand("F,7 b,4,1 B,4,2 b,4,3 E,7,3,6"), numbered(:unique))
  expect held(parts) == "2-4 doubtful number, 8-10 doubtful number"
  expect passed(parts) == "5-7 7/4"
}

test "a rejected sibling's number casts doubt too, past siblings that have none" {
  format = numbered(each(:unique, :ascending, :consecutive, :consecutive_from(1)))
  parts = split(expand("F,7 b,1,1 H, T,,0 T,,0 H,1 T,,9 E,7,3,1"), format)
  expect held(parts) == "2-4 doubtful number, 5-6 rejected, 7-7 rejected, 8-9 rejected"
}

test "a first batch is in doubt if it lacks the required number" {
  parts = split(expand("F,7 b,2,1 b,3,1 E,7,2,2"), numbered(:consecutive_from(1)))
  expect held(parts) == "2-4 doubtful number"
}

test "a break in one file casts no doubt on another's batches" {
  records = expand("F,7 b,2,1 E,7,1,1 F,8 b,2,1 b,2,1 E,8,2,2 F,9 b,2,1 E,9,1,1")
  parts = split(records, numbered(each(:unique, :ascending, :consecutive)))
  expect held(parts) == "7-9 doubtful number, 10-12 doubtful number"
}

test "a bad envelope comes before a doubtful number" {
  parts = split(expand("F,7 b,1,1 b,3,1 E,8,2,2"), unconfirmed)
  expect held(parts) == "2-4 bad envelope, 5-7 bad envelope"
}

test "a file's number is only in doubt when files are the units" {
  records = expand("F,1 B,1,1.00 E,,1,1.00 F,3 B,1,2.00 E,,1,2.00 F,4 B,1,4.00 E,,1,4.00")
  format = Format { files: :consecutive, files_repeat_number: false }
  files = split(records, format, level: "file")
  expect held(files) == "1-5 doubtful number, 6-10 doubtful number"
  expect out(files) == expand("F,4 B,1,4.00 E,,1,4.00")

  batches = split(records, format)
  expect held(batches) == ""
  expect passed(batches) == "2-4 1/1, 7-9 3/1, 12-14 4/1"
  expect out(batches)
    == expand("F,1 B,1,1.00 E,,1,1.00 F,2 B,1,2.00 E,,1,2.00 F,3 B,1,4.00 E,,1,4.00")
}

test "batches in doubt take up no room under a limit" {
  records = expand("F,7 b,1,1.00 b,9,2.00 b,3,4.00 b,4,8.00 b,5,16.00 E,7,5,31.00")
  parts = split(records, numbered(:ascending), limit: 2)
  expect out(parts) == expand("F,7 b,1,1.00 b,4,8.00 E,7,2,9.00 F,7 b,5,16.00 E,7,1,16.00")
  expect held(parts) == "5-7 doubtful number, 8-10 doubtful number"
  expect totals(parts) == "3 for 25.00, 2 for 6.00"
}

// README.md gives this as a limit.
test "a number that breaks no rule is taken on trust" {
  parts = split(expand("F,7 b,1,1 b,9,1 E,7,2,2"), numbered(each(:unchecked, :unique, :ascending)))
  expect passed(parts) == "2-4 7/1, 5-7 7/9"
}
