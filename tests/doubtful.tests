// Splits of batches whose trailers needn't repeat their numbers.

import ./payments { Format, expand, held, out, split, totals }

const unconfirmed = Format { batches_repeat_number: false }

test "a garbled number holds both sides of the break, and a resend pays them once" {
  garbled = split(expand("F,7 b,1,1.00 b,3,20.00 b,3,300.00 b,4,4.00 E,7,4,325.00"), unconfirmed)
  expect out(garbled) == expand("F,7 b,4,4.00 E,7,1,4.00")
  expect held(garbled) == "2-4 doubtful number, 5-7 doubtful number, 8-10 doubtful number"
  expect totals(garbled) == "1 for 4.00, 3 for 321.00"
  expect garbled.report.accepted("batch").size == 4

  resent =
    split(expand("F,7 b,1,1.00 b,2,20.00 b,3,300.00 b,4,4.00 E,7,4,325.00"), unconfirmed, "7/4")
  expect out(resent) == expand("F,7 b,1,1.00 b,2,20.00 b,3,300.00 E,7,3,321.00")
  expect held(resent) == "11-13 repeat of 7/4"
}
