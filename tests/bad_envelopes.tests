// Splits of envelopes whose headers no trailer confirms.

import ./payments { expand, held, out, split, totals }

const second_file = "F,8,50.00 B,1,2.00 E,8,9,52.00"

test "a wrong total holds a file whose header has an amount, even zero, and a wrong count doesn't" {
  (amount, in_all) = each(("900.00", "901.00"), ("0.00", "1.00"))
  parts = split(expand("F,7,{amount} B,1,1.00 E,7,1,101.00 {second_file}"))
  expect out(parts) == expand("F,8,50.00 B,1,2.00 E,8,1,52.00")
  expect held(parts) == "2-4 bad envelope"
  expect totals(parts) == "1 for 52.00, 1 for {in_all}"
}
