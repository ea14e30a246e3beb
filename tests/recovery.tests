import envelopes
import ./payments { Format, expand, lines }
import ./sample { check, levels, messages, verdicts }

const good_batch = "batch; pay 2; /batch count=1 total=2"

test "a batch without a trailer ends at the next batch's header" {
  report = check("file; batch; pay 5; {good_batch}; /file batches=2 total=7")
  expect verdicts(report) == "!batch 1..3, batch 3..6, !file 0..7"
  expect messages(report) == ["record 4, in the batch from record 2: the trailer is missing"]
}

test "a batch without a trailer ends at the file's trailer" {
  report = check("file; {good_batch}; batch; pay 5; /file batches=2 total=7")
  expect verdicts(report) == "batch 1..4, !batch 4..6, !file 0..7"
}

test "a file's header ends every group that's open" {
  report = check("file; batch; pay 5; file; {good_batch}; /file batches=1 total=2")
  expect verdicts(report) == "!batch 1..3, !file 0..3, batch 4..7, file 3..8"
}

test "a stream that's cut short keeps the batches that were complete" {
  report = check("file; {good_batch}; batch; pay 5")
  expect verdicts(report) == "batch 1..4, !batch 4..6, !file 0..6"
  expect messages(report) == [
    "record 7, in the batch from record 5: the trailer is missing",
    "record 7, in the file from record 1: the trailer is missing",
  ]
}

test "a group without a trailer has the totals that one should have stated" {
  report = check("file; batch; pay 5; pay 0.5; batch; pay 2")
  expect report.groups.map(group => group.totals.map(it => "{it.name}={it.value}").join(" "))
    == ["count=2 total=5.5", "count=1 total=2", "batches=2 total=7.5"]
}

test "a trailer is needed even by a level that has no controls" {
  var bare = levels()
  for edit level in bare { level.controls = [] }
  expect verdicts(check("file; batch; batch; /batch; /file", bare))
    == "!batch 1..2, batch 2..4, !file 0..5"
}

test "details that have lost their header make a rejected batch of their own" {
  report = check("file; {good_batch}; pay 5; /batch count=1 total=5; {good_batch}")
  expect verdicts(report) == "batch 1..4, !batch 4..6, batch 6..9, !file 0..9"
  expect messages(report)[0] == "record 5, in the batch from record 5: the header is missing"
}

test "a repeated trailer doesn't reach back to its batch" {
  report = check("file; {good_batch}; /batch count=1 total=2; /file batches=1 total=2")
  expect verdicts(report) == "batch 1..4, !batch 4..5, !file 0..6"
}

test "a detail that's garbled into an outer header or trailer doesn't spoil later batches" {
  garbled = each("file", "/file batches=1 total=0")
  report = check("file; batch; {garbled}; /batch count=1 total=5; {good_batch}; /file")
  expect report.accepted("batch").map(batch => (batch.start, batch.end)) == [(4, 7)]
  expect report.accepted("file").is_empty()
}

test "an unreadable record is charged to the innermost group, or to the stream" {
  report = check("file; batch; pay x; /batch count=0 total=0; pay y; /file batches=1 total=0; pay")
  expect report.discrepancies.map(each => each.owner?.level else "") == ["batch", "file", ""]
  expect messages(report)[2] == `record 7: the record is unreadable: " pay"`
}

test "a level may hold details beside its groups" {
  var mixed = levels()
  mixed[0].allows_details = true
  records = "file; pay 1; {good_batch}; pay 4; /file batches=1 total=7"
  expect check(records, mixed).is_clean()
  expect verdicts(check(records)) == "!batch 1..2, batch 2..5, !batch 5..6, !file 0..7"
}

test "a stream with nothing in it isn't clean" {
  expect messages(check("#; #")) == ["record 3: there are no records"]
}

// README.md warns of this.
test "a batch that has lost its header isn't in its file's count of batches" {
  records = lines(expand("F,7 B,1,1.00 D,2.00 T,2,2.00 E,7,2,3.00"))
  report = envelopes.check(Format {}.layout(), records, payments.classify)
  expect verdicts(report) == "batch 1..4, !batch 4..6, !file 0..7"
  expect messages(report) == [
    "record 5, in the batch from record 5: the header is missing",
    "record 7, in the file from record 1: the trailer gives batches as 2, but it's 1",
  ]
}
