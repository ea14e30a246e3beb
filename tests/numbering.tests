import envelopes { Level, Numbering }
import ./sample { check, messages, verdicts }

fn numbered(repeats_sequence: Bool = true) -> List<Level> {
  [
    Level { name: "file", numbering: :ascending },
    Level { name: "batch", numbering: :consecutive_from(1), repeats_sequence },
  ]
}

fn files(numbering: Numbering) -> List<Level> { [Level { name: "file", numbering }] }

test "numbers start again in each enclosing group" {
  report = check(
    """
      file 10; batch 1; /batch 1; batch 2; /batch 2; /file 10;
      file 20; batch 1; /batch 1; /file 20
      """,
    numbered(),
  )

  expect report.is_clean()
  expect report.accepted("batch").map(batch => batch.sequence else 0) == [1, 2, 1]
}

test "a lost or repeated batch rejects the file, and none of its batches" {
  next = each(1, 3)
  report = check("file 1; batch 1; /batch 1; batch {next}; /batch {next}; /file 1", numbered())
  expect verdicts(report) == "batch 1..3, batch 3..5, !file 0..6"
  expect messages(report)
    == ["record 4, in the file from record 1: the batch numbered {next} is out of sequence after 1"]
}

test "when several batches are sent again, only the first of them is out of sequence" {
  batches = "batch 1; /batch 1; batch 2; /batch 2"
  report = check("file 1; {batches}; {batches}; /file 1", numbered())
  expect verdicts(report) == "batch 1..3, batch 3..5, batch 5..7, batch 7..9, !file 0..10"
  expect messages(report)
    == ["record 6, in the file from record 1: the batch numbered 1 is out of sequence after 2"]
}

test "when a transfer starts again, its batches aren't compared with the first try's" {
  levels: List<Level> = [Level { name: "file" }, Level { name: "batch", numbering: :unique }]
  report = check("file; batch 1; /batch 1; file; batch 1; /batch 1; /file", levels)
  expect verdicts(report) == "batch 1..3, !file 0..3, batch 4..6, file 3..7"
  expect messages(report) == ["record 4, in the file from record 1: the trailer is missing"]
}

test "a number that's garbled into the next batch's doesn't reject that batch" {
  report = check("file 1; batch 2; /batch 1; batch 2; /batch 2; /file 1", numbered())
  expect verdicts(report) == "!batch 1..3, batch 3..5, !file 0..6"
  expect messages(report) == [
    "record 2, in the file from record 1: the batch numbered 2 can't be the first",
    "record 3, in the batch from record 2: the header's number is 2, but the trailer's is 1",
    "record 4, in the file from record 1: the batch numbered 2 is out of sequence after 2",
  ]
}

test "outermost groups that are out of order are charged to the stream" {
  report = check("file 2; /file 2; file 1; /file 1", numbered())
  expect verdicts(report) == "file 0..2, file 2..4"
  expect messages(report) == ["record 3: the file numbered 1 is out of sequence after 2"]
}

test "a numbered level's header needs a number" {
  numbering = each(Numbering.unique, :ascending, :consecutive, :consecutive_from(1))
  expect messages(check("file; /file", files(numbering)))
    == ["record 1, in the file from record 1: the header has no sequence number"]
}

test "a trailer may leave the number out only if its level says so, and can never get it wrong" {
  expect messages(check("file 1; batch 1; /batch; /file 1", numbered()))
    == ["record 3, in the batch from record 2: the header's number is 1, but the trailer's is none"]
  expect check("file 1; batch 1; /batch; /file 1", numbered(false)).is_clean()
  expect not check("file 1; batch 1; /batch 2; /file 1", numbered(false)).is_clean()
}

test "a control number that's used twice is reported, however far apart the two are" {
  records = "file 7; /file 7; file 3; /file 3; file 7; /file 7"
  expect messages(check(records, files(:unique)))
    == ["record 5: the file numbered 7 is out of sequence after 3"]
  expect check(records, files(:unchecked)).is_clean()
}

test "a number only has to be unique among its siblings" {
  levels: List<Level> = [Level { name: "file" }, Level { name: "batch", numbering: :unique }]
  batch = "batch 7; /batch 7"
  expect check("file; {batch}; /file; file; {batch}; /file", levels).is_clean()
  expect verdicts(check("file; {batch}; {batch}; /file", levels))
    == "batch 1..3, batch 3..5, !file 0..6"
}

test "a rejected group has its header's number, so that the sender can be told" {
  report = check("file 1; batch 1; /batch 9; batch 2; batch 3; /batch 3; /batch 4", numbered())
  expect report.rejected("batch").map(batch => batch.sequence) == [1, 2, none]
  expect report.rejected("file").map(file => file.sequence) == [1]
}

test "a trailer that has lost its header isn't also charged with a wrong number" {
  expect messages(check("file 1; /batch 1; /file 1", numbered()))
    == ["record 2, in the batch from record 2: the header is missing"]
}
