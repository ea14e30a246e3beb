// Once a Writer's call has failed, every later call fails with the same error.

import envelopes { WriteError, Writer }
import ./readme_format { classify, layout, make_trailer }

type Call = write(Text) | end_group

fn writer_after(lines: [Text]) -> Writer<Text> {
  var writer = Writer<Text>.new(layout(), classify, make_trailer)
  for line in lines { expect writer.write(line) == [line] }
  writer
}

fn error_of(edit writer: Writer<Text>, call: Call) -> WriteError? {
  {
    match call {
      :write(line) => _ = writer.write(line)
      :end_group => _ = writer.end_group()
    }
  } catch error {
    return error
  }

  none
}

fn expect_stopped(take writer: Writer<Text>, calls: [Call], first: WriteError) {
  for call in calls { expect error_of(edit writer, call) == first }
  expect writer.finish() fails WriteError(first)
}

test "after a wrong trailer, every call fails with that error" {
  var writer = writer_after(["H,1", "D,5.00"])
  first = try error_of(edit writer, :write("T,1,6.00"))
  expect "{first}"
    == "the output would be rejected: record 3, in the batch from record 1: "
      + "the trailer gives total as 6, but it's 5"
  expect_stopped(writer, [:end_group, :write("H,2")], first)
}

test "after a detail with no header, every call fails with that error" {
  var writer = writer_after([])
  first = try error_of(edit writer, :write("D,5.00"))
  expect "{first}"
    == "the output would be rejected: record 1, in the batch from record 1: the header is missing"
  expect_stopped(writer, [:end_group, :write("H,1")], first)
}

test "a trailer that couldn't be written stops the writer, even if the total would fit later" {
  var writer = writer_after(["H,1", "D,0.005"])
  first = try error_of(edit writer, each(Call.end_group, :write("H,2")))
  expect first is :unwritable(_)
  expect_stopped(writer, [:write("D,0.005"), :end_group, :write("H,2")], first)
}

// README.md gives this as the exception.
test "a variable that's used after finish holds a copy from before that call" {
  var writer = writer_after(["H,1", "D,0.001"])
  expect writer.finish() fails :unwritable(_)
  expect writer.write("D,0.009") == ["D,0.009"]
  expect writer.finish() == ["T,1,0.01"]
}
