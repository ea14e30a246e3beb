// Whatever a record is and however it's wrong, it has to cost about as much after many batches as
// after a few. This compares the two for each numbering, between batches and inside one.

import envelopes {
  Amount, Checker, Control, Figure, Header, Kind, Layout, Level, Numbering, Trailer,
}

const few = 100
const many = 100_000

// Work that grew with the batches would be hundreds of times as slow.
const most_times_slower = 20

// Any less is too close to the clock's own step to compare.
const shortest_time = 50us

fn header(level: Str, sequence: Int?) -> Kind { :header(Header { level, sequence }) }

fn trailer(level: Str, sequence: Int?) -> Kind { :trailer(Trailer { level, sequence }) }

fn after_batches(numbering: Numbering, count: Int) -> Checker {
  controls: List<Control> = [Control("total", :sum("pay"))]
  var checker = Checker(Layout([
    Level { name: "file", controls, allows_details: true },
    Level { name: "batch", numbering },
  ]))

  _ = checker.push(header("file", 7))
  for number in 1..=count {
    _ = checker.push(header("batch", number))
    _ = checker.push(trailer("batch", number))
  }

  checker
}

// Returns the best of several tries, since a busy machine can hold up any one of them.
fn time_to_push(checker: Checker, records: [Kind]) -> Duration {
  var stream = copy checker, best = 1h
  for _ in 0..5 {
    began = Clock.monotonic()
    for _ in 0..200 {
      for record in records { _ = stream.push(record) }
    }

    best = min(best, Clock.monotonic() - began)
  }

  best
}

pub fn compare_times() {
  records: List<Kind> = [
    header("batch", 1),
    header("batch", none),
    header("crate", 1),
    trailer("batch", 1),
    trailer("batch", 2),
    trailer("crate", 1),
    :detail([Figure("pay", Amount.of_int(1))]),
    :detail([Figure("other", Amount.of_int(1))]),
    :unreadable("junk"),
    :filler,
  ]

  for numbering in [Numbering.unchecked, :unique, :ascending, :consecutive, :consecutive_from(1)] {
    (short, long) = (after_batches(numbering, few), after_batches(numbering, many))
    for index, record in records {
      shapes: List<List<Kind>> = [[record], [header("batch", 1), record, trailer("batch", 1)]]
      for shape in shapes {
        (early, late) = (time_to_push(short, shape), time_to_push(long, shape))
        if late > max(early, shortest_time) * most_times_slower {
          Console.print("With {numbering} batches, record {index} took {early}, and later {late}.")
          panic("the time for a record grows with the batches before it")
        }
      }
    }
  }
}
