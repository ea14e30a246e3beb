import ./kind { Figure, Header, Trailer }
import ./layout { Control, Level }

fn cash(cents: Int) -> List<Figure> { [Figure("cash", Amount.of_units(cents, 2))] }

// Measures a file that comes after other records, which mustn't be counted.
fn measured(measure: Measure, has_header: Bool = true) -> Text {
  layout = Layout([
    Level { name: "file", controls: [Control("total", :sum("cash"))] },
    Level { name: "batch" },
  ]) catch e {
    panic("{e}")
  }

  var tally = Tally(layout)
  tally.add(layout, :header(Header { level: "batch", amounts: cash(999) }))
  tally.add(layout, :detail(cash(999)))
  before = tally

  if has_header { tally.add(layout, :header(Header { level: "file" })) }
  body: List<Kind> = [
    :header(Header { level: "batch", amounts: cash(10_000) }),
    :detail(cash(2_550)),
    :filler,
    :detail(cash(-25) + cash(1)),
    :trailer(Trailer { level: "batch", figures: cash(777) }),
  ]

  for kind in body { tally.add(layout, kind) }
  "{tally.measure(layout, before, has_header, measure)}"
}

test measured {
  :details         => "2"
  :records         => "6"
  :inner_records   => "4"
  :blocks(6)       => "1"
  :blocks(5)       => "2"
  :groups("batch") => "1"
  :sum("cash")     => "125.26"
  :hash("cash", 2) => "25.26"
}

test "a lost header doesn't throw the counts off" {
  measure = each(Measure.records, :inner_records)
  expect measured(measure, has_header: false) == measured(measure)
}
