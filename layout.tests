fn level(name: Str, measures: [Measure] = []) -> Level {
  Level { name, controls: measures.map(measure => Control("{measure}", measure)) }
}

test "a layout knows its depths and the amounts that it adds up" {
  layout = Layout([
    level("file", [:groups("batch"), :sum("debit")]),
    level("batch", [:sum("debit"), :hash("account", 10)]),
  ])

  expect layout.depth_of("file") == 0 and layout.depth_of("batch") == 1
  expect layout.depth_of("box") is none
  expect layout.amount_names == ["debit", "account"]
}

test "details belong in the innermost level, and in those that allow them" {
  layout = Layout([Level { name: "a", allows_details: true }, level("b"), level("c")])
  expect layout.holds_details(0) and not layout.holds_details(1) and layout.holds_details(2)
}

test "a layout that makes no sense is refused" {
  expect Layout([]) fails :no_levels
  expect Layout([level("file"), level("file")]) fails :repeated_level("file")
  expect Layout([level("file", [:details, :details])]) fails :repeated_control("details")
}

test "a level can only count the levels inside it" {
  name = each("file", "batch", "box")
  expect Layout([level("file"), level("batch", [:groups(name)])]) fails :not_an_inner_level(_)
}

fn refusal(levels: List<Level>) -> Text {
  _ = Layout(levels) catch e { return "{e}" }
  "accepted"
}

test refusal {
  []                                   => "a layout needs at least one level"
  [level("a"), level("b"), level("a")] => "two levels are named a"
  [level("a", [:details, :records, :details])] => "two controls of one level are named details"
  [level("a", [:groups("b")])]         => "a control counts b, which isn't a level further in"
}
