import ./amount { Amount }

fn figure(name: Str, cents: Int) -> Figure { Figure(name, Amount.of_units(cents, 2)) }

fn problems(declared: [Figure]) -> List<Text> {
  compare(declared, [figure("debit", 150), figure("credit", 0)]).map(problem => "{problem}")
}

test "figures may come in any order" {
  expect problems([figure("credit", 0), figure("debit", 150)]).is_empty()
}

test "a cent is a mismatch, even if the figure is also stated correctly" {
  expect problems([figure("debit", 150), figure("debit", 151), figure("credit", 0)])
    == ["the trailer gives debit as 1.51, but it's 1.5"]
}

test "a figure that's left out isn't taken for zero" {
  expect problems([figure("debit", 150), figure("credti", 0)]) == [
    "the trailer doesn't give credit",
    "the trailer gives credti, which isn't a control of its level",
  ]
}
