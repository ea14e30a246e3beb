fn out_of_sequence(numbering: Numbering, numbers: [Int]) -> List<Int> {
  var run = Run(), refused = List<Int>()
  for number in numbers {
    if not run.advance(numbering, number) { refused.push(number) }
  }

  refused
}

test out_of_sequence {
  :unchecked, [2, 2, 1]                            => []
  :unique, [7, 3, 9, 7]                            => [7]
  :ascending, [3, 9, 9, 4, 5]                      => [9, 4]
  :consecutive, [7, 8, 10, 11]                     => [10]
  :consecutive, [Int.max_value(), Int.min_value()] => [Int.min_value()]
  :consecutive_from(1), [1, 2, 2, 3]               => [2]
  :consecutive_from(1), [2, 3]                     => [2]
}
