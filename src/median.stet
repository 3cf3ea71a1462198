// Returns the middle value, or halfway between the middle two. Unlike a mean, it stays put when a
// few of the values are wrong, however wrong they are.
pub fn median(values: [Int]) -> Int? {
  claim (result is none) == values.is_empty()
  claim if result is some(middle) {
    values.count(value => value <= middle) * 2 >= values.size
      and values.count(value => value >= middle) * 2 >= values.size
  }

  if values.is_empty() { return none }
  in_order = values.sorted()
  low = in_order[(in_order.size - 1) / 2]
  high = in_order[in_order.size / 2]
  Int((i128(low) + i128(high)) / 2)
}

// **Outliers.** If most of the values are in a range, so is the median, whatever the others are.
pub proof fn majority_decides(values: [Int], low: Int, high: Int) {
  require values.count(value => low <= value <= high) * 2 > values.size

  claim median(values) is some(middle) and low <= middle <= high
}

expect median([]) is none
expect median([9_000, 1, 2]) == 2
expect median([10, -500, 20, 9_000]) == 15
