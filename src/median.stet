// Returns the middle value, or halfway between the middle two. Unlike a mean, it stays put when a
// few of the values are wrong, however wrong they are.
pub fn median(values: [Int]) -> Int? {
  if values.is_empty() { return none }
  in_order = values.sorted()
  low = in_order[(in_order.size - 1) / 2]
  high = in_order[in_order.size / 2]
  Int((i128(low) + i128(high)) / 2)
}

expect median([]) is none
expect median([9_000, 1, 2]) == 2
expect median([10, -500, 20, 9_000]) == 15
