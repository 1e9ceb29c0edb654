// A binary search, for the line and for a lock's queue.

// Returns how many items are ahead. All of those have to come before all of the others.
pub fn count_ahead<T>(queue: Deque<T>, is_ahead: fn(T) -> Bool) -> Size {
  claim result <= queue.size
  claim result == 0 or is_ahead(queue[result - 1])
  claim result == queue.size or not is_ahead(queue[result])

  var low: Size = 0, high: Size = queue.size
  while low < high {
    invariant high == queue.size or not is_ahead(queue[high])

    middle = (low + high) / 2
    if is_ahead(queue[middle]) { low = middle + 1 } else { high = middle }
  }

  low
}

test "the search matches a plain count" (numbers: List<u8>, sought: u8) {
  expect count_ahead(Deque.of(numbers.sorted()), number => number < sought)
    == numbers.count(number => number < sought)
}
