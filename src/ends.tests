test "the first and last items are kept, whatever was there before" {
  var ends = Ends<Int>(0)
  for size in [each(0, 2, 20), each(0..12)] {
    ends.clear()
    items = List.filled_by(size, n => 100 * size + n)
    for item in items {
      ends.push(item)
      expect ends.newest() == item
    }

    head = items.first_items(3)
    tail = items[head.size..].last_items(3)
    expect ends.head() == head and ends.tail() == tail
    expect ends.kept().sorted() == head + tail
  }
}
