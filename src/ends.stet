// Keeps the first `n` and the last `n` items of a sequence whose length isn't known in advance.
// Items are overwritten in place, so the buffers inside them are allocated only once.

pub type Ends<T, n> { items: List<T> = [], pub readonly seen: Size = 0 }

pub fn Ends.new<T, n>() -> Ends<T, n> { Ends {} }

pub fn Ends.clear<T, n>(edit self) { @seen = 0 }

// Makes room for another item, which `newest` then returns. The caller has to overwrite that,
// since it may still hold an earlier one.
pub fn Ends.advance<T, n>(edit self, blank: fn() -> T) {
  if @position(@seen) == @items.size { @items.push(blank()) }
  @seen += 1
}

pub fn Ends.newest<T, n>(self) -> edit T {
  require @seen > 0

  @items[@position(@seen - 1)]
}

// How many items are gone from the middle.
pub fn Ends.dropped<T, n>(self) -> Int { max(@seen - 2 * n, 0) }

pub fn Ends.head<T, n>(self) -> [T] { @items[..min(@seen, n)] }

// The kept items that come after the head, in order.
pub fn Ends.tail<T, n>(self) -> List<read T> {
  var tail = List<read T>()
  for index in max(n, @seen - n)..@seen { tail.push(@items[@position(index)]) }
  tail
}

fn Ends.position<T, n>(self, index: Size) -> Size {
  if index < n { index } else { n + index % n }
}
