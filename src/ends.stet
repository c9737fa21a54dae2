// Keeps the first `n` and the last `n` items of a sequence whose length isn't known in advance.

const n = 3

pub type Ends<T> { items: [T; 2 * n], pub readonly seen: Size = 0 }

pub fn Ends.new<T: Plain>(blank: T) -> Ends<T> { Ends { items: [blank; 2 * n] } }

pub inline fn Ends.clear<T>(edit self) { @seen = 0 }

pub inline fn Ends.push<T: Plain>(edit self, item: T) {
  @items[position(@seen)] = item
  @seen += 1
}

pub inline fn Ends.newest<T>(self) -> edit T {
  require @seen > 0

  @items[position(@seen - 1)]
}

pub fn Ends.head<T>(self) -> [T] { @items[..min(@seen, n)] }

// The kept items that come after the head, in order.
pub fn Ends.tail<T: Plain>(self) -> List<T> {
  var tail = List<T>()
  for index in max(n, @seen - n)..@seen { tail.push(@items[position(index)]) }
  tail
}

// All the kept items, in no useful order.
pub fn Ends.kept<T>(self) -> edit [T] { @items[..min(@seen, 2 * n)] }

inline fn position(index: Size) -> Size { min(index, n + index % n) }
