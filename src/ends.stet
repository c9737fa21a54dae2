// Keeps the first `n` and the last `n` items of a sequence whose length isn't known in advance.

const n = 3

// How many items there have been, except that it steps back by `n` in place of reaching `3 * n`.
type Progress = u8 where it < 3 * n

// For each Progress: where the next item goes, and the Progress after that.
const positions: [u8; 3 * n] = [0, 1, 2, 3, 4, 5, 3, 4, 5]
const successors: [Progress; 3 * n] = [1, 2, 3, 4, 5, 6, 7, 8, 6]

pub type Ends<T> { progress: Progress = 0, items: [T; 2 * n] }

pub fn Ends.new<T: Plain>(blank: T) -> Ends<T> { Ends { items: [blank; 2 * n] } }

pub inline fn Ends.clear<T>(edit self) { @progress = 0 }

pub inline fn Ends.push<T: Plain>(edit self, item: T) {
  @items[positions[@progress]] = item
  @progress = successors[@progress]
}

pub inline fn Ends.prefetch<T>(self) { @items.prefetch(positions[@progress]) }

// There has to be one.
pub inline fn Ends.newest<T>(self) -> edit T { @items[positions[@progress - 1]] }

pub fn Ends.head<T>(self) -> [T] { @items[..min(@progress, n)] }

// The kept items that come after the head, in order.
pub fn Ends.tail<T: Plain>(self) -> List<T> {
  var tail = List<T>()
  for index in max(n, Int(@progress) - n)..@progress { tail.push(@items[positions[index]]) }
  tail
}

// All the kept items, in no useful order.
pub fn Ends.kept<T>(self) -> edit [T] { @items[..min(@progress, 2 * n)] }
