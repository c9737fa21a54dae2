// What a name's hash leaves out.

must not panic

import ./styles { blanks, hex_digits, name_padding }
import ./xxh64

// An address is `0x` and hex digits, along with a `+` or `@` just before them and any blanks before
// that. So `step +0x4c` is `step`.
pub fn take_out(name: [u8]) -> List<u8> {
  claim result == without_addresses(name)

  var left = List<u8>(), piece_start: Size = 0, at: Size = 0
  while at < name.size {
    invariant piece_start == 0 or name.get(piece_start) != '0'
    invariant every earlier in piece_start..at - 1 { not is_address(name, earlier) }
    invariant left + without_addresses(name[piece_start..]) == without_addresses(name)

    x = at + name[at..].find_or_end('x')
    if x == name.size { break }
    at = name.skip(x + 1, hex_digits)
    if at == x + 1 or x <= piece_start or name[x - 1] != '0' { continue }

    var piece_end = x - 1
    if piece_end > piece_start {
      before = name[piece_end - 1]
      if before.is_letter() or before.is_digit() { continue }  // as in Grid10x10
      if before is '+' | '@' { piece_end -= 1 }
    }

    proof address_ends_piece(name, piece_start, x - 1)
    left.extend(name[piece_start..piece_end].trim_end_chars(blanks))
    piece_start = at
  }

  prove next_address(name[piece_start..], 0) is none
  left.extend(name[piece_start..])
  left
}

// Takes what `take_out` returned.
pub fn trim(joined: [u8]) -> [u8] { joined.trim_start_chars(blanks).trim_end_chars(name_padding) }

pub spec fn hash_without_addresses(name: [u8]) -> u64 { hash_as_written(left_of(name)) }

pub spec fn left_of(name: [u8]) -> [u8] {
  without_addresses(name).trim_start_chars(blanks).trim_end_chars(name_padding)
}

// The pieces of a name that lie between its addresses, joined up.
pub spec fn without_addresses(name: [u8]) -> [u8] {
  decreases name.size

  at = next_address(name, 0) else return name
  without_lead(name[..at]) + without_addresses(name[name.skip(at + 2, hex_digits)..])
}

pub spec fn is_address(name: [u8], at: Int) -> Bool {
  0 <= at
    and at + 2 < name.size
    and name[at] == '0'
    and name[at + 1] == 'x'
    and hex_digits.has(name[at + 2])
    and (at == 0 or not (name[at - 1].is_letter() or name[at - 1].is_digit()))
}

pub spec fn next_address(name: [u8], start: Int) -> Int? {
  decreases name.size - start
  claim if result is some(at) { at >= start and is_address(name, at) }
  claim every at in start..(result else name.size) { not is_address(name, at) }

  if start >= name.size { return none }
  if is_address(name, start) { start } else { next_address(name, start + 1) }
}

// An address takes one sign from the end of the piece before it, and then any blanks.
pub spec fn without_lead(piece: [u8]) -> [u8] {
  piece[..piece.size - Int(piece.last() is some('+' | '@'))].trim_end_chars(blanks)
}

// Only a proof's lists can have more than 2^48 items.
pub spec fn hash_as_written(name: [u8]) -> u64 {
  if 0 < name.size <= 1 << 48 { xxh64.hash(name, 0) } else { 0 }
}

proof fn address_ends_piece(name: [u8], start: Int, at: Int) {
  require 0 <= start <= at, is_address(name, at)
  require start == 0 or name[start] != '0'
  require every earlier in start..at { not is_address(name, earlier) }
  claim without_addresses(name[start..])
    == without_lead(name[start..at]) + without_addresses(name[name.skip(at + 2, hex_digits)..])
}

// An address can be changed to any other, wherever it is in a name. It begins at `at` in both.
pub proof fn digits_are_ignored(first: [u8], second: [u8], at: Int) {
  require is_address(first, at), is_address(second, at)
  require first[..at] == second[..at]
  require first[first.skip(at + 2, hex_digits)..] == second[second.skip(at + 2, hex_digits)..]
  decreases at
  claim without_addresses(first) == without_addresses(second)

  earliest = next_address(first, 0) else at
  prove next_address(second, 0) == earliest
  if earliest < at {
    // The byte before an address isn't a digit, so an earlier one ends by then.
    prove earliest + 2 < at and not hex_digits.has(first[at - 1])
    end = first.skip(earliest + 2, hex_digits)
    (rest, other) = (first[end..], second[end..])
    digits_are_ignored(rest, other, at - end)
  }
}

// A name has the same hash with an address as without, wherever it is and whatever else is in it.
// The address begins at `at`, and `name[start..at]` is the blanks and the sign that go with it.
pub proof fn address_is_ignored(name: [u8], start: Int, at: Int) {
  require is_address(name, at), 0 <= start <= at
  require every k in start..at {
    blanks.has(name[k]) or (k == at - 1 and name[k] is '+' | '@')
  }

  require name.get(start - 1) is not some(' ' | '\t')
  require start < at or name.get(start - 1) is not some('+' | '@')

  // A `0` and an `x` that meet could be read as another address.
  spec end = name.skip(at + 2, hex_digits)

  require name.get(start - 1) != '0' or name.get(end) != 'x'

  decreases at

  claim without_addresses(name) == without_addresses(name[..start] + name[end..])
  claim hash_without_addresses(name) == hash_without_addresses(name[..start] + name[end..])

  joined = name[..start] + name[end..]
  earliest = next_address(name, 0) else at
  if earliest < at {
    next = name.skip(earliest + 2, hex_digits)
    prove earliest + 2 < at and not hex_digits.has(name[at - 1])
    prove next <= start
    prove next_address(joined, 0) == earliest
    rest = name[next..]
    address_is_ignored(rest, start - next, at - next)
  } else {
    prove without_lead(name[..at]) == name[..start]
    plain_start_is_kept(joined, start)
  }
}

proof fn plain_start_is_kept(name: [u8], size: Int) {
  require 0 <= size <= name.size, every k in 0..size { not is_address(name, k) }
  require name.get(size - 1) is not some(' ' | '\t'), name.get(size) != '0'
  claim without_addresses(name) == name[..size] + without_addresses(name[size..])

  rest = name[size..]
  if next_address(name, 0) is some(at) {
    prove without_lead(name[..at]) == name[..size] + without_lead(rest[..at - size])
  }
}

// Whether no `0x` begins in `bytes[start..end]`.
pub spec fn has_no_0x(bytes: [u8], start: Int, end: Int) -> Bool {
  every at in start..end { bytes.get(at) != '0' or bytes.get(at + 1) != 'x' }
}

pub proof fn plain_name_is_one_piece(name: [u8]) {
  require has_no_0x(name, 0, name.size), name.size > 0
  require not blanks.has(name[0]), not name_padding.has(name[name.size - 1])
  claim left_of(name) == name
}

// For a name whose only address is at its end, and has a sign, as `+0x4c` does.
pub proof fn last_address_is_ignored(name: [u8], size: Int) {
  require 0 <= size, size + 3 < name.size, has_no_0x(name, 0, size + 1), not blanks.has(name[0])
  require name[size] is '+' | '@', name[size + 1] == '0', name[size + 2] == 'x'
  require every at in size + 3..name.size { hex_digits.has(name[at]) }
  claim left_of(name) == name[..size].trim_end_chars(name_padding)
}
