// What a name's hash leaves out. This is only used in proofs.

import ./styles { blanks, hex_digits }
import ./xxh64

// Hashes the pieces of a name that lie between its addresses, starting from `hash`.
pub spec fn hash_without_addresses(name: [u8], hash: u64) -> u64 {
  decreases name.size

  at = next_address(name, 0) else return with_piece(hash, name)
  rest = name[name.skip(at + 2, hex_digits)..]
  hash_without_addresses(rest, with_piece(hash, without_sign(name[..at])))
}

pub spec fn is_address(name: [u8], at: Int) -> Bool {
  0 <= at
    and at + 2 < name.size
    and name[at] == '0'
    and name[at + 1] == 'x'
    and hex_digits.has(name[at + 2])
    and (at == 0 or not (name[at - 1].is_letter() or name[at - 1].is_digit()))
}

pub spec fn next_address(name: [u8], start: Int) -> Int? {
  decreases name.size - start
  claim if result is some(at) { at >= start and is_address(name, at) }
  claim every at in start..(result else name.size) { not is_address(name, at) }

  if start >= name.size { return none }
  if is_address(name, start) { start } else { next_address(name, start + 1) }
}

pub spec fn without_sign(piece: [u8]) -> [u8] {
  if piece.last() is some('+' | '@') { piece[..piece.size - 1] } else { piece }
}

// Only a proof's lists can have more than 2^48 items.
pub spec fn with_piece(hash: u64, piece: [u8]) -> u64 {
  if 0 < piece.size <= 1 << 48 { xxh64.hash(piece, hash) } else { hash }
}

// An address can be changed to any other, wherever it is in a name. It begins at `at` in both.
pub proof fn digits_are_ignored(first: [u8], second: [u8], at: Int, hash: u64) {
  require is_address(first, at), is_address(second, at)
  require first[..at] == second[..at]
  require first[first.skip(at + 2, hex_digits)..] == second[second.skip(at + 2, hex_digits)..]
  decreases at
  claim hash_without_addresses(first, hash) == hash_without_addresses(second, hash)

  earliest = next_address(first, 0) else at
  prove next_address(second, 0) == earliest
  if earliest < at {
    // The byte before an address isn't a digit, so an earlier one ends by then.
    prove earliest + 2 < at and not hex_digits.has(first[at - 1])
    end = first.skip(earliest + 2, hex_digits)
    (rest, other) = (first[end..], second[end..])
    digits_are_ignored(rest, other, at - end, with_piece(hash, without_sign(first[..earliest])))
  }
}

// A name has the same hash with an address as without, wherever it is and whatever else is in it.
// The address begins at `at`, and `name[start..at]` is the blanks and the sign that go with it.
pub proof fn address_is_ignored(name: [u8], start: Int, at: Int) {
  require is_address(name, at), 0 <= start <= at
  require every k in start..at { blanks.has(name[k]) or (k == at - 1 and name[k] is '+' | '@') }
  require name.get(start - 1) is not some(' ' | '\t')
  require start < at or name.get(start - 1) is not some('+' | '@')

  // A `0` and an `x` that meet could be read as another address.
  spec end = name.skip(at + 2, hex_digits)

  require name.get(start - 1) != '0' or name.get(end) != 'x'

  claim hash_without_addresses(name, 0) == hash_without_addresses(name[..start] + name[end..], 0)
}

// Whether no `0x` begins in `bytes[start..end]`.
pub spec fn has_no_0x(bytes: [u8], start: Int, end: Int) -> Bool {
  every at in start..end { bytes.get(at) != '0' or bytes.get(at + 1) != 'x' }
}

pub proof fn plain_name_is_one_piece(name: [u8]) {
  require has_no_0x(name, 0, name.size)
  claim hash_without_addresses(name, 0) == with_piece(0, name)
}

// A name has the same hash with an address at its end, such as `+0x4c`, as without.
pub proof fn last_address_is_ignored(name: [u8], size: Int) {
  require 0 <= size, size + 3 < name.size, has_no_0x(name, 0, size + 1)
  require name[size] is '+' | '@', name[size + 1] == '0', name[size + 2] == 'x'
  require every at in size + 3..name.size { hex_digits.has(name[at]) }
  claim hash_without_addresses(name, 0) == with_piece(0, name[..size])
}
