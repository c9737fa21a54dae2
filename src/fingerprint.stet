// Hashes a trace as its lines go by, in a fixed amount of memory however deep it is.

must not panic

import splitmix
import xxh
import ./styles { Token }

pub type Fingerprint { hash: u64 = 0, last_call: u64? = none }

pub fn Fingerprint.new() -> Fingerprint { Fingerprint {} }

// Returns true if the call only repeats the one before it.
pub fn Fingerprint.add_call(edit self, name: [u8]) -> Bool {
  call = hash_name(name)
  if @last_call == call { return true }
  @hash = absorb(@hash, call)
  @last_call = call
  false
}

// Adds a line that isn't a call. Recursion is never folded across one.
pub fn Fingerprint.add_heading(edit self, heading: Token) {
  @hash = absorb(absorb(@hash, xxh.xxh64(heading.form.name)), hash_name(heading.name))
  @last_call = none
}

pub fn Fingerprint.value(self) -> u64 { @hash }

fn absorb(hash: u64, word: u64) -> u64 { splitmix.mix((hash +% splitmix.increment) ^ word) }

// Hashes the pieces of a name that lie between its addresses. An address is `0x` and hex digits,
// along with a `+` or `@` just before them, so `step+0x4c` is the same call as `step`.
fn hash_name(name: [u8]) -> u64 {
  var hash: u64 = 0, piece_start: Size = 0, at: Size = 0
  while at < name.size {
    x = at + name[at..].find_or_end('x')
    if x == name.size { break }
    at = name.skip(x + 1, styles.hex_digits)
    if at == x + 1 or x <= piece_start or name[x - 1] != '0' { continue }

    var piece_end = x - 1
    if piece_end > piece_start {
      before = name[piece_end - 1]
      if before.is_letter() or before.is_digit() { continue }  // as in Grid10x10
      if before is '+' | '@' { piece_end -= 1 }
    }

    hash = add_piece(hash, name[piece_start..piece_end])
    piece_start = at
  }

  add_piece(hash, name[piece_start..])
}

fn add_piece(hash: u64, piece: [u8]) -> u64 {
  if piece.is_empty() { hash } else { xxh.xxh64(piece, seed: hash) }
}
