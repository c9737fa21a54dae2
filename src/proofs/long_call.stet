part of quick_call

spec fn is_0x(log: [u8], at: Int) -> Bool { log.get(at) == '0' and log.get(at + 1) == 'x' }

// Where the LF is, of the line whose text ends at `end`.
spec fn line_feed(log: [u8], end: Int) -> Int { end + Int(log.get(end) == '\r') }

// A search stops at an address, or at something that isn't a digit.
spec fn is_stop(log: [u8], at: Int) -> Bool {
  is_0x(log, at) or log.get(at) is some(' ' | ',' | '\r' | '\n')
}

proof fn address_is_measured(log: [u8], stop: Int, digits: u64) {
  require is_stop(log, stop), is_mask(digits, log, stop, styles.hex_digits)

  spec size = first_set_bit(~(digits | 2))
  claim (size > 0) == (log[stop] == '0')
  claim size == 2 or is_address_or_empty(log, stop, stop + size)
}

// `log[start..end]` has no LF and no `0x`, and each ` (` in it has more `<` than `>` before it.
spec fn is_passed(log: [u8], start: Int, end: Int) -> Bool {
  every at in start..end {
    log.get(at) != '\n'
      and not is_0x(log, at)
      and if is_location(log, at) { bracket_depth(log, start, at) > 0 }
  }
}

spec fn shows_stops(log: [u8], at: Int, stops: u64) -> Bool {
  every k in 0..64 {
    has_bit(stops, k) == (is_location(log, at + k) or is_0x(log, at + k) or log.get(at + k) == '\n')
  }
}

spec fn shows_brackets(log: [u8], at: Int, opens: u64, closes: u64) -> Bool {
  every k in 0..64 {
    has_bit(opens, k) == (log.get(at + k) == '<') and has_bit(closes, k) == (log.get(at + k) == '>')
  }
}

// `left` has the row's stops from the place `from` on.
proof fn passes_to_stop(log: [u8], start: Int, at: Int, stops: u64, from: Int, left: u64) {
  require 0 <= from <= 64, shows_stops(log, at, stops), is_passed(log, start, at + from)
  require every k in 0..64 { has_bit(left, k) == (has_bit(stops, k) and k >= from) }
  claim is_passed(log, start, at + first_set_bit(left))
}

spec fn bits_before(place: Int) -> u64 {
  if 0 <= place < 64 { (u64(1) << place) - 1 } else { u64.max_value() }
}

proof fn picks_one_bit(mask: u64, k: Int) {
  require 0 <= k < 64
  claim ((mask & (bits_before(k) + 1)) != 0) == has_bit(mask, k)
}

proof fn counts_one_more(mask: u64, k: Int) {
  require 0 <= k < 64
  claim (mask & bits_before(k + 1)).count_ones()
    == (mask & bits_before(k)).count_ones() + Int(has_bit(mask, k))
}

proof fn brackets_are_counted(log: [u8], start: Int, at: Int, opens: u64, closes: u64, k: Int) {
  require start <= at, 0 <= k <= 64, shows_brackets(log, at, opens, closes)
  decreases k
  claim bracket_depth(log, start, at + k)
    == bracket_depth(log, start, at)
      + (opens & bits_before(k)).count_ones()
      - (closes & bits_before(k)).count_ones()

  if k > 0 {
    brackets_are_counted(log, start, at, opens, closes, k - 1)
    counts_one_more(opens, k - 1)
    counts_one_more(closes, k - 1)
  }
}

proof fn passed_are_in_pairs(log: [u8], start: Int, found: Int, end: Int) {
  require is_text(log, start, end), start <= found <= line_feed(log, end)
  require is_passed(log, start, found), bracket_depth(log, start, found) <= 0
  claim every at in start..min(found, end) {
    if is_location(log, at) {
      brackets.is_in_pair(log[start..end], at - start, end - start)
    }
  } by {
    prove bracket_depth(log, start, min(found, end)) <= 0
  }
}

// A library with no space in it isn't an anonymous namespace.
proof fn library_is_read(log: [u8], start: Int, end: Int, open: Int, close: Int) {
  require is_text(log, start, end), is_call_up_to(log, start, basalt, open - 3)
  require appears_at(log, "?? (", open - 3), open < close < end, log[close] == ')'
  require has_no_0x(log, open, close), every at in open..close { log[at] is not ')' | ' ' }
  claim says(log[start..end], :basalt_call, hash_as_written(log[open..close + 1]))

  call_is_in_line(log, start, end, basalt, open - 3)
  (rest, library) = (log[open - 3..end], log[open..close + 1])
  prove not rest[2..].starts_with(" (anonymous namespace)")
  brackets.pair_has_both_brackets(rest, 2)
  prove brackets.first_end(rest, :location, 0) == 2
  address_rules.plain_name_is_one_piece(rest[..2])
  address_rules.plain_name_is_one_piece(library)
}
