part of quick_call

spec fn call_form(style: StyleNumber) -> Form { call_forms[Int(style)] else :cinder_call }

spec fn has_room(log: [u8], start: Int) -> Bool { 0 < start and start + 4 * rows.size < log.size }

// Where a call's name starts

// Whether a mask has a bit for each byte of the row at `start` that's in the set.
spec fn is_mask(mask: u64, log: [u8], start: Int, set: AsciiSet) -> Bool {
  0 <= start <= log.size - 64 and every k in 0..64 { has_bit(mask, k) == set.has(log[start + k]) }
}

spec fn shows_start(log: [u8], start: Int, first_byte: u64, blanks: u64, digits: u64) -> Bool {
  opaque

  is_mask(blanks, log, start, styles.blanks)
    and is_mask(digits, log, start, styles.hex_digits)
    and first_byte == log[start]
}

spec fn is_call_up_to(log: [u8], start: Int, style: StyleNumber, name: Int) -> Bool {
  opaque

  0 <= start <= log.size and styles.pattern_end(call_form(style).pattern, log, start) == name
}

// All that's left to check of the call's pattern is its mark.
spec fn is_start(log: [u8], start: Int, found: (StyleNumber, Offset, Offset)) -> Bool {
  (style, mark, name) = found
  has_room(log, start)
    and if name < rows.size and is_mark(log.load_le16(start + mark), style) {
      is_call_up_to(log, start, style, start + name)
    }
}

spec fn CallReader.has_start(self, log: [u8], lane: Int, start: Int) -> Bool {
  0 <= lane < lane_count
    and is_start(log, start, (@style_numbers[lane], @mark_offsets[lane], @name_offsets[lane]))
}

spec fn is_cursor(mask: u64) -> Bool { mask == 0 or mask == u64(1) <<% mask.trailing_zeros() }

proof fn cursor_moves(cursor: u64) {
  require is_cursor(cursor)

  spec at = cursor.trailing_zeros()
  claim is_cursor(cursor <<% 1) and (cursor <<% 1).trailing_zeros() == min(at + 1, 64)
  claim is_cursor(cursor <<% 2) and (cursor <<% 2).trailing_zeros() == min(at + 2, 64)
  claim 0 < at < 64 or (cursor >> 1).trailing_zeros() == 64
  claim if 0 < at < 64 { (cursor >> 1).trailing_zeros() == at - 1 }
}

proof fn cursor_stops_at_gap(cursor: u64, mask: u64) {
  require is_cursor(cursor)

  spec (from, to) = (cursor.trailing_zeros(), after_run(cursor, mask).trailing_zeros())
  claim is_cursor(after_run(cursor, mask))
  claim if to < 64 { from < to and not has_bit(mask, to) }
}

proof fn cursor_passes_no_gap(from: Int, mask: u64, k: Int) {
  require 0 <= from < 64, 0 <= k < 64
  claim if from <= k < after_run(u64(1) << from, mask).trailing_zeros() < 64 { has_bit(mask, k) }
}

proof fn cursor_passes_run(cursor: u64, mask: u64, log: [u8], start: Int, set: AsciiSet) {
  require is_cursor(cursor), is_mask(mask, log, start, set)

  spec (from, to) = (cursor.trailing_zeros(), after_run(cursor, mask).trailing_zeros())
  claim is_cursor(after_run(cursor, mask))
  claim if to < 64 { from < to and log.skip(start + from, set) == start + to }

  cursor_stops_at_gap(cursor, mask)
  if after_run(cursor, mask).trailing_zeros() < 64 {
    (first, last) =
      (start + cursor.trailing_zeros(), start + after_run(cursor, mask).trailing_zeros())
    prove cursor == u64(1) << (first - start)
    prove every at in first..last { set.has(log[at]) } by {
      cursor_passes_no_gap(first - start, mask, at - start)
    }
  }
}

proof fn name_start_is_found(log: [u8], start: Int, first_byte: u64, blanks: u64, digits: u64) {
  require has_room(log, start), shows_start(log, start, first_byte, blanks, digits)
  claim is_start(log, start, find_name_start(first_byte, blanks, digits))

  if first_byte == '#' {
    cursor_passes_run(2, digits, log, start, styles.hex_digits)
    cursor_passes_run(after_run(2, digits), blanks, log, start, styles.blanks)
    mark = after_run(after_run(2, digits), blanks)
    cursor_moves(mark)
    cursor_passes_run(mark <<% 2, digits, log, start, styles.hex_digits)
    cursor_passes_run(after_run(mark <<% 2, digits), blanks, log, start, styles.blanks)
    name = after_run(after_run(mark <<% 2, digits), blanks)
    prove find_name_start(first_byte, blanks, digits) == (basalt, offset_of(mark), offset_of(name))
    if name.trailing_zeros() < 64
        and is_mark(log.load_le16(start + mark.trailing_zeros()), basalt) {
      numbered_call_matches(
        log,
        start,
        start + mark.trailing_zeros(),
        start + name.trailing_zeros(),
      )
    }
  } else {
    cursor_passes_run(1, blanks, log, start, styles.blanks)
    mark = after_run(1, blanks)
    cursor_moves(mark)
    style = if ((mark <<% 1) & blanks) != 0 { quill } else { cinder }
    after_mark = if style == quill { mark <<% 1 } else { mark <<% 2 }
    cursor_passes_run(after_mark, blanks, log, start, styles.blanks)
    name = after_run(after_mark, blanks)
    prove find_name_start(first_byte, blanks, digits) == (style, offset_of(mark), offset_of(name))
    if name.trailing_zeros() < 64 and is_mark(log.load_le16(start + mark.trailing_zeros()), style) {
      indented_call_matches(
        log,
        start,
        style,
        start + mark.trailing_zeros(),
        start + name.trailing_zeros(),
      )
    }
  }
}

proof fn numbered_call_matches(log: [u8], start: Int, mark: Int, name: Int) {
  require 0 <= start < mark, mark + 2 < name <= log.size, log[start] == '#'
  require start + 1 < log.skip(start + 1, styles.hex_digits) < mark
  require log.skip(log.skip(start + 1, styles.hex_digits), styles.blanks) == mark
  require is_mark(log.load_le16(mark), basalt)
  require mark + 2 < log.skip(mark + 2, styles.hex_digits) < name
  require log.skip(log.skip(mark + 2, styles.hex_digits), styles.blanks) == name
  claim is_call_up_to(log, start, basalt, name)
}

proof fn indented_call_matches(log: [u8], start: Int, style: StyleNumber, mark: Int, name: Int) {
  spec after_mark = mark + if style == quill { 1 } else { 2 }

  require style != basalt, 0 <= start < mark, after_mark < name <= log.size
  require log.skip(start, styles.blanks) == mark, log.skip(after_mark, styles.blanks) == name
  require is_mark(log.load_le16(mark), style)

  claim is_call_up_to(log, start, style, name)
}

// Where a name of one word ends

spec fn shows_name(log: [u8], name: Int, breaks: u64, addresses: u64, digits: u64) -> Bool {
  opaque

  is_mask(digits, log, name, styles.hex_digits) and name + 64 < log.size and every k in 0..64 {
    has_bit(breaks, k) == is_break(log[name + k])
      and has_bit(addresses, k) == (log[name + k] == '0' and log[name + k + 1] == 'x')
  }
}

// Whether `log[start..end]` is nothing, or else `0x` and hex digits.
spec fn is_address_or_empty(log: [u8], start: Int, end: Int) -> Bool {
  start == end
    or (0 <= start < end - 2
      and end <= log.size
      and log[start] == '0'
      and log[start + 1] == 'x'
      and every at in start + 2..end { styles.hex_digits.has(log[at]) })
}

// If the sizes are in the row, the name is one word, which may end with an address.
spec fn is_end(log: [u8], name: Int, found: (Offset, Offset)) -> Bool {
  opaque

  (hashed_size, name_size) = found
  stop = name + hashed_size + Int(name_size != hashed_size)
  if hashed_size < rows.size and name_size < rows.size {
    0 <= name
      and stop <= log.size
      and (every at in name..stop { not is_break(log[at]) })
      and has_no_0x(log, name, stop)
      and is_address_or_empty(log, stop, name + name_size)
      and (name_size == hashed_size or name_size > hashed_size + 1)
  }
}

spec fn CallReader.has_end(self, log: [u8], lane: Int, start: Int) -> Bool {
  0 <= lane < lane_count
    and is_end(log, start + @name_offsets[lane], (@hashed_sizes[lane], @name_sizes[lane]))
}

proof fn name_end_is_found(log: [u8], name: Int, breaks: u64, addresses: u64, digits: u64) {
  require shows_name(log, name, breaks, addresses, digits)
  claim is_end(log, name, find_name_end(breaks, addresses, digits))

  unfold shows_name(log, name, breaks, addresses, digits)
  stops = breaks | addresses
  stop = stops & (0 -% stops)
  first = stop.trailing_zeros()
  prove is_cursor(stop) by bits
  prove ((stop & addresses) != 0) == has_bit(addresses, first) by bits
  prove every k in 0..64 {
    if k < first { not has_bit(breaks, k) and not has_bit(addresses, k) }
  } by bits

  prove every at in name..name + first { log[at] != '0' or log[at + 1] != 'x' }

  cursor_moves(stop)
  cursor_passes_run(stop <<% 2, digits, log, name, styles.hex_digits)
}

// What the checks of a name's end show

spec fn CallReader.has_mark_of(self, log: [u8], lane: Int, start: Int) -> Bool {
  0 <= lane < lane_count
    and has_room(log, start)
    and @marks[lane] == log.load_le16(start + @mark_offsets[lane])
}

spec fn CallReader.has_edges(self, log: [u8], lane: Int, name: Int) -> Bool {
  0 <= lane < lane_count
    and 0 < name <= log.size - 72
    and @edges[lane] == log.load_le16(name + @hashed_sizes[lane] - 1)
    and @endings[lane] == log.load_le64(name + @name_sizes[lane])
}

spec fn CallReader.is_checked(self, lane: Int) -> Bool {
  0 <= lane < lane_count
    and @is_call_at(lane) == @finds_call(lane)
    and @is_read_at(lane) == @finds_name(lane)
}

spec fn CallReader.is_right(self, log: [u8], lane: Int, start: Int, end: Int) -> Bool {
  require 0 <= lane < lane_count, is_text(log, start, end)

  name = start + @name_offsets[lane]
  if @is_call_at(lane) {
    @has_call(log, lane, start)
      and if @is_read_at(lane) {
        says(
          log[start..end],
          @form_at(lane),
          hash_as_written(log[name..name + @hashed_sizes[lane]]),
        )
      }
  }
}

proof fn lane_is_right(reader: CallReader, log: [u8], lane: Int, start: Int, end: Int) {
  require is_text(log, start, end), reader.is_checked(lane)
  require reader.has_start(log, lane, start), reader.has_mark_of(log, lane, start)
  require reader.has_end(log, lane, start),
    reader.has_edges(log, lane, start + reader.name_offsets[lane])
  claim reader.is_right(log, lane, start, end)

  if reader.is_call_at(lane) and reader.is_read_at(lane) {
    (style, name) = (reader.style_numbers[lane], start + reader.name_offsets[lane])
    (hashed_end, name_end) = (name + reader.hashed_sizes[lane], name + reader.name_sizes[lane])
    stop = hashed_end + Int(name_end != hashed_end)
    call_is_in_line(log, start, end, style, name)
    unfold is_end(log, name, (reader.hashed_sizes[lane], reader.name_sizes[lane]))
    name_is_read(log, start, end, style, name, stop, name_end)
  }
}

proof fn call_is_in_line(log: [u8], start: Int, end: Int, style: StyleNumber, name: Int) {
  require is_text(log, start, end), is_call_up_to(log, start, style, name)
  claim start < name <= end and styles.form_of(log[start..end]) == call_form(style)
  claim not styles.blanks.has(log[name])
  claim styles.pattern_end(call_form(style).pattern, log[start..end], 0) == name - start

  styles.form_is_found(log, start, end, call_form(style), name)
}

// Nothing ends the name before `stop`, and a ` (` that comes next isn't in a pair.
spec fn goes_on(log: [u8], name: Int, stop: Int, end: Int, style: StyleNumber) -> Bool {
  0 <= name <= stop <= end <= log.size - 4
    and has_no_0x(log, name, stop)
    and if style == quill {
      every at in name..stop { not is_likely_line_number(log, at) }
    } else {
      (every at in name..stop {
        if is_location(log, at) { brackets.is_in_pair(log[name..end], at - name, end - name) }
      })
        and ((every at in name..stop { log[at] != '<' })
          or every at in stop..end { log[at] != '>' })
    }
}

spec fn is_likely_line_number(log: [u8], at: Int) -> Bool {
  log.get(at) == ','
    and log.get(at + 1) == ' '
    and log.get(at + 2) == 'l'
    and log.get(at + 3) == 'i'
}

spec fn is_location(log: [u8], at: Int) -> Bool { log.get(at) == ' ' and log.get(at + 1) == '(' }

// Any address runs from `stop` to `name_end`, and has a sign before it.
proof fn name_is_read(
  log: [u8],
  start: Int,
  end: Int,
  style: StyleNumber,
  name: Int,
  stop: Int,
  name_end: Int,
) {
  spec hashed_end = stop - Int(stop != name_end)

  require is_text(log, start, end), is_call_up_to(log, start, style, name)
  require goes_on(log, name, stop, end, style), is_address_or_empty(log, stop, name_end)
  require name < hashed_end, name_end + 8 <= log.size
  require ends_name(log.load_le16(hashed_end - 1), stop != name_end, log.load_le64(name_end), style)

  spec left = log[name..hashed_end].trim_end_chars(styles.name_padding)

  require left.last() is some(last) and not may_lack_symbol(last, style)

  claim says(log[start..end], call_form(style), hash_as_written(left))

  call_is_in_line(log, start, end, style, name)
  edges_are_read(log, hashed_end, name_end, style)

  (rest, whole) = (log[name..end], log[name..name_end])
  if style == quill {
    line_number_is_first(log, name, name_end, end)
  } else {
    location_is_first(log, name, name_end, end)
  }

  prove not styles.name_padding.has(whole[whole.size - 1])

  if stop == name_end {
    address_rules.plain_name_is_one_piece(whole)
  } else {
    address_rules.last_address_is_ignored(whole, hashed_end - name)
  }

  prove address_rules.left_of(whole) == left
  prove if style == basalt { styles.library_of(rest) is none }
}

proof fn edges_are_read(log: [u8], hashed_end: Int, name_end: Int, style: StyleNumber) {
  require 0 < hashed_end <= name_end <= log.size - 8
  require ends_name(
    log.load_le16(hashed_end - 1),
    hashed_end != name_end,
    log.load_le64(name_end),
    style,
  )
  claim if hashed_end == name_end {
    log[name_end - 1] > ' ' and log[name_end - 1] != ':'
  } else {
    log[hashed_end] is '+' | '@'
  }

  claim log[name_end] == '\n'
    or (log[name_end] == '\r' and log[name_end + 1] == '\n')
    or if style == quill {
      appears_at(log, ", line ", name_end)
    } else {
      is_location(log, name_end) and not appears_at(log, " (anonym", name_end)
    }
}

proof fn line_number_is_first(log: [u8], name: Int, name_end: Int, end: Int) {
  require 0 <= name <= name_end <= end < log.size, log[end] is '\r' | '\n'
  require every at in name..name_end { not is_likely_line_number(log, at) }
  require name_end == end or appears_at(log, ", line ", name_end)
  claim (log[name..end].find_bytes(", line ") else end - name) == name_end - name
}

proof fn location_is_first(log: [u8], name: Int, name_end: Int, end: Int) {
  require 0 <= name <= name_end <= end < log.size, log[end] is '\r' | '\n'

  spec rest = log[name..end]

  require every at in name..name_end {
    if is_location(log, at) { brackets.is_in_pair(rest, at - name, end - name) }
  }

  require (every at in name..name_end { log[at] != '<' })
    or every at in name_end..end { log[at] != '>' }
  require name_end == end
    or (is_location(log, name_end) and not appears_at(log, " (anonym", name_end))

  claim brackets.first_end(rest, :location, 0) == name_end - name
}
