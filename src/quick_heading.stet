// Reads the lines of a trace that aren't calls, with masks and the table of forms. It only gives an
// answer that styles.tokenize would, and only if the name has no address and no `<`.

part proofs/quick_heading

import masks { bitmask_x16, bitmask_x32, first_set_bit }
import ./addresses
import ./brackets
import ./meaning
import ./rows
import ./styles { Form }

pub data Heading { form: Form, name_start: Size, name_size: Size }

// A form whose pattern is fixed words, and then `_` if it has a name.
type Wording { form: Form, text: [u8; 32], size: Int where 8 <= it <= 32, has_name: Bool }

const wordings: List<Wording> = Form.all.filter_map(wording_of).first_items(16).list()

// The first eight bytes of each, which are enough to choose one.
const openings: [u64; 16] = first_words()

fn wording_of(form: Form) -> Wording? {
  words = match form.name_end {
    none => form.pattern
    some(:blank) => try form.pattern.strip_suffix("_")
    some(:line_number | :location | :library) => return none
  }

  if words.size < 8 or words.size > 32 or words.has('_') or words.has('%') { return none }
  var text = [u8(0); 32]
  text[..words.size].copy_from(words)
  Wording { form, text, size: words.size, has_name: form.name_end is not none }
}

fn first_words() -> [u64; 16] {
  var words = [u64(0); 16]
  for at, wording in wordings { words[at] = wording.text.load_le64(0) }
  words
}

// The text is `log[start..end]`, and is followed by its line's ending and the scanner's padding.
pub inline fn read(log: [u8], start: Size, end: Size) -> Heading? {
  proved require meaning.is_text(log, start, end)
  claim if result is some(Heading { form, name_start, name_size }) {
    name_start + name_size + 32 <= log.size
      and meaning.says(
        log[start..end],
        form,
        addresses.hash_as_written(log[name_start..][..name_size]),
      )
  }

  claim never panics

  text = log[start..][..32]
  opening = text.load_le64(0)
  index = bitmask_x16(k => openings[k] == opening).trailing_zeros()
  wording = try wordings.get(index)
  if bitmask_x32(k => text[k] != wording.text[k]).trailing_zeros() < wording.size { return none }

  prove every k in 0..wording.size { log[start + k] == wording.text[k] }
  proof wording_is_right(index)

  // Only the usual single space may come before a name, and a single colon after it.
  name_start = start + wording.size + 1
  breaks = rows.at(log, name_start).matching(byte => (byte <= ' ') | (byte == '<'))
  stop = name_start + first_set_bit(breaks)
  name_end = stop - Int(log[stop - 1] == ':')
  is_plain = (log[name_start - 1] == ' ')
    & ((log[stop] == ' ') | (stop == end))
    & (name_end > name_start)
    & (log[name_end - 1] != ':')
    & (breaks != 0)
    & ((rows.pairs(log, name_start, '0', 'x') & rows.before_first(breaks)) == 0)

  runs_on = styles.is_in_word(log[name_start - 1])
  if runs_on | (wording.has_name & (not is_plain)) { return none }
  proof if wording.has_name {
    name_is_read(log, start, end, wording, name_end, stop)
  } else {
    words_are_read(log, start, end, wording)
  }

  Heading {
    form: wording.form,
    name_start,
    name_size: (name_end - name_start) * Int(wording.has_name),
  }
}
