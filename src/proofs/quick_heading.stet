part of quick_heading

// Whether it says the same as its row of the table of forms.
spec fn Wording.is_right(self) -> Bool {
  pattern = @form.pattern.bytes
  pattern.size == @size + Int(@has_name)
    and (if @has_name {
      @form.name_end == :blank and pattern[@size] == '_'
    } else {
      @form.name_end is none
    })
    and every k in 0..@size {
      pattern[k] == @text[k] and pattern[k] != '_' and pattern[k] != '%'
    }
}

proof fn wording_is_right(index: Int) {
  require 0 <= index < wordings.size
  claim wordings[index].is_right()
}

spec fn Wording.is_at(self, log: [u8], start: Int) -> Bool {
  @is_right() and every k in 0..@size { log.get(start + k) == @text[k] }
}

proof fn words_are_read(log: [u8], start: Int, end: Int, wording: Wording) {
  require meaning.is_text(log, start, end), wording.is_at(log, start), not wording.has_name
  require not styles.is_in_word(log[start + wording.size])
  claim meaning.says(log[start..end], wording.form, 0)

  styles.words_match(wording.form.pattern, wording.size, log, start)
  styles.form_is_found(log, start, end, wording.form, start + wording.size)
}

// The word after the wording runs up to `stop`, and its name up to `name_end`.
proof fn name_is_read(log: [u8], start: Int, end: Int, wording: Wording, name_end: Int, stop: Int) {
  spec name = start + wording.size + 1

  require meaning.is_text(log, start, end), wording.is_at(log, start), wording.has_name
  require name < name_end <= stop <= name + 64,
    log[name - 1] == ' ',
    log[stop] == ' ' or stop == end
  require name_end == stop - Int(log[stop - 1] == ':'), log[name_end - 1] != ':'
  require every at in name..stop { log[at] > ' ' and log[at] != '<' }
  require addresses.has_no_0x(log, name, stop)

  claim meaning.says(log[start..end], wording.form, addresses.hash_as_written(log[name..name_end]))

  pattern = wording.form.pattern.bytes
  styles.words_match(pattern, wording.size, log, start)
  styles.form_is_found(log, start, end, wording.form, name)
  brackets.pair_has_both_brackets(log[name..end], stop - name)
  prove brackets.first_end(log[name..end], :blank, 0) == stop - name
  addresses.plain_name_is_one_piece(log[name..name_end])
}
