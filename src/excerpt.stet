// The lines of a trace that its example would show. Few traces become examples, so it only notes
// where the lines are, and they're copied if it's rendered. Its size doesn't depend on the trace's.

import printf
import ./ends { Ends }

const max_quote_bytes = 160

// Where the start of a line is. It has one byte more than a quote, to show if the line goes on.
// `raw` is the log's line that it's in, or is empty for a place that quotes nothing.
pub type Place { packed: u64 = 0, pub readonly raw: ProofOnly<List<u8>> = proof_only([]) }

pub inline fn Place.new(start: Int, size: Int) -> Place {
  Place { packed: u64(start) * 256 + min(u64(size), max_quote_bytes + 1) }
}

pub inline fn Place.in_line(self, raw: ProofOnly<List<u8>>) -> Place { Place { ..self, raw } }

// `move` copies a place's bytes, and returns where the copy is.
fn Place.move(edit self, move: fn(Place) -> Place) { @packed = move(self).packed }

pub spec fn Place.is_in(self, lines: [List<u8>]) -> Bool { @raw.size == 0 or lines.has(@raw) }

pub fn Place.start(self) -> Size { Int(@packed >> 8) }

pub fn Place.size(self) -> Size { Int(@packed & 0xff) }

// A call's line, and how many times in a row the call was made.
type Call { line: Place = Place {}, times: Int = 0 }

// A line that isn't a call, and the calls that follow it. Both ends of those are kept, since some
// styles put the call that crashed first, and some put it last.
type Section { heading: Place = Place {}, call_count: Int = 0, calls: Ends<Call> = Ends(Call {}) }

pub type Excerpt {
  latest: Section = Section {},
  earlier: List<Section> = [],  // the first two, and the one just before the latest
  dropped: Int = 0,             // sections that came between those
  time: Place = Place {},
  closing_line: Place? = none,  // This is apart so that a trace with no cause needs no list.
  pub readonly lines: ProofOnly<List<List<u8>>> = proof_only([]),  // all that it has been given
}
  // It only quotes lines that it has been given since it was reset.
  claim @time.is_in(@lines) and if @closing_line is some(line) { line.is_in(@lines) }
  claim @latest.is_in(@lines) and every section in @earlier { section.is_in(@lines) }

spec fn Section.is_in(self, lines: [List<u8>]) -> Bool {
  @heading.is_in(lines) and every call in @calls.kept() { call.line.is_in(lines) }
}

pub fn Excerpt.new() -> Excerpt {
  claim result.lines.size == 0

  Excerpt {}
}

pub inline fn Excerpt.reset(edit self, time: Place, first_line: Place) {
  proved require time.is_in([first_line.raw])

  // It's as good as new, but for what's in the unused room for calls.
  claim @lines == [first_line.raw] and @latest.calls.kept().size == 0
  claim identical(self, Excerpt {
    latest: Section { heading: first_line, calls: @latest.calls },
    time,
    lines: @lines,
  })

  @lines = proof_only([first_line.raw])
  @latest.reset(first_line)
  @earlier = []
  @dropped = 0
  @time = time
  @closing_line = none
}

pub fn Excerpt.add_heading(edit self, line: Place) {
  claim @lines == old @lines + [line.raw]

  @lines = proof_only(@lines + [line.raw])
  if @earlier.size == 3 {
    @earlier[2] = @latest
    @dropped += 1
  } else {
    @earlier.reserve_exact(1)
    @earlier.push(@latest)
  }

  @latest.reset(line)
}

pub inline fn Excerpt.add_closing_line(edit self, line: Place) {
  claim @lines == old @lines + [line.raw]

  @lines = proof_only(@lines + [line.raw])
  @closing_line = line
}

pub inline fn Excerpt.add_call(edit self, line: Place, is_repeat: Bool) {
  claim @lines == old @lines + [line.raw]

  @lines = proof_only(@lines + [line.raw])
  @latest.call_count += 1
  if is_repeat {
    @latest.calls.newest().times += 1
  } else {
    @latest.calls.push(Call { line, times: 1 })
  }
}

pub inline fn Excerpt.prefetch(self) { @latest.calls.prefetch() }

// Replaces each place with the one that `move` returns for it.
pub fn Excerpt.move_places(edit self, move: fn(Place) -> Place) {
  claim @lines == old @lines

  @time.move(move)
  if edit @closing_line is some(line) { line.move(move) }
  for edit section in @earlier { section.move_places(move) }
  @latest.move_places(move)
}

// Text that's safe to show in a terminal. `lines` is what follows the number of the first line.
pub type Example { pub readonly source: Text = "", pub readonly lines: Text = "" }
  claim is_printable(@source) and is_printable(@lines)

pub fn Example.new() -> Example { Example {} }

// Whether it has no ASCII control code but LF.
pub spec fn is_printable(text: [u8]) -> Bool {
  every byte in text { byte == '\n' or (byte >= ' ' and byte != 127) }
}

// `fetch` gets the bytes at a place.
pub fn Excerpt.render<E>(take self, source: [u8], fetch: fn(Place) -> List<u8> fails E) -> Example
    fails E {
  var out = ""
  if @time.size() > 0 { out.add(", at {quote(fetch(@time))}") }
  out.add(":\n")

  if @closing_line is some(line) { @add_heading(line) }
  for at, section in @earlier {
    if at == 2 and @dropped > 0 { out.add("    ... {@dropped.with_noun("more cause")}\n") }
    section.render(edit out, fetch)
  }

  @latest.render(edit out, fetch)
  Example { source: printable(source), lines: out }
}

inline fn Section.reset(edit self, heading: Place) {
  @heading = heading
  @call_count = 0
  @calls.clear()
}

fn Section.move_places(edit self, move: fn(Place) -> Place) {
  @heading.move(move)
  for edit call in @calls.kept() { call.line.move(move) }
}

fn Section.render<E>(self, edit out: Text, fetch: fn(Place) -> List<u8> fails E) fails E {
  claim if is_printable(old out) { is_printable(out) }

  out.add("    {quote(fetch(@heading))}\n")
  (head, tail) = (@calls.head(), @calls.tail())
  for call in head { call.render(edit out, fetch(call.line)) }
  omitted = @call_count - head.sum(call => call.times) - tail.sum(call => call.times)
  if omitted > 0 { out.add("      ... {omitted.with_noun("more call")}\n") }
  for call in tail { call.render(edit out, fetch(call.line)) }
}

fn Call.render(self, edit out: Text, line: [u8]) {
  claim if is_printable(old out) { is_printable(out) }

  out.add("    {quote(line)}")
  if @times > 1 { out.add("  [{@times.with_commas()} times]") }
  out.add("\n")
}

pub fn quote(line: [u8]) -> Text {
  claim is_printable(result)

  if line.size <= max_quote_bytes { return printable(line) }
  printable(line[..max_quote_bytes].trim_partial_char()) + "..."
}

// Everything that's quoted from the log or the list has to go through this.
pub fn printable(bytes: [u8]) -> Text {
  claim is_printable(result)

  printf.replace_control_chars(bytes.utf8_lossy().replace("\t", "  "))
}
