// A shortened copy of a trace, made as its lines go by. Its size doesn't depend on the trace's.

import printf
import ./ends { Ends }

const max_quote_bytes = 160

// The start of a line, and how many times in a row its call was made.
type Quote { bytes: List<u8> = [], is_clipped: Bool = false, times: Int = 0 }

// A line that isn't a call, and the calls that follow it. Both ends of those are kept, since some
// styles put the call that crashed first, and some put it last.
type Section { heading: Quote = Quote {}, calls: Ends<Quote, 3> = Ends(), call_count: Int = 0 }

pub type Excerpt { time: Quote = Quote {}, sections: Ends<Section, 2> = Ends() }

pub fn Excerpt.new() -> Excerpt { Excerpt {} }

pub fn Excerpt.reset(edit self, time: [u8]) {
  @time.set(time.trim())
  @sections.clear()
}

pub fn Excerpt.add_heading(edit self, text: [u8]) {
  @sections.advance(() => Section {})
  edit section = @sections.newest()
  section.heading.set(text)
  section.calls.clear()
  section.call_count = 0
}

pub fn Excerpt.add_call(edit self, text: [u8], is_repeat: Bool) {
  edit section = @sections.newest()
  section.call_count += 1
  if is_repeat {
    section.calls.newest().times += 1
  } else {
    section.calls.advance(() => Quote {})
    section.calls.newest().set(text)
  }
}

// Returns lines that are safe to show in a terminal.
pub fn Excerpt.render(self, source: [u8], first_line: Int) -> Text {
  var out = "  example from [{printable(source)}], line {first_line}"
  if not @time.bytes.is_empty() { out.add(", at {@time.text()}") }
  out.add(":\n")

  for section in @sections.head() { section.render(edit out) }
  dropped = @sections.dropped()
  if dropped > 0 { out.add("    ... {dropped.with_noun("more cause")}\n") }
  for section in @sections.tail() { section.render(edit out) }
  out
}

fn Section.render(self, edit out: Text) {
  @heading.render(edit out)
  (head, tail) = (@calls.head(), @calls.tail())
  for call in head { call.render(edit out) }
  omitted = @call_count - head.sum(call => call.times) - tail.sum(call => call.times)
  if omitted > 0 { out.add("      ... {omitted.with_noun("more call")}\n") }
  for call in tail { call.render(edit out) }
}

fn Quote.set(edit self, text: [u8]) {
  @is_clipped = text.size > max_quote_bytes
  @bytes.clear()
  @bytes.extend(if @is_clipped { text[..max_quote_bytes].trim_partial_char() } else { text })
  @times = 1
}

fn Quote.text(self) -> Text {
  printable(@bytes) + if @is_clipped { "..." } else { "" }
}

fn Quote.render(self, edit out: Text) {
  out.add("    {@text()}")
  if @times > 1 { out.add("  [{@times.with_commas()} times]") }
  out.add("\n")
}

// Everything that's quoted from the log has to go through this.
fn printable(bytes: [u8]) -> Text {
  printf.replace_control_chars(bytes.utf8_lossy().replace("\t", "  "))
}
