// The stretch of time that's being checked. Times are compared as they're written, byte by byte.

must only panic explicitly

import masks { bitmask_x32 }
import ./log_line

// With neither end, it holds every line.
pub data Window { since: Time? = none, until: Time? = none }

pub type Time = List<u8> where it.all(log_line.is_time_char)

pub table Problem | message: LogLine {
  bad_since       | "--since has to be a time as the log writes it, of digits, spaces and -+:.,/TZ"
  bad_until       | "--until has to be a time as the log writes it, of digits, spaces and -+:.,/TZ"
  empty           | "--since has to be before --until"
}

// Takes the options as they were given.
pub fn parse(since: Str?, until: Str?) -> Window {
  var window = Window {}
  if since is some(text) { window.since = parse_time(text) else fail Problem.bad_since }
  if until is some(text) { window.until = parse_time(text) else fail Problem.bad_until }
  if window.since is some(first) and window.until is some(last) and not first.less(last) {
    fail Problem.empty
  }

  window
}

fn parse_time(text: [u8]) -> Time? {
  time = text.trim_chars(" ")
  if time.is_empty() { none } else { Time.of(copy time) }
}

// `written` is all that stands before a line's `[`.
pub inline fn Window.holds(self, written: [u8]) -> Bool {
  claim result == @has_time(written)

  if @since is none and @until is none { return true }
  time = written.trim_chars(" ")
  if time.is_empty() { return true }
  if @since is some(since) and time.less(since) { return false }
  if @until is some(until) { time.less(until) } else { true }
}

// The first bytes of a window's ends, to compare with those of a line all at once.
pub type Edges { since: [u8; 32], until: [u8; 32] }

// No byte is below 0 or above 255. Spaces at the end of a time don't count.
pub fn Window.edges(self) -> Edges {
  Edges {
    since: if @since is some(time) { padded(time, 0) } else { [0; 32] },
    until: if @until is some(time) { padded(time, ' ') } else { [255; 32] },
  }
}

fn padded(time: [u8], filler: u8) -> [u8; 32] {
  claim every k in 0..32 { result[k] == (time.get(k) else filler) }

  var bytes = [filler; 32]
  for k in 0..min(time.size, 32) { bytes[k] = time[k] }
  bytes
}

// `front` is the log from the start of a time on. Returns false if it can't tell.
pub inline fn Edges.rule_out(self, front: [u8]) -> Bool {
  require front.size >= 32

  early = first_difference(front, @since)
  if early < 32 and front[early] < @since[early] { return true }
  late = first_difference(front, @until)
  late < 32 and front[late] > max(@until[late], ' ') and log_line.is_time_char(front[late])
}

inline fn first_difference(front: [u8], edge: [u8; 32]) -> Size {
  require front.size >= 32
  claim result <= 32 and every k in 0..result { front[k] == edge[k] }
  claim result == 32 or front[result] != edge[result]
  claim never panics

  bitmask_x32(k => front[k] != edge[k]).trailing_zeros()
}

pub spec fn Window.has_time(self, written: [u8]) -> Bool {
  opaque

  time = written.trim_chars(" ")
  is_early = @since is some(since) and time.less(since)
  is_late = @until is some(until) and not time.less(until)
  time.size == 0 or not (is_early or is_late)
}

pub spec fn Window.has_line(self, raw: [u8]) -> Bool { @has_time(raw[..log_line.source_open(raw)]) }

// `front` begins with the line's time, which goes on to its last time character but a space.
pub proof fn ruled_out_is_outside(window: Window, front: [u8], written: [u8]) {
  spec time = written.trim_chars(" ")

  require 32 <= front.size <= 1 << 48, window.edges().rule_out(front)
  require 0 < time.size <= front.size, time == front[..time.size]
  require every k in time.size..front.size {
    if every earlier in 0..=k { log_line.is_time_char(front[earlier]) } { front[k] == ' ' }
  }

  claim not window.has_time(written)

  edges = window.edges()
  early = first_difference(front, edges.since)
  late = first_difference(front, edges.until)
  if early < 32 and front[early] < edges.since[early] {
    if window.since is some(since) { less_past(time, since, min(early, time.size)) }
  } else if window.until is some(until) {
    less_past(time, until, min(late, until.size))
  }
}

// No time falls between two nights, or into both.
pub proof fn nights_meet(first: Window, second: Window, written: [u8]) {
  require first.until is not none, first.until == second.since, written.trim_chars(" ").size > 0
  claim not (first.has_time(written) and second.has_time(written))
  claim if Window { since: first.since, until: second.until }.has_time(written) {
    first.has_time(written) or second.has_time(written)
  }
}
