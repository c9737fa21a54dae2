// Compares the real thing with a slow, plain model on random logs. The model is told what each line
// means, keeps every trace whole, and uses no hashes.
import random
import ./groups
import ./random_logs { pick }
import ./stream
import ./window { Window }

type Dialect = cinder | basalt | quill
type Meaning = begin | call | cause | end | chatter
data Event { source: Text, dialect: Dialect, meaning: Meaning, name: Text }

// Some chatter begins with the letters of a closing line.
table template(dialect: Dialect, meaning: Meaning) -> Str {
  :cinder | :begin   => "!! Unhandled NAME: TAG"
  :cinder | :call    => "  at NAME (TAG)"
  :cinder | :cause   => "!! Caused by NAME: TAG"
  :cinder | :end     => "!! End of trace TAG"
  :basalt | :begin   => "*** Fatal signal NAME TAG"
  :basalt | :call    => "#12 0x4f NAME (TAG)"
  :basalt | :cause   => "*** While handling NAME TAG"
  :basalt | :end     => "*** Core dumped TAG"
  :quill  | :begin   => "Script backtrace: TAG"
  :quill  | :call    => "  > NAME, line TAG"
  :quill  | :cause   => "Script raised NAME: TAG"
  :quill  | :end     => "Script stopped by NAME: TAG"
  :cinder | :chatter => "!! End of traceNAME TAG"
  :basalt | :chatter => "*** Core dumpedNAME TAG"
  :quill  | :chatter => "NAME joined TAG"
}

const gaps: List<Text> = [" ", "\t", " \t", "\t "]

// What can be written before an address's `0x`. The first two have no blank, which ends a kind.
const address_leads: List<Text> = ["@", "+", " ", " +", "\t @", "\t"]

fn address_or_nothing(leads: [Text], number: Int) -> Text {
  lead = leads.get(number % (leads.size + 1)) else return ""
  "{lead}0x{number.hex(1)}"
}

fn Event.template(self) -> Str { template(@dialect, @meaning) }

// Each line gets a time of its own, and a tag that says whose it is. The tag of a line that isn't a
// call comes after any blanks. A name may get an address at each `$`, and at its end.
fn Event.line(self, number: Int) -> Text {
  name = @name.replace("$", address_or_nothing(address_leads, number))
    + address_or_nothing(address_leads[..2], number)
  gap: Str = if @meaning == :call { " " } else { gaps[number % gaps.size] }
  text = @template().replace("NAME", name).replace(" TAG", "{gap}TAG").replace("TAG", "<{@source}>")
  "10:{number} [{@source}] {text}"
}

// A log's calls all have one of these shapes, so they differ only where the `#` is.
const call_shapes: List<Text> = [
  "f#$",
  "lambda$.run#",
  "Handler<void (), Job#$::step>::invoke",
  "Map<Fn<int (int) const>, Id>.get#$",
  "void (anonymous namespace)::load#$<Mesh$>",
  "Slot<void (int)>::Id#::operator<$",
  "Ptr<void (T#)>::operator->",
]

// Likewise for its kinds of error.
const kind_shapes: List<Text> = [
  "f#",
  "Result<int$, Error#>",
  "Bad<Fn<void (int)>,\tId>::Call#",
  "<host$ error#$>",
  "BadOp#<",
  "BadOp<Id, T#>::operator->",
]

fn random_events(seed: u64) -> List<Event> {
  var rng = random.new(seed)
  call_weight = rng.below(12)
  call_shape = call_shapes[rng.below(call_shapes.size)]
  kind_shape = kind_shapes[rng.below(kind_shapes.size)]
  List.filled_by(150, _ => {
    source = rng.below(4)
    dialect = Dialect.all[if rng.below(10) == 0 { rng.below(3) } else { source % 3 }]
    meaning = Meaning.all.get(rng.below(5 + call_weight)) else :call
    shape: Str = match meaning {
      :call => call_shape
      :begin | :cause | :end => kind_shape
      :chatter => "f#"
    }

    Event { source: "s{source}", dialect, meaning, name: shape.replace("#", "{rng.below(3)}") }
  })
}

data Reading { source: Text, dialect: Dialect, first_line: Int, steps: List<Text> }
data Crash { first: Reading, is_complete: Bool, endings: List<Str>, sources: List<Text> }

// `open` is in order of each trace's latest line.
type Model { capacity: Int, open: List<Reading> = [], crashes: List<Crash> = [], stray: Int = 0 }

fn Reading.add(edit self, event: Event) {
  name = if event.template().contains("NAME") { event.name } else { "" }
  @steps.push("{event.dialect.name} {event.meaning.name} {name}")
  for length in 1..=min(8, @steps.size / 2) {
    turn = copy @steps.last_items(length)
    if turn.all(step => step.contains(" call ")) and @steps.ends_with(turn + turn) {
      @steps.truncate(@steps.size - length)
      return
    }
  }
}

fn Model.close(edit self, take reading: Reading, ending: Literal) {
  is_complete = ending == "whole"
  for edit crash in @crashes {
    if crash.first.steps == reading.steps and crash.is_complete == is_complete {
      crash.endings.push(ending)
      crash.sources.push(reading.source)
      return
    }
  }

  @crashes.push(Crash { sources: [reading.source], first: reading, is_complete, endings: [ending] })
}

fn Model.add(edit self, event: Event, number: Int) {
  if event.meaning == :chatter { return }
  own = @open.find_where(reading => reading.source == event.source)
  if event.meaning == :begin {
    if own is some(at) { @close(@open.remove(at), "next_trace") }
    if @open.size == @capacity { @close(@open.remove(0), "pool_limit") }
    var reading = Reading {
      source: event.source,
      dialect: event.dialect,
      first_line: number,
      steps: [],
    }

    reading.add(event)
    @open.push(reading)
  } else if own is some(at) and @open[at].dialect == event.dialect {
    var reading = @open.remove(at)
    reading.add(event)
    if event.meaning == :end { @close(reading, "whole") } else { @open.push(reading) }
  } else {
    @stray += 1
  }
}

type SmallCapacity = Int where 1 <= it <= 4

test "the groups are those of a plain model" (seed: u64, capacity: SmallCapacity) {
  var log = List<Text>(), model = Model { capacity }
  for at, event in random_events(seed) {
    log.push(event.line(at + 1))
    model.add(event, at + 1)
  }

  while not model.open.is_empty() { model.close(model.open.remove(0), "end_of_log") }
  crashes = model.crashes.sorted_by(crash => {
    (not crash.is_complete, -crash.endings.size, crash.first.first_line)
  })

  findings = stream.find(log.map(line => line[..]), capacity)
  expect findings.lines.stray == model.stray and findings.groups.size == crashes.size
  spreads = findings.extras.sources.spreads()
  for at, group in findings.groups {
    Crash { first, is_complete, endings, sources } = crashes[at]
    expect group.is_complete == is_complete and group.style.name == first.dialect.name
    for ending in groups.Ending.all {
      expect group.count_of(ending) == endings.count(name => name == ending.name)
    }

    shares = Set.of(sources).keys().map(name => (-sources.count(other => other == name), name))
    spread = spreads[group.key()]
    expect spread.source_count == shares.size
    expect spread.busiest.map(share => (-share.count, share.source.utf8_lossy()))
      == shares.sorted().first_items(3)

    lines = group.example.lines.lines()
    number = first.first_line
    expect group.example.source == first.source and group.first_line == number
    expect lines[0] == ", at 10:{number}:"
    expect lines[1..].all(quote => quote.contains("<{first.source}>") or quote.contains(" more ca"))
  }
}

// An event's line, at a time from 0 to 9.
fn Event.line_at(self, number: Int, time: Int) -> Text {
  @line(number).replace_first("10:{number}", "{time}")
}

// There's a slot for every source, since fewer traces in a window can only leave a pool more room.
fn counts_within(log: [Text], window: Window) -> Map<groups.Key, Int> {
  Map.of(
    stream.find(log.map(line => line[..]), 4, window).groups,
    group => (group.key(), group.count()),
  )
}

test "windows that meet share out the log's traces, each in the group that it has with no window" (
  seed: u64,
) {
  var rng = random.new(~seed), log = List<Text>()
  for at, event in random_events(seed) { log.push(event.line_at(at + 1, rng.below(10))) }

  var sums = Map<groups.Key, Int>()
  for night in [window.parse(none, "3"), window.parse("3", "7"), window.parse("7", none)] {
    for key, count in counts_within(log, night) { sums.get_or_insert(key, 0) += count }
  }

  expect sums == counts_within(log, Window {})
}

test "a trace that lies wholly outside the window changes no group or example" (
  seed: u64,
  capacity: SmallCapacity,
) {
  var rng = random.new(~seed), with_them = List<Text>(), without = List<Text>()

  // Each source's lines from one first line to the next are all outside, or begin inside.
  var is_outside = Map<Text, Bool>()
  for at, event in random_events(seed) {
    if event.meaning == :begin { is_outside[event.source] = rng.below(2) == 0 }
    if is_outside.get(event.source) == true {
      with_them.push(event.line_at(at + 1, 5 + rng.below(5)))
      without.push("[{event.source}] ordinary output")
    } else {
      line = event.line_at(at + 1, rng.below(if event.meaning == :begin { 5 } else { 10 }))
      with_them.push(line)
      without.push(line)
    }
  }

  night = window.parse(none, "5")
  expect stream.find(with_them.map(line => line[..]), capacity, night).groups
    == stream.find(without.map(line => line[..]), capacity, night).groups
}

// Returns a basalt call's text, and the name that it should have. An address may go at each `$`.
fn stripped_call(edit rng: random.Rng, stem: Str) -> (Text, Text) {
  library =
    pick(edit rng, ["({stem}a.so$)", "({stem}b$.so)", "({stem}$ (x86)", "($)", "(<{stem}>$)"])
  (symbol, rest) = if rng.below(4) == 0 {
    (pick(edit rng, ["?", "???", "f??", "??f", "? ?", ":??", "0x", "?? ??"]), library)
  } else if rng.below(6) == 0 {
    ("", library.trim_suffix(")"))
  } else {
    ("", library + pick(edit rng, ["", "", " 08:12:01", " (pid 7)", "/c.so)", " -> 0x1"]))
  }

  no_symbol = pick(edit rng, ["??", "??", "??$", "?$?", "??:$", "?? ", "0x7f3a$", "0x1 ??", ":$"])
  written = "{if symbol.is_empty() { no_symbol } else { symbol }} {rest}"
  address = if rng.below(2) == 0 { "" } else { address_or_nothing(address_leads, rng.below(1000)) }
  name = if symbol.is_empty() { library[..min(rest.size, library.size)] } else { symbol }
  ("#0 0x4f {written.replace("$", address)}", name.replace("$", ""))
}

test "calls with no symbol are the same exactly when their libraries are" (seed: u64) {
  var rng = random.new(seed), log = List<Text>(), counts = Map<Text, Int>()
  var first_lines = Map<Text, Int>()
  stem = "l".repeat(rng.below(2) * rng.below(80))
  for _ in 0..100 {
    (text, name) = stripped_call(edit rng, stem)
    counts.increment(name)
    _ = first_lines.get_or_insert(name, log.size + 1)
    log.append(["[a] *** Fatal signal SIGSEGV", "[a] {text}", "[a] *** Core dumped"])
  }

  groups = stream.find(log.map(line => line[..])).groups
  expect groups.map(group => (group.first_line, group.count())).sorted()
    == counts.map((name, count) => (first_lines[name], count))
}
