// Words the findings for a terminal.

import ./excerpt { is_printable }
import ./groups { Ending, Group }
import ./reassembler { Findings }

table explain(ending: Ending) -> Str? {
  :whole      => none
  :pool_limit => "cut short by the pool's limit"
  :next_trace => "cut short by its source's next trace"
  :end_of_log => "cut short by the end of the log"
}

// The report is only given out as these, so none of it has an ASCII control code but LF.
pub type Piece { pub readonly text: Text }
  claim is_printable(@text)

pub fn render<E>(findings: Findings, write: fn(Piece) fails E) fails E {
  write(Piece { text: summary(findings) })
  for group in findings.groups { write(Piece { text: describe(group) }) }
}

fn summary(findings: Findings) -> Text {
  claim is_printable(result)

  var crashes = 0, whole = 0, incomplete = 0
  for group in findings.groups {
    if group.is_complete {
      crashes += 1
      whole += group.count()
    } else {
      incomplete += group.count()
    }
  }

  lines = findings.lines
  var text = "{lines.all.with_noun("line")}: "
  text.add("{crashes.with_noun("distinct crash", "distinct crashes")} ")
  text.add("in {whole.with_noun("whole trace")}, {incomplete.with_noun("incomplete trace")}\n")
  if lines.untagged > 0 {
    text.add("skipped {lines.untagged.with_noun("line")} with no source\n")
  }

  if lines.stray > 0 {
    text.add("skipped {lines.stray.with_noun("trace line")} outside any open trace\n")
  }

  text
}

fn describe(group: Group) -> Text {
  claim is_printable(result)

  label = if group.is_complete { "crash" } else { "incomplete" }
  var text = "\n{label} {group.fingerprint.hex(16)} ({group.style.name}), "
  text.add("seen {group.count().with_noun("time")}\n")
  for ending in Ending.all {
    count = group.count_of(ending)
    if count > 0 and explain(ending) is some(why) { text.add("  {count.with_commas()} {why}\n") }
  }

  text + "  example from [{group.example.source}], line {group.first_line}{group.example.lines}"
}
