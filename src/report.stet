// Words the findings for a terminal.

import ./audit { Audit }
import ./excerpt { is_printable, printable, quote }
import ./extras { Evidence, NoExtras }
import ./findings { Findings }
import ./groups { Ending, Group }
import ./known { Entry }
import ./tally { Spread }
import ./triage { Judged, Triage, Verdict }

table explain(ending: Ending) -> Str? {
  :whole      => none
  :pool_limit => "cut short by the pool's limit"
  :next_trace => "cut short by its source's next trace"
  :end_of_log => "cut short by the end of the log"
}

// The report is only given out as these, so none of it has an ASCII control code but LF.
pub type Piece { pub readonly text: Text }
  claim is_printable(@text)

pub fn render<E>(findings: Findings<NoExtras>, write: fn(Piece) fails E) fails E {
  write(Piece { text: summary(findings) })
  for group in findings.groups {
    write(Piece { text: "\n{headline(group)}\n{details(group)}" })
  }
}

// The report on findings that have been checked against the list of known crashes.
pub fn render_triage<E>(findings: Findings<Evidence>, triage: Triage, write: fn(Piece) fails E)
    fails E {
  write(Piece {
    text: summary(findings) + misplaced_line(findings.extras.audit) + verdict_counts(triage),
  })

  var previous: Verdict? = none
  for judged in triage.judged {
    // The known groups come last, and share one empty line.
    if previous != :known { write(Piece { text: "\n" }) }
    write(Piece { text: describe(judged) })
    previous = judged.verdict
  }

  if not triage.not_seen.is_empty() { write(Piece { text: "\n" }) }
  for missing in triage.not_seen {
    write(Piece { text: "not seen: {missing.fingerprint.hex(16)}{listed_as(missing.entry)}\n" })
  }
}

fn summary<X>(findings: Findings<X>) -> Text {
  claim is_printable(result)

  var crashes = 0, whole = 0, incomplete = 0
  for group in findings.groups {
    if group.is_complete {
      crashes += 1
      whole += group.count()
    } else {
      incomplete += group.count()
    }
  }

  lines = findings.lines
  var text = "{lines.all.with_noun("line")}: "
  text.add("{crashes.with_noun("distinct crash", "distinct crashes")} ")
  text.add("in {whole.with_noun("whole trace")}, {incomplete.with_noun("incomplete trace")}\n")
  if lines.untagged > 0 {
    text.add("skipped {lines.untagged.with_noun("line")} with no source\n")
  }

  if lines.stray > 0 {
    text.add("skipped {lines.stray.with_noun("trace line")} outside any open trace\n")
  }

  if lines.outside > 0 {
    text.add("skipped {lines.outside.with_noun("trace line")} outside the window\n")
  }

  text
}

fn misplaced_line(audit: Audit) -> Text {
  claim is_printable(result)

  misplaced = audit.misplaced else return ""
  skipped = misplaced.count.with_noun("misplaced first line")
  "skipped {skipped}, starting at line {misplaced.first_line}\n"
}

fn verdict_counts(triage: Triage) -> Text {
  claim is_printable(result)

  var text = ""
  for verdict in Verdict.all {
    count = triage.judged.count(judged => judged.verdict == verdict)
    text.add("{count.with_commas()} {verdict.name}, ")
  }

  text + "{triage.not_seen.size.with_commas()} not seen\n"
}

fn describe(judged: Judged) -> Text {
  claim is_printable(result)

  var text = "{judged.verdict.name}: {headline(judged.group)}"
  text.add(" on {judged.spread.source_count.with_noun("source")}")
  if judged.entry is some(entry) { text.add(listed_as(entry)) }
  text.add("\n")
  if judged.verdict != :known {
    text.add(sources_line(judged.spread) + details(judged.group))
  }

  text
}

fn listed_as(entry: Entry) -> Text {
  claim is_printable(result)

  ", listed as {quote(entry.written)}"
}

fn sources_line(spread: Spread) -> Text {
  claim is_printable(result)

  var text = "  from "
  for at, share in spread.busiest {
    if at > 0 { text.add(", ") }
    text.add("[{printable(share.source)}] {share.count.with_commas()}")
  }

  others = spread.source_count - spread.busiest.size
  if others > 0 { text.add(", and {others.with_commas()} more") }
  text + "\n"
}

fn headline(group: Group) -> Text {
  claim is_printable(result)

  label = if group.is_complete { "crash" } else { "incomplete" }
  "{label} {group.fingerprint.hex(16)} ({group.style.name}), seen {group.count().with_noun("time")}"
}

// Why its traces were cut short, and its example.
fn details(group: Group) -> Text {
  claim is_printable(result)

  var text = ""
  for ending in Ending.all {
    count = group.count_of(ending)
    if count > 0 and explain(ending) is some(why) { text.add("  {count.with_commas()} {why}\n") }
  }

  text + "  example from [{group.example.source}], line {group.first_line}{group.example.lines}"
}
