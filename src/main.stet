import cli
import io
import ./extras { Evidence, Extras, NoExtras }
import ./findings { Findings }
import ./known
import ./log_file
import ./pool
import ./report
import ./setup { Setup }
import ./stream
import ./triage
import ./window as windows

// Picks the crash traces out of a shared server log, and lists the distinct crashes.
data Options {
  log: cli.FileOrDash?,  // the log to read, or else standard input
  pool: pool.Capacity = 1024,  // how many sources can be in the middle of a trace at once
  known: cli.File?,  // check the crashes against this list, and exit with 1 if any needs attention
  since: cli.AnyText?,  // pass over traces that begin before this time, as the log writes it
  until: cli.AnyText?,  // pass over traces that begin at this time or later
}

Options is cli.Cli {
  log as "LOG",
  pool as "-p --pool",
  known as "--known FILE",
  since as "--since TIME",
  until as "--until TIME"
}

// A smaller file isn't worth starting cores for. It may also be one whose size is only a guess, as
// in /sys.
const large_file_size = 8 << 20

fn scan<X: Extras>(log: cli.FileOrDash?, setup: Setup) -> Findings<X> {
  opened = if log?.path() is some(path) { io.open(path) } else { io.open_stdin() }
  file = take opened else return stream.read(io.stdin(), setup)
  stat = file.stat()
  if stat.kind == :file and stat.size >= large_file_size {
    log_file.read(file, stat.size, setup)
  } else {
    stream.read(file.into_reader(), setup)
  }
}

// Returns the exit code, which is 1 if a crash or a misplaced first line needs attention.
fn check_against(list: cli.File, log: cli.FileOrDash?, setup: Setup) -> u8 {
  bytes = io.read(list.path()) catch e { return io.report(2, "crashes: {e}") }
  entries = known.parse(bytes) catch e {
    return io.report(2, "crashes: {list}: line {e.number}: {e.problem.message}")
  }

  findings = scan<Evidence>(log, setup) catch e { return io.report(2, "crashes: {e}") }
  Evidence { sources, audit } = findings.extras
  lines = findings.lines
  if findings.groups.is_empty() and audit.why_unchecked(lines.all, lines.untagged) is some(why) {
    return io.report(2, "crashes: the log wasn't checked, as {why.reason}")
  }

  checked = triage.check(findings.groups, sources, entries)
  io.with_stdout(
    write => report.render_triage(findings, checked, piece => write(piece.text))
  ) catch e {
    return lost_output(e)
  }

  if checked.needs_attention() or audit.misplaced is not none { 1 } else { 0 }
}

fn lost_output(e: io.Error) -> u8 { io.report(3, "crashes: output was lost: {e}") }

fn main() -> u8 {
  options = cli.read<Options>("crashes", reject_repeats: true) catch e { return cli.report(e) }
  window = windows.parse(options.since?.text(), options.until?.text()) catch e {
    return cli.report(cli.invalid("crashes", e.message))
  }

  setup = Setup { capacity: options.pool, window }
  if options.known is some(list) { return check_against(list, options.log, setup) }

  findings = scan<NoExtras>(options.log, setup) catch e { return io.report(2, "crashes: {e}") }
  io.with_stdout(write => report.render(findings, piece => write(piece.text))) catch e {
    return lost_output(e)
  }

  0
}
