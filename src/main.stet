import cli
import io
import ./pool
import ./reassembler { Findings }
import ./report
import ./stream

// Picks the crash traces out of a shared server log, and lists the distinct crashes.
data Options {
  log: cli.FileOrDash?,        // the log to read, or else standard input
  pool: pool.Capacity = 1024,  // how many sources can be in the middle of a trace at once
}

Options is cli.Cli { log as "LOG", pool as "-p --pool" }

fn scan(options: Options) -> Findings {
  stream.read(io.reader_or_stdin(options.log?.path()), options.pool)
}

fn main() -> u8 {
  options = cli.read<Options>("crashes") catch e { return cli.report(e) }
  findings = scan(options) catch e { return io.report(2, "crashes: {e}") }
  io.with_stdout(write => report.render(findings, write)) catch e {
    return io.report(3, "crashes: output was lost: {e}")
  }

  0
}
