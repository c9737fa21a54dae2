import cli
import io
import ./groups { Counting }
import ./log_file
import ./pool
import ./reassembler { Findings }
import ./report
import ./stream

// Picks the crash traces out of a shared server log, and lists the distinct crashes.
data Options {
  log: cli.FileOrDash?,        // the log to read, or else standard input
  pool: pool.Capacity = 1024,  // how many sources can be in the middle of a trace at once
}

Options is cli.Cli { log as "LOG", pool as "-p --pool" }

// A smaller file isn't worth starting cores for. It may also be one whose size is only a guess, as
// in /sys.
const large_file_size = 8 << 20

fn scan(options: Options, counting: Counting) -> Findings {
  opened = if options.log?.path() is some(path) { io.open(path) } else { io.open_stdin() }
  file = take opened else return stream.read(io.stdin(), options.pool, counting)
  stat = file.stat()
  if stat.kind == :file and stat.size >= large_file_size {
    log_file.read(file, stat.size, options.pool, counting)
  } else {
    stream.read(file.into_reader(), options.pool, counting)
  }
}

fn main() -> u8 {
  options = cli.read<Options>("crashes") catch e { return cli.report(e) }
  findings = scan(options, :totals_only) catch e { return io.report(2, "crashes: {e}") }
  io.with_stdout(write => report.render(findings, piece => write(piece.text))) catch e {
    return io.report(3, "crashes: output was lost: {e}")
  }

  0
}
