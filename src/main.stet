// The command: reads the options and the files, and prints the report.
import cli
import gzip
import io
import system
import time
import ./assembly { Assembled }
import ./boots
import ./endings
import ./eras
import ./history
import ./lines { day, year }
import ./log_files { LogFile }
import ./report
import ./rotation

// Splits system logs into boots, dates their lines and says how each boot ended.
// Each line is TIME UPTIME MESSAGE, as in: 2027-01-05T10:00:00Z [12.345] eth0: link up
data Options {
  files: List<cli.FileOrDash>,  // plain or gzipped logs. With none, standard input is read
  lines: Bool,  // print every line with its boot and true time, in place of the list of boots
  keep_order: Bool,  // the files are given oldest first, whatever their names say
  crash: List<Phrase>,  // a boot that ends with TEXT in a message crashed
  clean: List<Phrase>,  // a boot that ends with TEXT in a message shut down cleanly
  restored: List<Phrase>,  // a message with TEXT says that the clock was moved to a stored time
  not_before: Limit?,  // distrust earlier clocks. The default is worked out from the logs
  not_after: Limit?,  // distrust later clocks. The default is a year from today
}
  where not (not_before is some(from) and not_after is some(to) and from.is_after(to)),
    "--not-before is later than --not-after"

type Limit = time.Date where 1970 <= it.year <= 2999, "must be in the years 1970 to 2999"

type Phrase = Text where not it.is_empty(), "can't be empty"

Options is cli.Cli {
  files as "FILE"
  crash as "--crash TEXT"
  clean as "--clean TEXT"
  restored as "--restored TEXT"
  not_before as "--not-before DATE"
  not_after as "--not-after DATE"
}

const gzip_magic: [u8; 2] = [0x1f, 0x8b]
const max_skipped_shown = 5

type Unreadable { message: Text }

fn warn(message: Str) { Log.line("boots: {system.unquoted_line(message)}") }

fn read_file(name: Str, path: Path?) -> LogFile {
  contents = io.reader_or_stdin(path).read_all() catch e {
    fail Unreadable { message: e.unquoted() }
  }

  if not contents.starts_with(gzip_magic) { return log_files.parse(name, contents) }
  unpacked = gzip.decompress(contents) catch e { fail Unreadable { message: "{name}: {e}" } }
  log_files.parse(name, unpacked)
}

fn read_files(files: [cli.FileOrDash]) -> List<LogFile> {
  if files.is_empty() { return [read_file("-", none)] }
  files.map(file => read_file(file.text(), file.path()))
}

fn warn_of_skipped_lines(file: LogFile) {
  for skipped in file.skipped.first_items(max_skipped_shown) {
    warn("{file.name}:{skipped.line_number}: skipped: {skipped.problem.message}")
  }

  if file.skipped.size > max_skipped_shown {
    warn("{file.name}: skipped {file.skipped.size} lines in all")
  }
}

fn clock_limits(not_before: Limit?, not_after: Limit?, today: time.Date) -> eras.Limits {
  last_day = match not_after {
    some(date) => date.start_of_day().micros()
    none => today.start_of_day().micros() + year
  }

  eras.Limits {
    not_before: not_before.map(date => date.start_of_day().micros()),
    not_after: last_day + day - 1,
  }
}

fn main() -> u8 {
  // What's reported is the whole history of the whole log, so the claims on those cover it.
  claim before assembly.assemble(files, _, _, _) {
    any read_files(_) returned all { files == all }
  }

  claim before history.reconstruct(found, _, _, _) {
    any assembly.assemble(_, _, _, _) returned assembled { boots.is_split(assembled.log, found) }
  }

  claim before report.summary(past) {
    any history.reconstruct(_, _, _, _) returned made { past == made }
  }

  claim before report.dated_lines(entries, _) {
    any history.reconstruct(_, _, _, _) returned made { entries == made.entries }
  }

  options = cli.read<Options>("boots") catch e { return cli.report(e) }
  files = read_files(options.files) catch e {
    warn(e.message)
    return 2
  }

  for file in files { warn_of_skipped_lines(file) }
  exit_code: u8 = if files.all(file => file.skipped.is_empty()) { 0 } else { 1 }
  if not options.keep_order {
    for gap in rotation.gaps(files.map(file => file.name)) { warn(report.describe_gap(gap)) }
  }

  limits = clock_limits(options.not_before, options.not_after, time.date(Clock.now()))
  Assembled { log, doubts } =
    take assembly.assemble(files, limits, options.restored, options.keep_order)
  for doubt in doubts { warn(report.describe_doubt(doubt)) }

  phrases = endings.Phrases { crash: options.crash, clean: options.clean }
  past = history.reconstruct(boots.split(log), limits, phrases, options.restored) catch _ {
    warn("the uptimes add up to more than {history.max_years} years")
    return 2
  }

  io.with_stdout(add => {
    if options.lines { report.dated_lines(past.entries, add) } else { add(report.summary(past)) }
  }) catch e {
    warn("the output is incomplete: {e.unquoted()}")
    return 3
  }

  exit_code
}
