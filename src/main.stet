// The command: reads the options and the files, and prints the report.
import cli
import gzip
import io
import system
import time
import ./assembly { Assembled }
import ./boots { Boot }
import ./choices { Choices }
import ./eras
import ./history
import ./journal { Gathered, Journal }
import ./journal_files { Export }
import ./lines { day, year }
import ./log_files { LogFile }
import ./phrases { Phrases }
import ./report
import ./rotation
import ./rows { Skipped }

// Splits system logs into boots, dates their lines and says how each boot ended.
// Each line is TIME UPTIME MESSAGE, as in: 2027-01-05T10:00:00Z [12.345] eth0: link up
data Options {
  files: List<cli.FileOrDash>,  // plain or gzipped logs. With none, standard input is read
  journal: Bool,  // every input is what journalctl -o json prints, and each boot ID is one boot
  lines: Bool,  // print every line with its boot and true time, in place of the list of boots
  keep_order: Bool,  // the files are given oldest first, whatever their names say
  crash: List<Phrase>,  // a boot that ends with TEXT in a message crashed
  clean: List<Phrase>,  // a boot that ends with TEXT in a message shut down cleanly
  restored: List<Phrase>,  // a message with TEXT says that the clock was moved to a stored time
  ignore: List<Phrase>,  // leave messages with TEXT out of --lines and unexplained endings
  not_before: Limit?,  // distrust earlier clocks. The default is worked out from the logs
  not_after: Limit?,  // distrust later clocks. The default is a year from today
}
  where not (not_before is some(from) and not_after is some(to) and from.is_after(to)),
    "--not-before is later than --not-after"

type Limit = time.Date where 1970 <= it.year <= 2999, "must be in the years 1970 to 2999"

type Phrase = Text where not it.is_empty(), "can't be empty"

Options is cli.Cli {
  files as "FILE"
  crash as "--crash TEXT"
  clean as "--clean TEXT"
  restored as "--restored TEXT"
  ignore as "--ignore TEXT"
  not_before as "--not-before DATE"
  not_after as "--not-after DATE"
}

const gzip_magic: [u8; 2] = [0x1f, 0x8b]
const max_skipped_shown = 5

type Unreadable { message: Text }

fn warn(message: Str) { Log.line("boots: {system.unquoted_line(message)}") }

fn read_file(name: Str, path: Path?) -> LogFile {
  contents = io.reader_or_stdin(path).read_all() catch e {
    fail Unreadable { message: e.unquoted() }
  }

  if not contents.starts_with(gzip_magic) { return log_files.parse(name, contents) }
  unpacked = gzip.decompress(contents) catch e { fail Unreadable { message: "{name}: {e}" } }
  log_files.parse(name, unpacked)
}

fn read_files(files: [cli.FileOrDash]) -> List<LogFile> {
  if files.is_empty() { return [read_file("-", none)] }
  files.map(file => read_file(file.text(), file.path()))
}

fn read_export(name: Str, path: Path?) -> Export {
  {
    var input = io.reader_or_stdin(path)
    _ = input.fill(gzip_magic.size)
    if not input.buffered().starts_with(gzip_magic) {
      return journal_files.parse(() => input.next())
    }

    var unpacker = gzip.Decompressor.new(:gzip, system.no_limit)
    journal_files.parse(() => unpacker.next(() => input.next()))
  } catch e {
    match e {
      io.Error(problem) => fail Unreadable { message: problem.unquoted() }
      gzip.Error(problem) => fail Unreadable { message: "{name}: {problem}" }
    }
  }
}

fn warn_of_skipped_lines(name: Str, all: [Skipped]) {
  for skipped in all.first_items(max_skipped_shown) {
    warn("{name}:{skipped.line_number}: skipped: {skipped.problem.message}")
  }

  if all.size > max_skipped_shown { warn("{name}: skipped {all.size} lines in all") }
}

// The boots that the files hold.
data Input { found: List<Boot>, has_skipped_lines: Bool }

fn read_logs(named: [cli.FileOrDash], choices: Choices) -> Input {
  // The boots are those of the whole log, which is made of all the files.
  claim before assembly.assemble(files, _) {
    any read_files(_) returned all { files == all }
  }

  claim if succeeds {
    any assembly.assemble(_, _) returned assembled { boots.is_split(assembled.log, result.found) }
  }

  files = read_files(named)
  for file in files { warn_of_skipped_lines(file.name, file.skipped) }
  has_skipped_lines = files.any(file => not file.skipped.is_empty())
  for gap in rotation.arrange(files.map(file => file.name), choices.file_order).gaps {
    warn(report.describe_gap(gap))
  }

  Assembled { log, doubts, .. } = take assembly.assemble(files, choices)
  for doubt in doubts { warn(report.describe_doubt(doubt)) }
  Input { found: boots.split(log), has_skipped_lines }
}

// Returns each file's name and path, in the order in which to read them.
fn export_sources(files: [cli.FileOrDash], order: rotation.Order) -> List<(Text, Path?)> {
  if files.is_empty() { return [("-", none)] }
  sources: List<(Text, Path?)> = files.map(file => (file.text(), file.path()))
  rotation.arrange(sources.map(source => source.0), order).sequence().map(at => sources[at])
}

fn read_journal(named: [cli.FileOrDash], choices: Choices) -> Input {
  // The boots are gathered from all the entries that were read, and from no others.
  claim after read_export(_, _) returned export { Journal.add_file(entries: export.entries) called }
  claim before Journal.add_file(_, entries) {
    any read_export(_, _) returned export { entries == export.entries }
  }

  claim if succeeds {
    any Journal.gather(_) returned gathered { result.found == gathered.boots }
  }

  var so_far = Journal.new(), has_skipped_lines = false
  for (name, path) in export_sources(named, choices.file_order) {
    Export { entries, skipped } = take read_export(name, path)
    warn_of_skipped_lines(name, skipped)
    if not skipped.is_empty() { has_skipped_lines = true }
    so_far.add_file(entries)
  }

  Gathered { boots: found, files_agree } = take so_far.gather()
  if not files_agree { warn("the files disagree on the order of the boots") }
  Input { found, has_skipped_lines }
}

fn clock_limits(not_before: Limit?, not_after: Limit?, today: time.Date) -> eras.Limits {
  last_day = match not_after {
    some(date) => date.start_of_day().micros()
    none => today.start_of_day().micros() + year
  }

  eras.Limits {
    not_before: not_before.map(date => date.start_of_day().micros()),
    not_after: last_day + day - 1,
  }
}

fn Options.choices(self, today: time.Date) -> Choices {
  Choices {
    limits: clock_limits(@not_before, @not_after, today),
    phrases: Phrases { crash: @crash, clean: @clean, restored: @restored, ignored: @ignore },
    file_order: if @keep_order { :as_given } else { :by_name },
  }
}

fn main() -> u8 {
  // What's reported is the whole history of the whole log, so the claims on those cover it.
  claim before history.reconstruct(found, _) {
    any read_logs(_, _) returned input { found == input.found }
      or any read_journal(_, _) returned input { found == input.found }
  }

  // The lines that are ignored are those that the user named.
  claim before history.reconstruct(_, choices) {
    any cli.read<Options>(_) returned options { choices.phrases.ignored == options.ignore }
  }

  claim before report.dated_lines(_, phrases, _) {
    any cli.read<Options>(_) returned options { phrases.ignored == options.ignore }
  }

  claim before report.summary(past) {
    any history.reconstruct(_, _) returned made { past == made }
  }

  claim before report.dated_lines(entries, _, _) {
    any history.reconstruct(_, _) returned made { entries == made.entries }
  }

  options = cli.read<Options>("boots") catch e { return cli.report(e) }
  choices = options.choices(time.date(Clock.now()))
  input = (if options.journal {
    read_journal(options.files, choices)
  } else {
    read_logs(options.files, choices)
  }) catch e {
    warn(e.message)
    return 2
  }

  past = history.reconstruct(take input.found, choices) catch _ {
    warn("the uptimes add up to more than {history.max_years} years")
    return 2
  }

  io.with_stdout(add => {
    if options.lines {
      report.dated_lines(past.entries, choices.phrases, add)
    } else {
      add(report.summary(past))
    }
  }) catch e {
    warn("the output is incomplete: {e.unquoted()}")
    return 3
  }

  if input.has_skipped_lines { 1 } else { 0 }
}
