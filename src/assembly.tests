import ./lines { second }
import ./sketches { Count, Sketch, cut_into_parts, line_at }

const limits = eras.Limits { not_after: 58 * year }

// This is within a year of the right time, so it can be believed.
const built_in = 57 * year - year / 2

// Each boot logs a line every 4 seconds.
fn steady_boots(drawn: [Sketch], wakes_to: Int) -> List<Line> {
  List.filled_by(drawn.size, at => drawn[at].log(at, wakes_to, [4, 4, 4])).flatten()
}

fn filled_parts(log: [Line], sizes: [Count]) -> List<List<Line>> {
  cut_into_parts(log, sizes).filter(part => not part.is_empty())
}

// What says which file is oldest.
type Naming = counts | command_line | kept_order

fn Naming.choices(self) -> Choices {
  Choices { limits, file_order: if self == :kept_order { :as_given } else { :by_name } }
}

fn named(parts: [List<Line>], naming: Naming) -> List<LogFile> {
  List.filled_by(parts.size, index => {
    name = match naming {
      :counts => "log.{parts.size - index}"
      :command_line => "part{index}"
      :kept_order => "log.{index}"
    }

    LogFile { name, lines: parts[index] }
  })
}

// Says whether the log is the files in their order, with each beginning no later than the last one
// ends. A file that isn't a rotation may instead be a copy of earlier lines.
fn is_in_order(log: [Line], files: [LogFile], naming: Naming) -> Bool {
  var end = 0
  for file in files {
    starts = List.filled_by(end + 1, at => at)
    at = starts.last_where(start => log[start..].starts_with(file.lines)) else return false
    end = max(at + file.lines.size, if naming == :command_line { end } else { 0 })
  }

  end == log.size
}

// How a file shows that the built-in date is false. It shares no line with the others.
type Evidence = corrected | corrected_after_drift | restored | restored_after_its_line

fn Evidence.lines(self) -> List<Line> {
  right = 57 * year + year / 4
  match self {
    :corrected => [line_at(built_in, 0, "start"), line_at(right, 9, "set")]
    :corrected_after_drift => [
      line_at(built_in + 90 * second, 500_000, "offline"),
      line_at(right, 500_009, "set"),
    ]
    :restored => [line_at(0, 0, "Linux version 6"), line_at(built_in, 2, "System time advanced to")]
    :restored_after_its_line => [
      line_at(0, 1, "System time advanced to"),
      line_at(built_in, 2, "up"),
    ]
  }
}

test "a date that any file shows to be false moves no file out of order" (
  drawn: List<Sketch>,
  sizes: List<Count>,
  evidence: Evidence,
  is_evidence_first: Bool,
) {
  naming = each(Naming.all)
  var files = named(filled_parts(steady_boots(drawn, built_in), sizes), naming)
  other = LogFile { name: "other", lines: evidence.lines() }
  files.insert(if is_evidence_first { 0 } else { files.size }, other)
  expect is_in_order(assemble(files, naming.choices()).log, files, naming)
}

test "each file's span is where its lines are, however the files overlap" (
  drawn: List<Sketch>,
  cuts: List<(u8, Count)>,
  naming: Naming,
) {
  log = steady_boots(drawn, each(0, built_in))
  parts = cuts.map(((from, size)) => copy log[Int(from) % (log.size + 1)..].first_items(size))
  assembled = assemble(named(parts, naming), naming.choices())
  expect assembled.spans.map(span => span.file)
    == List.filled_by(parts.size, at => Size(at)).filter(at => not parts[at].is_empty())
  for span in assembled.spans {
    expect assembled.log[span.from..span.from + span.size] == parts[span.file]
  }
}

// What a boot's one line after its banner says. Each of these begins with the one before it.
table Outcome | message: Str {
  bare        | "kernel:"
  begun       | "kernel: Kernel"
  panic       | "kernel: Kernel panic"
  longer      | "kernel: Kernel panic - not syncing"
}

fn short_boots(outcomes: [Outcome], wakes_to: Int) -> List<Line> {
  outcomes.flat_map(outcome => {
    var boot: List<Line> = [line_at(wakes_to, 0, "Linux version 6")]
    boot.push(line_at(wakes_to, 8, outcome.message))
    boot
  })
}

// A file of short boots, which may begin after the first one's banner.
data Short { outcomes: [Outcome; 3], boots: Count, has_banner: Bool, may_be_cut: Bool }

test "each line that's shown is one that a file has, and is shown for no other" (
  shorts: List<Short>,
  naming: Naming,
) {
  wakes_to = each(0, built_in)
  parts = shorts.first_items(5).map(short => {
    log = short_boots(short.outcomes[..short.boots], wakes_to)
    copy log.last_items(if short.has_banner { log.size } else { max(log.size - 1, 0) })
  })

  var files = named(parts, naming)
  for index, edit file in files { file.may_be_cut = shorts[index].may_be_cut }
  Assembled { log, spans, .. } = assemble(files, naming.choices())
  for at, line in log {
    expect spans.any(span => parts[span.file].get(at - span.from) == some(line))
  }

  for line in log {
    expect log.count(other => other == line) <= parts.flatten().count(other => other == line)
  }
}

// Each word is a message that begins with its uptime. A file that doesn't end with a full stop has
// no last newline. Returns the log's messages.
fn completed(texts: [Str], date: Str = "1970-01-01") -> Text {
  files = List.filled_by(texts.size, index => {
    rows = texts[index].trim_suffix(".")
      .words()
      .map(word => "{date}T00:00:0{word[..1]}Z [{word[..1]}] {word}")
    ending = if texts[index].ends_with(".") { "\n" } else { "" }
    log_files.parse("log.{texts.size - index}", rows.join("\n") + ending)
  })

  assemble(files, Choices { limits }).log.map(line => line.message).join(" ")
}

test "half a line is completed from a file that has all of it" {
  expect completed(["1a 2caf", "1a 2café."]) == "1a 2café"
  expect completed(["1a 2caf", "2café."]) == "1a 2café"
  expect completed(["1a 2caf", "1b 2café."]) == "1a 2caf 1b 2café"
  expect completed(["1a 2caf.", "1a 2café."]) == "1a 2caf 1a 2café"
}

test "completing half a line takes a date, unless the files are joined at their ends" {
  files: [Str] = ["1a 2caf", "9z.", "1a 2café 3b."]
  expect completed(files) == "1a 2caf 9z 1a 2café 3b"
  expect completed(files, "2026-12-01") == "1a 2café 3b 9z"
}

test "of several boots' lines, a cut line is completed by the one that it's joined at" {
  expect completed(["0a 8kx 0a 8k", "0a 8kx 0a 8ky."]) == "0a 8kx 0a 8ky"
  expect completed(["0a 8kx.", "9z 0a 8k", "0a 8ky."]) == "0a 8kx 9z 0a 8ky"
  expect completed(["0a 8kx 0a 8ky.", "0a 8k"]) == "0a 8kx 0a 8ky"
}

test "copies that are cut at different places are completed as far as they're joined" {
  expect completed(["0a 8k", "0a 8ke", "0a 8kernel."]) == "0a 8kernel"
  expect completed(["0a 8kernel.", "8ke", "8k"], "2026-12-01") == "0a 8kernel"
  expect completed(["0a 8k", "0a 8k", "8kernel."]) == "0a 8kernel"
  expect completed(["0a 8k", "0a 8ke", "9z.", "0a 8kernel."]) == "0a 8ke 9z 0a 8kernel"
  expect completed(["0a 8k", "0a 8k", "9z.", "0a 8kernel."]) == "0a 8k 9z 0a 8kernel"
}

test "a cut line isn't completed from the boot that lines up longest if its file isn't joined" {
  expect completed(["0a 8kx 9z.", "0a 8k", "8ky."]) == "0a 8kx 9z 0a 8ky"
}

test "a copy's cut line isn't completed from a boot that it repeats" {
  expect completed(["0a 8kx 0a 8k", "0a 8kx 0a 8k"]) == "0a 8kx 0a 8k"
  expect completed(["0a 8kx 0a 8k", "0a 8kx 0a 8k 0a 9y."]) == "0a 8kx 0a 8k 0a 9y"
  expect completed(["9z 0a 8kx 0a 8k", "0a 8kx 0a 8k"]) == "9z 0a 8kx 0a 8k"
  expect completed(["0a 8kx 0a 8k.", "0a 8kx 0a 8k", "0a 8ky."]) == "0a 8kx 0a 8k 0a 8ky"
}

test "a cut copy adds nothing to the log that it was made from" (
  outcomes: List<Outcome>,
  copied: u8,
  is_whole: Bool,
) {
  log = short_boots(outcomes, each(0, built_in))
  var lines = copy log.first_items(Int(copied) % (log.size + 1))
  if not is_whole and edit lines.last() is some(last) { last.message.truncate(3) }
  files: List<LogFile> = [
    LogFile { name: "copy", lines, may_be_cut: true },
    LogFile { name: "log", lines: log },
  ]

  expect assemble(files, Choices { limits }).log == log
}

test "a built-in date moves no file though each correction from it comes at a rotation" {
  naming = each(Naming.all)
  log = steady_boots(List.filled(2, Sketch { lines: 2, set_before_line: 0 }), built_in)
  files = named(filled_parts(log, [1, 3]), naming)
  expect assemble(files, naming.choices()).log == log
}

test "a right date still orders files whose wrong order looks like a correction from it" {
  naming = each(Naming.all)
  log = steady_boots(List.filled(2, Sketch { lines: 3, set_before_line: 0 }), 0)
  files = named([copy log[1..6], copy log[..2], copy log[6..]], naming)
  expect assemble(files, naming.choices()).log == log
}
