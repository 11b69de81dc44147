// Makes one log out of the files that the user named.
import ./boots
import ./choices { Choices }
import ./clock { Period }
import ./cut_lines
import ./eras
import ./false_dates { FalseDates }
import ./lines { Line, year }
import ./log_files { LogFile }
import ./matching { holds_run }
import ./overlap { Doubt, Piece, Span, has_run }
import ./repeats
import ./restores
import ./rotation

// Each file that has any lines has a span, in the order in which they were named.
pub data Assembled { log: List<Line>, spans: List<Span>, doubts: List<Doubt> }

// Says whether all of the file's lines are in the log, one straight after another.
spec fn holds_file(log: [Line], file: LogFile) -> Bool {
  any at in 0..=log.size {
    at + file.lines.size <= log.size and cut_lines.are_lines_of(file, log[at..at + file.lines.size])
  }
}

fn arrange(files: [LogFile], choices: Choices) -> rotation.Arrangement {
  rotation.arrange(files.map(file => file.name), choices.file_order)
}

// Each log's rotations are joined first. Then a set that was copied on another day can be placed as
// a whole, though only some of its files overlap the others.
fn join(take files: List<LogFile>, believable: Period, choices: Choices) -> Assembled {
  claim every file in old files { holds_run(result.log, file.lines) }

  spec whole = files
  families = arrange(files, choices).families

  // Any file can show that a date is false, even one of another log.
  shown_by_files = if families.size < files.size {
    false_dates.find(
      families.flatten().map(index => files[index].lines[..]),
      believable,
      choices.phrases,
    )
  } else {
    FalseDates()
  }

  var doubts = List<Doubt>(), joined = List<Piece>()
  for count, family in families {
    invariant every done in families[..count] {
      every at in done { at < whole.size and has_run(joined, whole[at].lines) }
    }

    var pieces = List<Piece>()
    for taken, index in family {
      invariant every at, file in whole {
        files[at].lines == file.lines or has_run(joined, file.lines) or has_run(pieces, file.lines)
      }

      invariant every at in family[..taken] {
        at < whole.size and (has_run(joined, whole[at].lines) or has_run(pieces, whole[at].lines))
      }

      lines = replace(edit files[index].lines, [])
      span = Span { file: index, from: 0, size: lines.size }
      pieces.push(Piece { name: files[index].name, lines, spans: [span] })
    }

    spec parts = pieces
    merged = overlap.merge(pieces, :rotations, believable, shown_by_files, edit doubts)
    prove every file in whole {
      if has_run(parts, file.lines) { holds_run(merged.lines, file.lines) }
    }

    joined.push(merged)
  }

  shown_by_logs = if joined.size > 1 {
    false_dates.find(joined.map(piece => piece.lines[..]), believable, choices.phrases)
  } else {
    FalseDates()
  }

  spec parts = joined
  Piece { lines: log, spans, .. } =
    take overlap.merge(joined, :separate_logs, believable, shown_by_logs, edit doubts)
  prove every file in whole { holds_run(log, file.lines) } by {
    overlap.holds_their_runs(log, parts, file.lines)
  }

  Assembled { log, spans: spans.sorted_by(span => span.file), doubts }
}

// The boots whose clocks decide which dates can show overlap. A rotation can part a restored time
// from the line that announces it, so logs with such a line are first joined by any date at all.
fn draft_boots(files: [LogFile], widest: Period, choices: Choices) -> List<boots.Boot> {
  if files.any(file => file.lines.any(line => restores.is_restore(line.message, choices.phrases))) {
    boots.split(join(copy files, widest, choices).log)
  } else {
    files.flat_map(file => boots.split(file.lines))
  }
}

// Dates that are all within a year are one era, so there's no need to read the boots first.
fn spans_over_a_year(files: [LogFile], widest: Period) -> Bool {
  var oldest = widest.to, newest = widest.from
  for file in files {
    for line in file.lines {
      if not widest.has(line.calendar) { continue }
      oldest = min(oldest, line.calendar)
      newest = max(newest, line.calendar)
    }
  }

  newest - oldest > year
}

// A file gets one warning at most that boots may be listed twice.
fn find_repeated(assembled: Assembled, names: [Text]) -> List<Doubt> {
  var warned = Set<Str>(), doubts = List<Doubt>()
  for doubt in assembled.doubts {
    if doubt is :misaligned(name, _) { warned.add(name) }
  }

  for repeat in repeats.find(assembled.log, assembled.spans) {
    name = names[repeat.file]
    if not warned.has(name) { doubts.push(:repeated(name, repeat.line)) }
    warned.add(name)
  }

  doubts
}

fn assemble_as_they_are(take files: List<LogFile>, choices: Choices) -> Assembled {
  claim every file in old files { holds_run(result.log, file.lines) }

  var believable = choices.limits.widest()
  if files.size > 1 and choices.limits.not_before is none and spans_over_a_year(files, believable) {
    believable =
      eras.overlap_period(draft_boots(files, believable, choices), believable, choices.phrases)
  }

  names = files.map(file => file.name)
  var assembled = join(files, believable, choices)
  assembled.doubts.append(find_repeated(assembled, names))
  assembled
}

pub fn assemble(take files: List<LogFile>, choices: Choices) -> Assembled {
  // Whatever the files are called, and however they overlap, no line of any of them is lost.
  claim every file in old files { holds_file(result.log, file) }

  var guesses = cut_lines.guess(files, arrange(files, choices).sequence())
  while guesses.any(own => not own.is_empty()) {
    completed = cut_lines.complete(files, guesses)
    assembled = assemble_as_they_are(completed, choices)
    unjoined = cut_lines.find_unjoined(guesses, assembled.spans, assembled.log.size)
    if unjoined.is_empty() { return assembled }
    cut_lines.take_back(edit guesses, unjoined, files)
  }

  assemble_as_they_are(files, choices)
}
