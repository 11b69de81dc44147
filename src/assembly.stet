// Makes one log out of the files that the user named. `assemble` gives the passes in order.
import ./boots
import ./choices { Choices }
import ./clock { Period }
import ./cut_lines
import ./eras
import ./false_dates { FalseDates }
import ./lines { Line, year }
import ./log_files { LogFile }
import ./matching { holds_run }
import ./overlap { Doubt, Piece, Span, has_run }
import ./phrases { Phrases }
import ./repeats
import ./restores
import ./rotation { Arrangement }

// Each file that has any lines has a span, in the order in which they were named.
pub data Assembled { log: List<Line>, spans: List<Span>, doubts: List<Doubt> }

// Says whether all of the file's lines are in the log, one straight after another.
spec fn holds_file(log: [Line], file: LogFile) -> Bool {
  any at in 0..=log.size {
    at + file.lines.size <= log.size and cut_lines.are_lines_of(file, log[at..at + file.lines.size])
  }
}

pub fn assemble(take files: List<LogFile>, choices: Choices) -> Assembled {
  // Whatever the files are called, and however they overlap, no line of any of them is lost.
  claim every file in old files { holds_file(result.log, file) }

  // 1. Group the files into logs, oldest first.
  names = files.map(file => file.name)
  arrangement = rotation.arrange(names, choices.file_order)

  // 2. Guess how each cut last line goes on.
  var guesses = cut_lines.guess(files, arrangement.sequence())

  // Most runs have no guesses, and go round once. A try that fails drops at least one guess, none
  // is ever added, and a try with none can't fail. So this ends.
  loop {
    invariant files == old files

    // 3. Complete the cut lines, in a copy, since the files may be needed for another try.
    is_guessing = guesses.any(own => not own.is_empty())
    tried = if is_guessing { cut_lines.complete(files, guesses) } else { replace(edit files, []) }

    // 4. Work out which dates can show overlap. That may take a draft of pass 5.
    believable = find_overlap_period(tried, arrangement, choices)

    // 5. Join each log's rotations, and then the logs.
    var assembled = join(tried, arrangement, believable, choices.phrases)

    // 6. Try again if a completed line wasn't joined to a file that has it.
    if is_guessing
        and not cut_lines.confirm(edit guesses, files, assembled.spans, assembled.log.size) {
      continue
    }

    // 7. Warn of boots that may be listed twice.
    assembled.doubts.append(find_repeated(assembled, names))
    return assembled
  }
}

// Returns the believable dates as far as they can be known before the files are joined.
fn find_overlap_period(files: [LogFile], arrangement: Arrangement, choices: Choices) -> Period {
  proved require arrangement.has_all(files.size)

  widest = choices.limits.widest()
  if files.size < 2 or choices.limits.not_before is not none { return widest }
  if not spans_over_a_year(files, widest) { return widest }
  eras.overlap_period(
    draft_boots(files, arrangement, widest, choices.phrases),
    widest,
    choices.phrases,
  )
}

// Dates that are all within a year are one era, so there's no need to read the boots first.
fn spans_over_a_year(files: [LogFile], widest: Period) -> Bool {
  var oldest = widest.to, newest = widest.from
  for file in files {
    for line in file.lines {
      if not widest.has(line.calendar) { continue }
      oldest = min(oldest, line.calendar)
      newest = max(newest, line.calendar)
    }
  }

  newest - oldest > year
}

// The boots whose clocks decide which dates can show overlap. A rotation can part a restored time
// from the line that announces it, so logs with such a line are first joined by any date at all.
fn draft_boots(
  files: [LogFile],
  arrangement: Arrangement,
  widest: Period,
  phrases: Phrases,
) -> List<boots.Boot> {
  proved require arrangement.has_all(files.size)

  if files.any(file => file.lines.any(line => restores.is_restore(line.message, phrases))) {
    boots.split(join(copy files, arrangement, widest, phrases).log)
  } else {
    files.flat_map(file => boots.split(file.lines))
  }
}

// Each log's rotations are joined first. Then a set that was copied on another day can be placed as
// a whole, though only some of its files overlap the others.
fn join(
  take files: List<LogFile>,
  arrangement: Arrangement,
  believable: Period,
  phrases: Phrases,
) -> Assembled {
  proved require arrangement.has_all(files.size)
  claim every file in old files { holds_run(result.log, file.lines) }

  spec whole = files
  var doubts = List<Doubt>()
  logs = join_rotations(files, arrangement, believable, phrases, edit doubts)
  known_false = if logs.size > 1 {
    false_dates.find(logs.map(piece => piece.lines[..]), believable, phrases)
  } else {
    FalseDates()
  }

  spec parts = logs
  Piece { lines: log, spans, .. } =
    take overlap.merge(logs, :separate_logs, believable, known_false, edit doubts)
  prove every file in whole { holds_run(log, file.lines) } by {
    overlap.holds_their_runs(log, parts, file.lines)
  }

  Assembled { log, spans: spans.sorted_by(span => span.file), doubts }
}

// Returns one piece for each log.
fn join_rotations(
  take files: List<LogFile>,
  arrangement: Arrangement,
  believable: Period,
  phrases: Phrases,
  edit doubts: List<Doubt>,
) -> List<Piece> {
  proved require arrangement.has_all(files.size)
  claim every file in old files { has_run(result, file.lines) }

  spec whole = files
  families = arrangement.families

  // Any file can show that a date is false, even one of another log.
  known_false = if families.size < files.size {
    false_dates.find(
      arrangement.sequence().map(index => files[index].lines[..]),
      believable,
      phrases,
    )
  } else {
    FalseDates()
  }

  var joined = List<Piece>()
  for count, family in families {
    invariant every done in families[..count] {
      every at in done { at < whole.size and has_run(joined, whole[at].lines) }
    }

    var pieces = List<Piece>()
    for taken, index in family {
      invariant every at, file in whole {
        files[at].lines == file.lines or has_run(joined, file.lines) or has_run(pieces, file.lines)
      }

      invariant every at in family[..taken] {
        at < whole.size and (has_run(joined, whole[at].lines) or has_run(pieces, whole[at].lines))
      }

      lines = replace(edit files[index].lines, [])
      span = Span { file: index, from: 0, size: lines.size }
      pieces.push(Piece { name: files[index].name, lines, spans: [span] })
    }

    spec parts = pieces
    merged = overlap.merge(pieces, :rotations, believable, known_false, edit doubts)
    prove every file in whole {
      if has_run(parts, file.lines) { holds_run(merged.lines, file.lines) }
    } by {
      overlap.holds_their_runs(merged.lines, parts, file.lines)
    }

    joined.push(merged)
  }

  joined
}

// A file gets one warning at most that boots may be listed twice.
fn find_repeated(assembled: Assembled, names: [Text]) -> List<Doubt> {
  var warned = Set<Str>(), doubts = List<Doubt>()
  for doubt in assembled.doubts {
    if doubt is :misaligned(name, _) { warned.add(name) }
  }

  for repeat in repeats.find(assembled.log, assembled.spans) {
    name = names[repeat.file]
    if not warned.has(name) { doubts.push(:repeated(name, repeat.line)) }
    warned.add(name)
  }

  doubts
}
