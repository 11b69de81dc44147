// Finds the lines which say that the clock was moved to a stored time. The jump looks just like a
// correction, but the computer may have been off for any length of time since it stored that.
import ./boots { Boot }
import ./messages

const restore_phrases: List<Text> = [
  "System time before build time",
  "System time advanced to",
  "System clock time unset or jumped backwards",
  "System clock time advanced to",
]

fn is_restore(message: Str) -> Bool {
  restore_phrases.any(phrase => messages.says(message, phrase))
}

// Returns the positions of the boot's restore lines, in order.
pub fn find(boot: Boot) -> List<Size> {
  var found = List<Size>()
  for index, line in boot.lines {
    if is_restore(line.message) { found.push(index) }
  }

  found
}
