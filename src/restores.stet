// Finds the lines which say that the clock was moved to a stored time. The jump looks just like a
// correction, but the computer may have been off for any length of time since it stored that.
import ./boots { Boot }
import ./messages

const restore_phrases: List<Text> = [
  "System time before build time",
  "System time advanced to",
  "System clock time unset or jumped backwards",
  "System clock time advanced to",
]

// The user's own phrases count anywhere in a message.
pub fn is_restore(message: Str, own_phrases: [Text]) -> Bool {
  if own_phrases.any(phrase => message.contains(phrase)) { return true }
  messages.says(message, restore_phrases)
}

// Returns the positions of the boot's restore lines, in order.
pub fn find(boot: Boot, own_phrases: [Text]) -> List<Size> {
  claim every at in result {
    at < boot.lines.size and is_restore(boot.lines[at].message, own_phrases)
  }

  claim every at in 0..boot.lines.size {
    if is_restore(boot.lines[at].message, own_phrases) { result.has(at) and result[0] <= at }
  }

  var found = List<Size>()
  for index, line in boot.lines {
    if is_restore(line.message, own_phrases) { found.push(index) }
  }

  found
}
