// Finds the lines which say that the clock was moved to a stored time. The jump looks just like a
// correction, but the computer may have been off for any length of time since it stored that.
import ./boots { Boot }
import ./messages
import ./phrases { Phrases }

const restore_phrases: List<Text> = [
  "System time before build time",
  "System time advanced to",
  "System clock time unset or jumped backwards",
  "System clock time advanced to",
]

pub fn is_restore(message: Str, phrases: Phrases) -> Bool {
  if phrases.restored.any(phrase => message.contains(phrase)) { return true }
  messages.says(message, :untagged, restore_phrases)
}

// Returns the positions of the boot's restore lines, in order.
pub fn find(boot: Boot, phrases: Phrases) -> List<Size> {
  claim every at in result {
    at < boot.lines.size and is_restore(boot.lines[at].message, phrases)
  }

  claim every at in 0..boot.lines.size {
    if is_restore(boot.lines[at].message, phrases) { result.has(at) and result[0] <= at }
  }

  var found = List<Size>()
  for index, line in boot.lines {
    if is_restore(line.message, phrases) { found.push(index) }
  }

  found
}
