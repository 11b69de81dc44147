// Recognizes the lines that the user asked to ignore. That only affects what's printed and quoted:
// they still show that the computer was running, and what its clock said.

// The user's phrases count anywhere in a message, and their case has to match.
pub fn is_ignored(message: Str, phrases: [Text]) -> Bool {
  claim result == any phrase in phrases {
    any at in 0..=message.size - phrase.size { message.bytes[at..at + phrase.size] == phrase.bytes }
  }

  phrases.any(phrase => message.contains(phrase))
}

expect is_ignored(each("beat", "beat 1", "a heartbeat", "CRON[7]: a"), ["CRON[", "beat"])
expect not is_ignored(each("", "bea", "Beat", "CRON: a"), ["CRON[", "beat"])
expect not is_ignored(each("", "beat"), [])
