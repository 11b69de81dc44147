// Recognizes the lines that the user asked to ignore. That only affects what's printed and quoted:
// they still show that the computer was running, and what its clock said.
import ./phrases { Phrases }

pub fn is_ignored(message: Str, phrases: Phrases) -> Bool {
  claim result == any phrase in phrases.ignored {
    any at in 0..=message.size - phrase.size { message.bytes[at..at + phrase.size] == phrase.bytes }
  }

  phrases.ignored.any(phrase => message.contains(phrase))
}

expect is_ignored(each("beat", "beat 1", "a heartbeat", "CRON[7]: a"), Phrases {
  ignored: ["CRON[", "beat"],
})

expect not is_ignored(each("", "bea", "Beat", "CRON: a"), Phrases { ignored: ["CRON[", "beat"] })
expect not is_ignored(each("", "beat"), Phrases {})
