// Recognizes what a message says, whichever logger wrote it. With every label, one looks like
// `pi kern.info kernel: [   2.500000] systemd[1]: Shutting down.`
import ./lines { cut_word }

fn is_tag(word: Str) -> Bool { word.ends_with(":") }

// Returns the message from its tag on, if only a host, a priority or both come before that.
fn from_tag(message: Str) -> Str? {
  (first, from_second) = cut_word(message)
  if is_tag(first) { return message }
  (second, from_third) = cut_word(from_second)
  if is_tag(second) { return from_second }
  if second.has('.') and is_tag(cut_word(from_third).0) { from_third } else { none }
}

pub fn is_digits(text: Str) -> Bool {
  not text.is_empty() and text.bytes.all(byte => byte.is_digit())
}

// Returns what follows a number of seconds in square brackets, and the blanks after it.
fn after_seconds(text: Str) -> Str? {
  (number, rest) = (try text.strip_prefix("[")).cut(']')
  (whole, fraction) = number.trim().cut('.')
  if is_digits(whole) and is_digits(fraction else "0") { (try rest).trim_start() } else { none }
}

// Given a message from its tag on, returns what follows that tag if it's the kernel's.
fn after_kernel_tag(tagged: Str) -> Str? {
  (tag, rest) = cut_word(tagged)
  if tag.equals_no_case_ascii("kernel:") { rest } else { none }
}

// Returns the message without the seconds that may follow `kernel:`.
pub fn without_seconds(message: Str) -> Text {
  tagged = from_tag(message) else return message
  stamped = after_kernel_tag(tagged) else return message
  "{message.trim_suffix(stamped)}{after_seconds(stamped) else stamped}"
}

// As `after_kernel_tag`, less any seconds.
fn kernel_text(tagged: Str) -> Str? {
  stamped = try after_kernel_tag(tagged)
  after_seconds(stamped) else stamped
}

fn starts_with_no_case(text: [u8], phrase: [u8]) -> Bool {
  text.first_items(phrase.size).equals_no_case_ascii(phrase)
}

fn starts_with_any(text: Str, phrases: [Text]) -> Bool {
  phrases.any(phrase => starts_with_no_case(text, phrase))
}

pub spec fn has_no_separator(text: [u8]) -> Bool {
  every byte in text { byte != ' ' and byte != '\t' and byte != ':' }
}

// Says whether this is one word like `NAME[PID]:`, with no other colon in it.
pub spec fn is_program_tag(tag: [u8]) -> Bool {
  tag.size >= 2
    and has_no_separator(tag[..tag.size - 1])
    and tag[tag.size - 2] == ']'
    and tag[tag.size - 1] == ':'
}

pub spec fn has_program_tag(message: [u8]) -> Bool {
  any end in 0..=message.size {
    is_program_tag(message[..end]) and (end == message.size or message[end] == ' ')
  }
}

// Every kind of built-in phrase counts at a message's very start, and straight after `kernel:` and
// its seconds. The kind says where else it does.
pub type PhraseKind =
  | kernel_only  // Nowhere else, so no program can fake one, such as `Kernel panic`.
  | tagged  // At the line's own tag, which it begins with, as `systemd[1]: Shutting down` does.
  | untagged  // After the line's own tag, whatever that is, as in `login: System is rebooting`.

// Says whether the message has one of the phrases, in any case, at a place where that kind counts.
// Further in, it may be someone's input, as in `sshd[7]: Invalid user System is rebooting`, or a
// line that was passed on, as in `conmon[812]: systemd[1]: Shutting down.`
//
// It's inline because it runs on every line, and each caller's kind and phrases are constants.
pub inline fn says(message: Str, kind: PhraseKind, phrases: [Text]) -> Bool {
  // A program's line isn't the kernel's, unless the phrase could be part of its tag.
  claim if kind == :kernel_only
      and has_program_tag(message)
      and every phrase in phrases { not has_no_separator(phrase) and not phrase.bytes.has(']') } {
    not result
  }

  if starts_with_any(message, phrases) { return true }
  tagged = from_tag(message) else return false
  from_kernel = kernel_text(tagged)
  if from_kernel is some(text) and starts_with_any(text, phrases) { return true }

  // A program's line may have come through the kernel's log, and then its own tag is the next.
  written = from_kernel else tagged
  match kind {
    :kernel_only => false
    :tagged => is_at_tag(written, phrases)
    :untagged => is_after_tag(written, phrases)
  }
}

// Any blanks may follow the tag, where the phrase has one space.
fn is_at_tag(written: Str, phrases: [Text]) -> Bool {
  (tag, text) = cut_word(written)
  starts_with_any(written, phrases) or phrases.any(phrase => {
    phrase.get(tag.size) == some(' ')
      and starts_with_no_case(phrase, tag)
      and starts_with_no_case(text, phrase.bytes[tag.size + 1..])
  })
}

fn is_after_tag(written: Str, phrases: [Text]) -> Bool {
  (tag, text) = cut_word(written)
  is_tag(tag) and starts_with_any(text, phrases)
}
