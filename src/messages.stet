// Recognizes what a message says, whichever logger wrote it.

// Returns the message without its first word, if that's a tag such as `kernel:` or a host before
// one.
fn without_label(message: Str) -> Str? {
  (first, rest) = message.cut(' ')
  after = try rest
  if first.ends_with(":") or after.cut(' ').0.ends_with(":") { after } else { none }
}

fn starts_with_no_case(text: Str, phrase: Str) -> Bool {
  text.bytes.first_items(phrase.size).equals_no_case_ascii(phrase)
}

// A phrase counts only at the start of a message, or after its host and tag. Anywhere else it may
// be someone's input, as in `sshd[7]: Invalid user Kernel panic`.
pub fn says(message: Str, phrase: Str) -> Bool {
  if starts_with_no_case(message, phrase) { return true }
  rest = without_label(message) else return false
  if starts_with_no_case(rest, phrase) { return true }
  (tag, some(body)) = rest.cut(' ') else return false
  tag.ends_with(":") and not message.cut(' ').0.ends_with(":") and starts_with_no_case(body, phrase)
}

// As `says`, but a tag has to be the kernel's.
pub fn kernel_says(message: Str, phrase: Str) -> Bool {
  starts_with_no_case(message, phrase)
    or (says(message, phrase) and says(message, "kernel: {phrase}"))
}

expect says(each("Oops: 17", "kernel: oops: 17", "pi kernel: Oops: 17"), "Oops:")
expect says(each("systemd[1]: Halted", "pi systemd[1]: Halted"), "systemd[1]: Halted")
expect not says(each("", "Oops", "sshd[7]: user Oops: 1", "app: got: Oops: 1"), "Oops:")
