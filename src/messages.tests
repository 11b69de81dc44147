// Lists the kinds of phrase that the message says, if they all have these words.
fn kinds_said(message: Str, phrase: Text) -> List<PhraseKind> {
  PhraseKind.all.filter(kind => says(message, kind, [phrase]))
}

test "every kind of phrase counts at the very start, and straight after the kernel's labels" {
  message = each("Oops: 17", "kernel: oops: 17", "pi kernel: Oops: 17", "kernel: [4.0] Oops: 17")
  expect kinds_said(message, "Oops:") == PhraseKind.all
}

test "only a tagged phrase counts at a program's own tag" {
  expect says("systemd[1]: Halted", :tagged, ["systemd[1]: Halted"])
  message = each("pi systemd[1]: Halted", "systemd[1]:\t halted", "kernel: systemd[1]:  Halted")
  expect kinds_said(message, "systemd[1]: Halted") == [:tagged]
}

test "only an untagged phrase counts after a program's own tag" {
  message = each("app: Halted", "pi app[7]:\thalted", "kernel: [4.0] app: Halted")
  expect kinds_said(message, "Halted") == [:untagged]
}

test "no kind of phrase counts in part, or further into a message" {
  expect kinds_said(each("", "Oops", "sshd[7]: user Oops: 1", "app: got: Oops: 1"), "Oops:") == []
}

test "nothing but the labels, in their order, may come before a phrase" {
  before = each(
    "pi ",
    "pi kern.emerg ",
    "pi emerg kernel: ",
    "kern.emerg pi kernel: ",
    "pi kern.emerg kern.emerg kernel: ",
    "[4.0] ",
    "app: [4.0] ",
    "kernel: [4.0] [4.0] ",
    "kernel: [4.0 ",
    "kernel: app: got: ",
    "kernel: app: [4.0] ",
  )
  expect not says("{before}Halted", :untagged, ["Halted"])
}

test "only a number in the brackets is the kernel's seconds" {
  message = "kernel: [{each("", " ", "drm", "4.", ".5", "-4", "4.0.1", "4 0")}] Halted"
  expect not says(message, :untagged, ["Halted"])
  expect without_seconds(message) == message
}

expect without_seconds("app: [4.0] a") == "app: [4.0] a"
expect without_seconds("kernel: [4.0] [5.0] a") == "kernel: [5.0] a"
