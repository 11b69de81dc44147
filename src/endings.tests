import ./loggers { Labels }
import ./samples

// Each row is an uptime and a message.
fn ending_of(rows: [Str], phrases: Phrases = Phrases {}) -> Ending {
  log = rows.flat_map(row => samples.log_of(["1970-01-01T00:00:00Z {row}"]))
  decide(Boot { lines: log }, phrases)
}

test "a shutdown message makes a clean ending" {
  message = each(
    "reboot: Power down",
    "pi kernel: reboot: Restarting system",
    "pi systemd[1]: Reached target shutdown.target - System Shutdown.",
    "systemd-logind[310]: System is rebooting.",
    "systemd-shutdown[1]: Syncing filesystems and block devices.",
  )
  expect ending_of(["1 a", "900 {message}", "901 b"])
    == Ending { kind: :clean, last_message: message }
}

test "a panic is a crash, whatever surrounds it" {
  message = "Kernel panic - not syncing: Attempted to kill init!"
  expect ending_of(["5 System is rebooting", "6 {message}", "16 reboot: Restarting system"])
    == Ending { kind: :crash, last_message: message }
}

test "of a fault and a shutdown, the later one decides" {
  expect ending_of(["5 Oops: 17", "6 reboot: Power down"]).kind == :clean
  expect ending_of(["5 System is rebooting", "6 Oops: 17"]).kind == :crash
}

test "a sign that the boot outlived explains nothing" {
  message = each("Oops: 17", "System is rebooting")
  expect ending_of(["5 {message}", "125 a"]).kind != :unexplained
  expect ending_of(["5 {message}", "125.000001 a"])
    == Ending { kind: :unexplained, last_message: "a" }
}

test "look-alikes explain nothing" {
  message = each(
    "systemd[812]: Reached target Shutdown.",
    "sshd[7]: Invalid user Kernel panic from 192.0.2.1",
    "Kernel command line: panic=10",
  )
  expect ending_of(["5 {message}"]).kind == :unexplained
}

test "the user's phrases count anywhere in a message" {
  phrases = Phrases { crash: ["brownout"], clean: ["good night"] }
  expect ending_of(["5 pmic: saw a brownout"], phrases).kind == :crash
  expect ending_of(["5 app: says good night"], phrases).kind == :clean
  expect ending_of(["5 Kernel panic, good night"], phrases).kind == :crash
}

fn kind_of(message: Str) -> Kind { ending_of(["5 {message}"]).kind }

test "the kernel's panics and faults are crashes, whatever their labels" (labels: Labels) {
  for phrase in panic_phrases + fault_phrases {
    expect kind_of(labels.kernel("{phrase} and so on")) == :crash
  }
}

test "systemd freezing is a crash, whatever its labels" (labels: Labels) {
  expect kind_of(labels.program("systemd[1]:", "Freezing execution.")) == :crash
}

// Returns the tag and the text of a line that has the sign.
fn as_tagged(phrase: Str) -> (Str, Str) {
  (first, rest) = phrase.cut(' ')
  if first.ends_with(":") { (first, rest else "bye") } else { ("init:", phrase) }
}

test "a shutdown is clean, whatever its labels" (labels: Labels) {
  for phrase in tagged_shutdown_phrases + untagged_shutdown_phrases {
    (tag, text) = as_tagged(phrase)
    expect kind_of(labels.program(tag, text)) == :clean
    expect kind_of(labels.kernel(phrase)) == :clean
  }
}

table Program  | tag: Str {
  plain        | "app:"
  process      | "app[9]:"
  dotted       | "app.py:"
  look_alike   | "not-kernel:"
  user_session | "systemd[812]:"
}

test "no other program's line is a crash, even if it quotes a whole line" (
  labels: Labels,
  program: Program,
  quoted: Labels,
) {
  for phrase in panic_phrases + fault_phrases + ["systemd[1]: Freezing execution"] {
    for text in [phrase, quoted.kernel(phrase)] {
      expect kind_of(labels.program(program.tag, text)) == :unexplained
    }
  }
}

test "a kernel's fault is no crash if it comes from systemd, or after a host with no tag" (
  labels: Labels,
) {
  text = each("Kernel panic", "Oops: 17", "watchdog: BUG: soft lockup")
  expect kind_of(labels.program("systemd[1]:", text)) == :unexplained
  expect kind_of("pi {text}") == :unexplained
}

test "the user's own phrase is a crash, whoever wrote it" (labels: Labels, program: Program) {
  row = "5 {labels.program(program.tag, "oops: retrying")}"
  expect ending_of([row], Phrases { crash: ["oops"] }).kind == :crash
}

table Outage | text: Str                    | kind: Kind {
  unnamed    | "NOW!"                       | :clean
  reboot     | "for reboot NOW!"            | :clean
  poweroff   | "for poweroff at 10:00"      | :clean
  suspend    | "for suspend NOW!"           | :unexplained
  hibernate  | "for hibernate NOW!"         | :unexplained
  hybrid     | "for hybrid-sleep NOW!"      | :unexplained
  both       | "FOR SUSPEND-THEN-HIBERNATE" | :unexplained
}

test "going down is a sign unless it's to sleep" (labels: Labels, outage: Outage) {
  text = "The system is going down {outage.text}"
  message = each(text, labels.program("systemd-logind[290]:", text))
  expect kind_of(message) == outage.kind

  // A sleep doesn't hide the fault before it, or overrule the user.
  expect ending_of(["4 Oops: 17", "5 {message}"]).kind
    == if outage.kind == :clean { :clean } else { :crash }
  expect ending_of(["5 {message}"], Phrases { clean: [outage.text] }).kind == :clean
}

table Remark | text: Str {
  chatter    | "app[9]: all is well"
  fault      | "kernel: Oops: 17"
  shutdown   | "kernel: reboot: Restarting system"
  own_clean  | "app[9]: good night"
  own_crash  | "app[9]: brownout"
}

test "the kernel's first panic decides, whatever its labels and whatever follows" (
  before: List<(u16, Remark)>,
  uptime: u16,
  labels: Labels,
  after: List<(u16, Remark?)>,
) {
  first = labels.kernel("Kernel panic - not syncing: good night")
  var rows = before.map(((seconds, remark)) => "{seconds} {remark.text}")
  rows.push("{uptime} {first}")
  for (seconds, remark) in after {
    rows.push("{seconds} {remark?.text else "Kernel panic again"}")
  }

  expect ending_of(rows.map(row => row[..]), Phrases { crash: ["brownout"], clean: ["good night"] })
    == Ending { kind: :crash, last_message: first }
}

test "a shutdown line that another program passes on changes no ending, unless the user named it" (
  before: Remark,
  labels: Labels,
  program: Program,
  quoted: Labels,
) {
  own = Phrases { crash: ["brownout"], clean: ["good night"] }
  earlier = "4 {before.text}"
  for phrase in tagged_shutdown_phrases + untagged_shutdown_phrases {
    (tag, text) = as_tagged(phrase)
    for line in ["{tag} {text}", quoted.program(tag, text)] {
      rows: [Str] = [earlier, "5 {labels.program(program.tag, line)}"]
      expect ending_of(rows, own).kind == ending_of([earlier], own).kind
      expect ending_of(rows, Phrases { clean: [text] }).kind == :clean
    }
  }
}

const ignoring_beats = Phrases { ignored: ["beat"] }

test "an unexplained boot quotes the last line that isn't ignored, however long ago that was" {
  expect ending_of(["1 a", "2 beat 1", "3 b", "4 beat 2", "9000 beat 3"], ignoring_beats)
    == Ending { kind: :unexplained, last_message: "b" }
}

test "an unexplained boot quotes the last line in the log, even if it was late or is empty" {
  expect ending_of(["100 a", "99 b", "101 beat"], ignoring_beats).last_message == "b"
  expect ending_of(["100 a", "[101]", "102 beat"], ignoring_beats).last_message == ""
}

test "a boot of only ignored lines quotes its last" {
  expect ending_of(["1 beat 1", "2 beat 2"], ignoring_beats)
    == Ending { kind: :unexplained, last_message: "beat 2" }
}

test "an ignored sign still decides the ending, and is quoted" {
  (message, kind) = each(
    ("Kernel panic - no beat", Kind.crash),
    ("Oops: no beat", Kind.crash),
    ("System is rebooting, no beat", Kind.clean),
  )
  expect ending_of(["1 a", "5 {message}"], ignoring_beats) == Ending { kind, last_message: message }
}

test "ignored lines still show that a boot outlived a sign" {
  message = each("Oops: 17", "System is rebooting")
  expect ending_of(["5 {message}", "125.000001 beat"], ignoring_beats)
    == Ending { kind: :unexplained, last_message: message }
}
