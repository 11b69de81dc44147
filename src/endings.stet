// Decides how a boot ended, from a panic or else from its last lines.
import ./boots { Boot }
import ./chatter { is_ignored }
import ./lines { Line, minute }
import ./messages
import ./phrases { Phrases }

// A boot that went on logging for longer than this survived whatever was said before. It has to
// cover the 90 seconds that systemd waits for a service to stop.
const closing_time = 2 * minute

// What a boot can outlive. A kernel can't survive a panic, so that isn't among them.
type Sign = fault | shutdown

const panic_phrases: List<Text> = ["Kernel panic"]

const fault_phrases: List<Text> = [
  "Oops:",
  "Internal error: Oops",
  "Unable to handle kernel",
  "BUG: unable to handle",
  "BUG: kernel NULL pointer",
  "BUG: soft lockup",
  "watchdog: BUG: soft lockup",
  "watchdog: Watchdog detected hard LOCKUP",
  "NMI watchdog: Watchdog detected hard LOCKUP",
  "kernel BUG at",
  "general protection fault",
]

const freezing_phrases: List<Text> = ["systemd[1]: Freezing execution"]

// Only process 1 speaks for the machine. Each user's systemd reaches these targets at logout, and
// another program may pass on a container's or a guest's lines.
const tagged_shutdown_phrases: List<Text> = [
  "reboot: Restarting system",
  "reboot: Power down",
  "reboot: System halted",
  "systemd-shutdown[1]:",
  "systemd[1]: Shutting down",
  "systemd[1]: Reached target Shutdown",
  "systemd[1]: Reached target System Shutdown",
  "systemd[1]: Reached target shutdown.target",
  "procd: - shutdown -",
  "init: Switching to runlevel: 0",
  "init: Switching to runlevel: 6",
]

const untagged_shutdown_phrases: List<Text> = [
  "System is rebooting",
  "System is powering down",
  "System is halting",
  "The system is going down",
]

const sleep_phrases: List<Text> = [
  "The system is going down for suspend",
  "The system is going down for hibernate",
  "The system is going down for hybrid-sleep",
]

pub table Kind | word: Str {
  clean        | "clean"
  crash        | "crash"
  unexplained  | "unexplained"
}

// `last_message` is the line that decided the ending, or if none did, the boot's last that isn't
// ignored. What follows a panic is the same for every panic, so it would say less.
pub data Ending { kind: Kind, last_message: Text }

fn is_panic(message: Str) -> Bool {
  claim if messages.has_program_tag(message) { not result }

  messages.says(message, :kernel_only, panic_phrases)
}

fn is_fault(message: Str) -> Bool {
  claim if messages.has_program_tag(message) and result {
    messages.says(message, :tagged, freezing_phrases)
  }

  messages.says(message, :kernel_only, fault_phrases)
    or messages.says(message, :tagged, freezing_phrases)
}

fn is_shutdown(message: Str) -> Bool {
  messages.says(message, :tagged, tagged_shutdown_phrases)
    or (messages.says(message, :untagged, untagged_shutdown_phrases)
      and not messages.says(message, :untagged, sleep_phrases))
}

fn sign(message: Str, phrases: Phrases) -> Sign? {
  if phrases.crash.any(phrase => message.contains(phrase)) { return :fault }
  if phrases.clean.any(phrase => message.contains(phrase)) { return :shutdown }
  if is_fault(message) { return :fault }
  if is_shutdown(message) { return :shutdown }
  none
}

// Says whether the line is in the boot's last two minutes, and shows this sign.
spec fn closes_with(boot: Boot, line: Line, phrases: Phrases, wanted: Sign) -> Bool {
  boot.last_line().uptime - line.uptime <= 120_000_000
    and sign(line.message, phrases) == some(wanted)
}

spec fn supports(boot: Boot, line: Line, phrases: Phrases, kind: Kind) -> Bool {
  match kind {
    :clean => closes_with(boot, line, phrases, :shutdown)
    :crash => is_panic(line.message) or closes_with(boot, line, phrases, :fault)
    :unexplained => false
  }
}

spec fn is_evidence(boot: Boot, line: Line, phrases: Phrases) -> Bool {
  supports(boot, line, phrases, :clean) or supports(boot, line, phrases, :crash)
}

// Says whether the line is the last sign of an ending, in a boot that didn't panic.
spec fn has_last_word(boot: Boot, at: Int, phrases: Phrases) -> Bool {
  0 <= at < boot.lines.size
    and is_evidence(boot, boot.lines[at], phrases)
    and every later in at + 1..boot.lines.size { not is_evidence(boot, boot.lines[later], phrases) }
    and every line in boot.lines { not is_panic(line.message) }
}

spec fn is_last_kept(boot: Boot, at: Int, phrases: Phrases) -> Bool {
  0 <= at < boot.lines.size
    and not is_ignored(boot.lines[at].message, phrases)
    and every later in at + 1..boot.lines.size { is_ignored(boot.lines[later].message, phrases) }
}

// A panic decides the ending, even if a reboot message follows it. Otherwise the last sign does.
pub fn decide(boot: Boot, phrases: Phrases) -> Ending {
  // A boot is called clean or crashed only on the evidence of the line that's quoted.
  claim result.kind == :unexplained or any line in boot.lines {
    line.message == result.last_message and supports(boot, line, phrases, result.kind)
  }

  // No evidence is overlooked.
  claim every line in boot.lines {
    if is_evidence(boot, line, phrases) { result.kind != :unexplained }
  }

  // A panic is a crash wherever it comes, and the first is quoted.
  claim if boot.lines.find_where(line => is_panic(line.message)) is some(first) {
    result.kind == :crash and result.last_message == boot.lines[first].message
  }

  // Of a fault and a shutdown, the later one decides, and is quoted.
  claim every at, line in boot.lines {
    if has_last_word(boot, at, phrases) {
      supports(boot, line, phrases, result.kind) and result.last_message == line.message
    }
  }

  // With no sign, the last line that isn't ignored is quoted.
  claim every at, line in boot.lines {
    if result.kind == :unexplained and is_last_kept(boot, at, phrases) {
      result.last_message == line.message
    }
  }

  // An ignored line is quoted for such a boot only if it has no other kind, and is then its last.
  claim if result.kind == :unexplained {
    if every line in boot.lines { is_ignored(line.message, phrases) } {
      result.last_message == boot.last_line().message
    } else {
      not is_ignored(result.last_message, phrases)
    }
  }

  closing_from = boot.last_line().uptime - closing_time
  last_kept = boot.lines.last_where(line => not is_ignored(line.message, phrases))
  var ending = Ending {
    kind: :unexplained,
    last_message: (last_kept else boot.last_line()).message,
  }

  for line in boot.lines {
    if is_panic(line.message) { return Ending { kind: :crash, last_message: line.message } }
    if line.uptime < closing_from { continue }
    match sign(line.message, phrases) else continue {
      :fault => ending = Ending { kind: :crash, last_message: line.message }
      :shutdown => ending = Ending { kind: :clean, last_message: line.message }
    }
  }

  ending
}
