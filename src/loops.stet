// Finds crash loops, and groups them by their last messages.
import ./endings { Ending }
import ./lines { Uptime, minute }
import ./messages

// A watchdog or a brownout leaves no message, so unexplained boots can loop too. But one that ran
// for longer than this is more likely a computer that's switched off each night.
const longest_silent_failure = 10 * minute

const word_bytes = ascii_set_where(byte => byte.is_digit() or byte.is_letter())

fn is_number(word: Str) -> Bool {
  is_hex = word.bytes.all(byte => byte.to_digit(16) is not none)
  word[0].is_digit() or (is_hex and word.size >= 8)
}

// Drops the kernel's seconds, and replaces each other number or address with #, since those differ
// from one crash to the next.
fn generalize(message: Str) -> Text {
  unstamped = messages.without_seconds(message)
  var general = "", rest = unstamped[..]
  while rest.find_in(word_bytes) is some(start) {
    end = rest.skip(start, word_bytes)
    general.add(rest[..start])
    general.add(if is_number(rest[start..end]) { "#" } else { rest[start..end] })
    rest = rest[end..]
  }

  general + rest
}

// Returns the message to group a boot by, or none if it can't be part of a loop. The log's last
// boot may still be running, so it counts only if it crashed.
pub fn failure(ending: Ending, uptime: Uptime, is_last: Bool) -> Text? {
  claim (result is not none)
    == (ending.kind == :crash
      or (ending.kind == :unexplained and uptime <= 600_000_000 and not is_last))
  claim if result is some(message) { message == generalize(ending.last_message) }

  has_failed = match ending.kind {
    :clean => false
    :crash => true
    :unexplained => uptime <= longest_silent_failure and not is_last
  }

  if has_failed { generalize(ending.last_message) } else { none }
}

// Each loop is the positions of two or more boots that ended with the message.
pub data Group { message: Text, loops: List<List<Size>> }

// Says whether these boots all failed with the message, and every boot between them failed too.
spec fn fail_alike(failures: [Text?], members: [Size], message: Str) -> Bool {
  every member in members {
    member < failures.size
      and failures[member] is some(own)
      and own == message
      and every at in members[0]..member { failures[at] is not none }
  }
}

pub spec fn is_sound(failures: [Text?], group: Group) -> Bool {
  every members in group.loops {
    members.size >= 2 and fail_alike(failures, members, group.message)
  }
}

// Within a run of failed boots, those with the same message are a loop, even if others come between
// them. The groups are in the order of their first boots.
pub fn find(failures: [Text?]) -> List<Group> {
  claim every group in result { is_sound(failures, group) }

  var loops = Map<(Int, Text), List<Size>>(), run_start = 0
  for index, message in failures {
    invariant run_start <= index and every at in run_start..index { failures[at] is not none }
    invariant every key, members in loops {
      members.size > 0
        and key.0 <= run_start
        and key.0 <= members[0]
        and fail_alike(failures, members, key.1)
    }

    if message is some(text) {
      loops.get_or_insert((run_start, text), []).push(index)
    } else {
      run_start = index + 1
    }
  }

  var groups = Map<Text, Group>()
  for (_, message), members in loops {
    invariant every _, group in groups { is_sound(failures, group) }
    invariant every key, group in groups { group.message == key }

    if members.size < 2 { continue }
    groups.get_or_insert(message, Group { message, loops: [] }).loops.push(members)
  }

  groups.values()
}
