import ./loggers { Labels }

expect generalize("app[312]: fault at 0x7f3a, c0de12ab on eth0 for 22s, dead é")
  == "app[#]: fault at #, # on eth0 for #, dead é"

test "which boots can be part of a loop" {
  silent = Ending { kind: :unexplained, last_message: "pid 7" }
  expect failure(silent, 10 * minute, false) == "pid #"
  expect failure(silent, 10 * minute + 1, false) is none
  expect failure(silent, minute, true) is none
  expect failure(Ending { ..silent, kind: :crash }, 60 * minute, each(true, false)) == "pid #"
  expect failure(Ending { ..silent, kind: :clean }, minute, false) is none
}

test "the kernel's seconds are no part of a loop's message" (labels: Labels) {
  text = each("Kernel panic", "systemd[1]: Freezing execution", "eth0: [5.0] down")
  ending = Ending { kind: each(:crash, :unexplained), last_message: labels.kernel(text) }
  expect failure(ending, minute, false)
    == generalize(Labels { ..labels, seconds: none }.kernel(text))
}

// Each letter is a boot that failed with that message, and a dot is one that didn't fail.
fn groups_in(letters: Str) -> List<Group> {
  find(letters.bytes.map(letter => if letter == '.' { none } else { some("{Char(letter)}") }))
}

expect groups_in(each("", "a", "ab", "a.a")) == []
expect groups_in("aa.a.aaa") == [Group { message: "a", loops: [[0, 1], [5, 6, 7]] }]

expect groups_in("babac")
  == [Group { message: "b", loops: [[0, 2]] }, Group { message: "a", loops: [[1, 3]] }]

type Message = a | b

test "two boots share a loop just if they failed alike, with only failures between" (
  messages: List<Message?>,
) {
  failures = messages.map(message => message.map(each => "{each}"))
  groups = find(failures)
  for later in 0..failures.size {
    for earlier in 0..later {
      is_loop = failures[earlier] == failures[later] and not failures[earlier..later].has(none)
      sharing = groups.filter(
        group => group.loops.any(members => members.has(earlier) and members.has(later))
      )
      expect sharing.map(group => some(group.message))
        == if is_loop { [failures[later]] } else { [] }
    }
  }
}
