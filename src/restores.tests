import ./loggers { Labels }

test "a restore line counts whatever its labels, but not in someone's input" (labels: Labels) {
  for phrase in restore_phrases {
    expect is_restore(labels.program("systemd[1]:", "{phrase} and so on"), Phrases {})
    expect not is_restore(labels.program("sshd[7]:", "Invalid user {phrase}"), Phrases {})
  }
}
