test "nothing but the labels, in their order, may come before a phrase" {
  before = each(
    "pi ",
    "pi kern.emerg ",
    "pi emerg kernel: ",
    "kern.emerg pi kernel: ",
    "pi kern.emerg kern.emerg kernel: ",
    "[4.0] ",
    "app: [4.0] ",
    "kernel: [4.0] [4.0] ",
    "kernel: [4.0 ",
    "kernel: app: got: ",
    "kernel: app: [4.0] ",
  )
  expect not says("{before}Halted", ["Halted"])
}

test "only a number in the brackets is the kernel's seconds" {
  message = "kernel: [{each("", " ", "drm", "4.", ".5", "-4", "4.0.1", "4 0")}] Halted"
  expect not says(message, ["Halted"])
  expect without_seconds(message) == message
}

expect without_seconds("app: [4.0] a") == "app: [4.0] a"
expect without_seconds("kernel: [4.0] [5.0] a") == "kernel: [5.0] a"
