// Makes up the labels that loggers put before a message. It calls none of the program's code.

table Host  | text: Str {
  short     | "pi"
  dotted    | "pi.example.org"
  confusing | "kernel"
}

table Priority | text: Str {
  kern         | "kern.emerg"
  local        | "local7.info"
  numbered     | "0.3"
}

table Seconds | text: Str {
  whole       | "[4]"
  fraction    | "[4.0]"
  padded      | "[    9.000000]"
  centered    | "[ 12.5 ]"
  long        | "[12345678901.123456789]"
}

table Blanks | text: Str {
  space      | " "
  tab        | "\t"
  several    | "  \t "
}

pub data Labels {
  host: Host?,
  priority: Priority?,
  seconds: Seconds?,
  is_via_kernel: Bool,  // Programs write to the kernel's log, as systemd does at startup.
  blanks: [Blanks; 5],
}

fn Labels.before_tag(self) -> Text {
  host = @host.map(each => "{each.text}{@blanks[0].text}") else ""
  priority = @priority.map(each => "{each.text}{@blanks[1].text}") else ""
  host + priority
}

// The line for a message of the kernel's.
pub fn Labels.kernel(self, text: Str) -> Text {
  seconds = @seconds.map(each => "{each.text}{@blanks[3].text}") else ""
  "{@before_tag()}kernel:{@blanks[2].text}{seconds}{text}"
}

// The line for a program's message. The tag includes its colon.
pub fn Labels.program(self, tag: Str, text: Str) -> Text {
  tagged = "{tag}{@blanks[4].text}{text}"
  if @is_via_kernel { @kernel(tagged) } else { @before_tag() + tagged }
}
