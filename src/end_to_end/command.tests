// What the tests in this folder share. They run the whole command on a simulated machine, and each
// file has one subject.
import server/scenarios { CommandResult, run_command, write_file }
import ../main { with_tool }

pub const one_line = "2027-01-05T10:00:00Z [5] hello\n"

pub const four_boots = """
  2027-01-05T09:00:00Z [600] reboot: Restarting system
  1970-01-01T00:00:01Z [1] start
  1970-01-01T00:00:20Z [20] brownout
  1970-01-01T00:00:01Z [1.25] start
  2027-01-05T10:00:00Z [90] the clock is set
  2019-02-14T10:12:00Z [1] start
  """

pub fn expect_output(options: Str, log: Str, output: Str) {
  with_tool(() => {
    write_file("syslog", "{log}\n")
    expect run_command("{options} --not-after 2027-12-31 syslog".trim())
      == CommandResult { stdout: "{output}\n" }
  })
}

// Writes some of the lines of `four_boots`.
pub fn write_part(path: Str, from: Int, to: Int) {
  write_file(path, four_boots.lines()[from..to].map(line => "{line}\n").join(""))
}

pub fn expect_four_boots(files: Str, stderr: Str = "") {
  options = "--lines --not-after 2027-12-31"
  expect run_command("{options} {files}")
    == CommandResult { ..run_command(options, input: four_boots), stderr }
}

// Leaves only the uptime and the message of each row.
pub fn without_times(rows: Str) -> Text {
  rows.lines().map(row => "[{row.cut('[').1 else ""}\n").join("")
}
