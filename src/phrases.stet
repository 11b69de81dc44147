// The user's own phrases. Unlike the built-in ones, they count anywhere in a message, and their
// case has to match.

pub data Phrases {
  crash: List<Text> = [],     // signs of a crash
  clean: List<Text> = [],     // signs of a shutdown
  restored: List<Text> = [],  // signs that the clock was moved to a stored time
  ignored: List<Text> = [],   // signs of chatter, which isn't printed or quoted
}
