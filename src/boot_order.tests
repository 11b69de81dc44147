import ./samples

// Each letter is a boot.
fn merged(files: [Text]) -> Text? {
  orders = files.map(file => Set.of(file.char_list().map(letter => samples.boot_id("{letter}"))))
  (try merge(orders)).map(id => "{id.first_bytes(1)}").join("")
}

expect merged([]) == ""
expect merged(["cd", "ab", "bc"]) == "abcd"
expect merged(["ac", "abc", "", "ac"]) == "abc"
expect merged(["c", "b", "a"]) == "cba"
expect merged(["a", "b", "ca"]) == "bca"
expect merged(["ab", "ba"]) is none
expect merged(["d", "ab", "bc", "ca"]) is none

type Letter = a | b | c | d | e

// Every order of the letters. Those that begin with earlier letters come first.
fn permutations(letters: Str) -> List<Text> {
  if letters.is_empty() { return [""] }
  letters.char_list().flat_map(first => {
    permutations(letters.replace("{first}", "")).map(rest => "{first}{rest}")
  })
}

fn only_those_in(text: Str, wanted: Str) -> Text {
  text.char_list().map(letter => "{letter}").filter(letter => wanted.contains(letter)).join("")
}

fn without_repeats(letters: [Letter]) -> Text {
  Set.of(letters).map(each => "{each.name}").join("")
}

test "the list is the first of all orders to respect every file" (drawn: List<List<Letter>>) {
  // Many files would nearly always disagree, so each number of them is tried.
  for count in 0..=min(drawn.size, 6) {
    files = drawn[..count].map(file => without_repeats(file))
    candidates = permutations(without_repeats(drawn[..count].flatten()))
    expect merged(files)
      == candidates.first_where(order => files.all(file => only_those_in(order, file) == file))
  }
}
