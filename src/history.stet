// Puts together all that can be worked out about each boot.
import ./boots { Boot }
import ./endings { Ending }
import ./lines { Line }

pub data Entry { boot: Boot, ending: Ending }

pub fn reconstruct(take log: List<Line>, phrases: endings.Phrases) -> List<Entry> {
  var entries = List<Entry>()
  for boot in take boots.split(log) {
    ending = endings.decide(boot, phrases)
    entries.push(Entry { boot, ending })
  }

  entries
}
