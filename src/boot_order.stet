// Makes one list of boots out of the orders in which several files have them.
import ./boots { BootId }

// Each file in which another boot comes just before this one makes it wait once more.
data Links { waits: Int = 0, followers: List<Size> = [] }

// The boots are in the order in which they were first read, and refer to each other by position.
fn link(orders: [Set<BootId>]) -> Map<BootId, Links> {
  var links = Map<BootId, Links>()
  for order in orders {
    var previous: Size? = none
    for id in order {
      at = links.position_or_insert(id, Links {})
      if previous is some(before) {
        links.value_at(before).followers.push(at)
        links.value_at(at).waits += 1
      }

      previous = at
    }
  }

  links
}

// Returns a list that respects every file's order, or none if there's no such list. Of the boots
// that could come next, the one that was read first does.
pub fn merge(orders: [Set<BootId>]) -> Set<BootId>? {
  var links = link(orders), ready = Heap<Int>(), merged = Set<BootId>()
  for at in 0..links.size {
    if links.value_at(at).waits == 0 { ready.push(at, (a, b) => a < b) }
  }

  while ready.pop((a, b) => a < b) is some(next) {
    merged.add(links.key_at(next))
    for follower in replace(edit links.value_at(next).followers, []) {
      links.value_at(follower).waits -= 1
      if links.value_at(follower).waits == 0 { ready.push(follower, (a, b) => a < b) }
    }
  }

  if merged.size == links.size { merged } else { none }
}
