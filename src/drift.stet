// How little time can really have passed while a cheap crystal counted some.

// Says whether a clock that's no more than 200 parts in a million fast could count this much while
// `real` passed. It may be as slow as it likes.
pub spec fn could_count(counted: Int, real: Int) -> Bool { 999_800 * counted <= 1_000_000 * real }

pub spec fn is_least(counted: Int, real: Int) -> Bool {
  could_count(counted, real) and not could_count(counted, real - 1)
}

pub fn least(counted: Int) -> Int {
  require counted >= 0
  claim is_least(counted, result)

  counted - counted / 5000
}

expect least(0) == 0
expect least(4999) == 4999
expect least(5000) == 4999
