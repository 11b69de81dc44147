type Tick = Int where 0 <= it <= 3

fn run_of(ticks: [Tick]) -> List<Line> {
  ticks.map(tick => Line { calendar: tick / 2, uptime: tick % 2, message: "" })
}

test "a chosen line is found where it first comes up, even after a splice" (
  earlier: List<Tick>,
  shared: List<Tick>,
  later: List<Tick>,
) {
  lines = run_of([0, 1, 2, 3])
  chosen = Set.of(lines.map(line => stamp(line)))
  var landmarks = Landmarks(run_of(earlier + shared), chosen)
  landmarks.splice(Landmarks(run_of(shared + later), chosen), earlier.size)
  for line in lines {
    expect landmarks.find(line) == run_of(earlier + shared + later).find(line)
  }
}

test "no place where a run could begin is skipped" (
  before: List<Tick>,
  ticks: [Tick; 3],
  after: List<Tick>,
) {
  offset = each(0..3)
  inner = run_of(ticks)
  landmarks = Landmarks(run_of(before) + inner + run_of(after), Set.of([stamp(inner[offset])]))
  expect landmarks.earliest_start(inner, offset) is some(start) and start <= before.size
}
