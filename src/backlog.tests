type Tenths = Int where 0 <= it <= 900
type Phase = Int where 0 <= it <= 9
type Gap = Int where 0 <= it <= 580

// A worker is heard at `heard`, and has its reply after `first`. After `gap`, another request waits
// for `second`. Returns when the worker would vanish, if that one wasn't its own. All are in tenths
// of a second.
fn vanishes_at(heard: Int, first: Int, gap: Int, second: Int) -> Int {
  start = Clock.monotonic()
  var waits = Waits.new(start, 0), id = 0
  for tenth in 0..9_000 {
    now = start + 100ms * tenth
    waits.tick(now)
    for (sent, wait) in [(heard, first), (heard + first + gap, second)] {
      if tenth == sent { id = waits.begin() }
      if tenth == sent + wait { waits.end(id, now) }
    }

    if tenth / 10 > heard / 10 + 60 + grace(waits.cutoff(), now) { return tenth }
  }

  panic("a silent worker vanishes")
}

expect vanishes_at(each(0..10), 0, 0, 0) == 610

// Rounding the grace down would lose this worker at 70.0, two seconds before it calls.
expect vanishes_at(13, 300, 407, 0) > 720

test "a worker only vanishes after its waits, and within a minute of them" (
  heard: Phase,
  first: Tenths,
  gap: Gap,
  second: Tenths,
) {
  answered = heard + first + gap + second
  expect answered <= vanishes_at(heard, first, gap, second) <= answered + 610
}
