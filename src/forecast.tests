import ./offers { Offer }
import ./schedule { Lane }

// Each does a unit a second, so with its startup a task of 95 units takes 100 seconds. Its maximum
// charge is then 3 cents on the cheap one, and 29 on the reliable one.
const spot = Lane { offer: Offer { tier: :cheap, price: 60, speed: 3_600 }, free_at: 0 }
const steady = Lane { offer: Offer { tier: :reliable, price: 600, speed: 3_600 }, free_at: 0 }

fn due(deadline: Int) -> Task { Task { name: "job", deadline, work_left: 95 } }

fn outlooks(
  lanes: List<Lane>,
  funds: Int,
  tasks: [Task],
  reserved: Map<Int, Size> = Map(),
) -> List<Text> {
  var schedule = Schedule { lanes, funds }
  project(edit schedule, tasks, reserved).map(outlook => match outlook {
    :cheap(slot) => "cheap {slot.finish}"
    :reliable(slot) => "reliable {slot.finish}"
    :late(some(slot)) => "late {slot.finish}"
    :late(none) => "never"
  })
}

expect outlooks([], 999, [due(500)]) == ["never"]

// Finishing exactly at the deadline is in time.
expect outlooks([spot], 999, [due(100), due(199)]) == ["cheap 100", "late 200"]

// A reliable machine only gets what the cheap ones can't finish in time.
expect outlooks([steady, spot], 999, [due(200), due(200), due(200)])
  == ["cheap 100", "cheap 200", "reliable 100"]

// A job that can't be saved goes behind the ones that can, for both time and money.
expect outlooks([spot], 999, [due(99), due(100)]) == ["late 200", "cheap 100"]
expect outlooks([spot], 5, [due(99), due(100)]) == ["never", "cheap 100"]

// The same money isn't counted twice.
expect outlooks([spot, steady], 31, [due(100), due(100)]) == ["cheap 100", "late 200"]
expect outlooks([spot, steady], 32, [due(100), due(100)]) == ["cheap 100", "reliable 100"]

test "a job can't take what's reserved, unless that turns out not to be needed" {
  second = Map<Int, Size>.of_pairs([(1, 0)])
  expect outlooks([steady], 999, [due(199), due(199)], second) == ["late 200", "reliable 100"]
  expect outlooks([steady], 57, [due(200), due(200)], second) == ["never", "reliable 100"]
  expect outlooks([steady, spot], 29, [due(200), due(200)], second) == ["cheap 200", "cheap 100"]
}

test "a job stays on its cheap machine unless that's too slow" {
  lanes: List<Lane> = [Lane { ..spot, free_at: 500 }, spot]
  running = Slot { lane: 0, tier: :cheap, finish: 500, cost: 0 }
  expect outlooks(lanes, 999, [Task { ..due(500), running }]) == ["cheap 500"]
  expect outlooks(lanes, 999, [Task { ..due(499), running }]) == ["cheap 100"]
}
