import ./offers { Offer }
import ./schedule { Lane }

// It does a unit a second, so with its startup a task of 995 units takes 1,000 seconds. The maximum
// charge for that is 194 cents.
const steady = Lane { offer: Offer { tier: :reliable, price: 600, speed: 3_600 }, free_at: 0 }

fn moves(lanes: List<Lane>, deadlines: [Int], funds: Int = 9_999) -> List<Int?> {
  tasks = deadlines.map(deadline => Task { name: "job", deadline, work_left: 995 })
  line_up(Schedule { lanes, funds }, tasks, _ => true).map(place => place?.move_at)
}

expect moves([steady], []) == []
expect moves([steady], [5_000]) == [3_880]
expect moves([steady], [253_402_300_799]) == [253_402_299_679]

// A job allows for the one ahead of it, which needn't hurry unless it would be in the way.
expect moves([steady], [5_000, 9_000]) == [3_880, 6_880]
expect moves([steady], [5_000, 5_000]) == [2_880, 2_880]

// A second machine shortens the line, unless it's busy.
expect moves([steady, steady], [5_000, 5_000]) == [3_880, 3_880]
expect moves([steady, Lane { ..steady, free_at: 4_500 }], [5_000, 5_000]) == [2_880, 2_880]

// A job that's inside the margin is overdue to move, and one that can't be saved has no place.
expect moves([steady], [1_000]) == [-120]
expect moves([steady], [999, 5_000]) == [none, 3_880]
expect moves([steady], [5_000, 9_000], funds: 387) == [3_880, none]
