// Runs generated jobs on a fleet of pretend workers, some of which vanish. The fleet keeps its own
// books, from the README's words, and compares them with what the queue says.
import ./helpers { Few, Queue, field, listed, number, queue_after }

pub type Size100 = Int where 1 <= it <= 12  // in hundreds of units
pub type Minutes = Int where 0 <= it <= 60
pub type Pace = Int where 1 <= it <= 4  // in halves of a unit a second
type Ticks = Int where 1 <= it <= 30    // of five seconds

pub data Wish { size: Size100, due: Minutes }
pub data Spot { pace: Pace, price: u8, arrives: Minutes, lasts: Minutes, saves_every: Ticks }

pub data Machine { terms: Text, speed: Int, price: Int, present: (Int, Int), saves_every: Int }

pub data Shift {
  job: Text,
  ticket: Text,
  started: Int,
  from: Int,
  work: Int,
  max_charge: Int,
  charge: Int = 0,
}

pub data Fleet {
  queue: Queue,
  budget: Int,
  machines: List<Machine> = [],
  shifts: Map<Int, Shift> = Map(),   // by machine
  tickets: Map<Text, Text> = Map(),  // each job's latest
  confirmed: Map<Text, Int> = Map(),
  charged: Map<Text, Int> = Map(),
}

pub fn new_fleet(wishes: [Wish], spots: [Spot], reliable_paces: [Pace], budget: Int) -> Fleet {
  var fleet = Fleet { queue: queue_after(["BUDGET {budget}"]), budget }
  for i, pace in reliable_paces {
    terms = "r{i} reliable 900 {1_800 * pace}"
    expect fleet.queue.ask("WORK {terms}") == "OK idle"
    fleet.machines.push(Machine {
      terms,
      speed: 1_800 * pace,
      price: 900,
      present: (0, 99_999),
      saves_every: 6,
    })
  }

  for i, spot in spots.first_items(6) {
    fleet.machines.push(Machine {
      terms: "c{i} cheap {spot.price} {1_800 * spot.pace}",
      speed: 1_800 * spot.pace,
      price: spot.price,
      present: (20 * spot.arrives, 20 * (spot.arrives + spot.lasts)),
      saves_every: spot.saves_every,
    })
  }

  for wish in wishes.first_items(6) { fleet.submit(wish) }
  fleet
}

pub fn Fleet.submit(edit self, wish: Wish) {
  job = "j{@charged.size}"
  expect @queue.ask("SUBMIT {job} {100 * wish.size} {@queue.now + 60 * wish.due} x") == "OK"
  @charged[job] = 0
}

// Runs until every job is finished, or until `end`.
fn Fleet.run(edit self, end: Int, follows_advice: Bool = false) {
  while @queue.now < end {
    if follows_advice and @queue.now % 60 == 0 { @follow_advice() }
    for i in 0..@machines.size { @take_turn(i) }
    if @queue.now % 60 == 0 and @queue.ask("PLAN") == "OK 0" { break }
    @queue.now += 5
  }

  @expect_books_agree()
}

pub fn Fleet.take_turn(edit self, i: Int) {
  (arrives, vanishes) = @machines[i].present
  if @queue.now < arrives or @queue.now >= vanishes { return }
  was_busy = @shifts.has(i)
  if was_busy { @report(i) }
  if not @shifts.has(i) and (was_busy or @queue.now % 10 == 0) { @ask_for_work(i) }
}

pub fn Fleet.expect_books_agree(edit self) {
  spending = listed(@queue.ask("SPENDING"))
  expect Map.of(spending, line => (field(line, "job"), number(line, "spent"))) == @charged
  expect number(@queue.ask("BUDGET"), "spent") == @charged.values().sum()
}

// Keeps the busy machines, and as many others as it takes to have what's recommended.
fn Fleet.follow_advice(edit self) {
  advice = @queue.ask("RENT")
  for tier in ["cheap", "reliable"] {
    of_tier = List.filled_by(@machines.size, i => i).filter(i => @machines[i].terms.contains(tier))
    for rank, i in of_tier.sorted_by(i => not @shifts.has(i)) {
      is_kept = @shifts.has(i) or rank < number(advice, tier)
      @machines[i].present = (0, if is_kept { 99_999 } else { 0 })
    }
  }
}

pub fn Fleet.ask_for_work(edit self, i: Int) {
  reply = @queue.ask("WORK {@machines[i].terms}")
  if reply == "OK idle" { return }
  job = field(reply, "job")
  from = @confirmed.get(job) else 0
  expect number(reply, "done") == from
  expect field(reply, "data") == if from == 0 { "-" } else { "{job}@{from}" }

  max_charge = number(reply, "max_charge")
  expect max_charge <= @budget - @charged.values().sum()
  ticket = field(reply, "ticket")
  @tickets[job] = ticket
  @shifts[i] = Shift {
    job,
    ticket,
    started: @queue.now,
    from,
    work: number(reply, "work"),
    max_charge,
  }
}

pub fn Fleet.report(edit self, i: Int) {
  machine = @machines[i]
  shift = @shifts.swap_remove(i) else panic("the machine is busy")
  seconds = @queue.now - shift.started
  done = min(shift.from + seconds * machine.speed / 3_600, shift.work)
  saves = done == shift.work or seconds / 5 % machine.saves_every == 0
  if not saves and seconds % 10 != 0 {
    @shifts[i] = shift
    return
  }

  reply = @queue.ask(
    if saves {
      "CHECKPOINT {shift.ticket} {done} {shift.job}@{done}"
    } else {
      "HEARTBEAT {shift.ticket}"
    }
  )
  expect (reply == "ERR ended") == (@tickets.get(shift.job) != shift.ticket)
  if reply == "ERR ended" { return }

  expect reply is "OK continue" | "OK stop" | "OK finished"
  if saves { @confirmed[shift.job] = done }
  charged = @charge_for(shift, machine)
  if reply == "OK continue" { @shifts[i] = charged }
}

pub fn Fleet.send_heartbeat(edit self, i: Int) {
  shift = @shifts.swap_remove(i) else return
  is_taken_over = @tickets.get(shift.job) != shift.ticket
  reply = @queue.ask("HEARTBEAT {shift.ticket}")
  expect reply == if is_taken_over { "ERR ended" } else { "OK continue" }
  if not is_taken_over { @shifts[i] = @charge_for(shift, @machines[i]) }
}

// Enters the shift's time so far in the books.
fn Fleet.charge_for(edit self, shift: Shift, machine: Machine) -> Shift {
  charge = ((@queue.now - shift.started) * machine.price + 3_599) / 3_600
  @charged.get_or_insert(shift.job, 0) += charge - shift.charge
  expect charge <= shift.max_charge and @charged.values().sum() <= @budget
  Shift { ..shift, charge }
}

fn Fleet.flags(edit self) -> List<Text> {
  @charged.keys().map(job => @queue.ask_for("STATUS {job}", "flag"))
}

test "the books agree on a tight budget" (
  wishes: List<Wish>,
  spots: List<Spot>,
  pace: Pace,
  budget: u8,
) {
  set_time_limit(120s)
  var fleet = new_fleet(wishes, spots, [pace], 2 * Int(budget))
  fleet.run(2_400)
}

test "with money and a reliable worker, every job finishes, however late" (
  wishes: List<Wish>,
  spots: List<Spot>,
  paces: (Pace, Pace),
) {
  set_time_limit(120s)
  var fleet = new_fleet(wishes, spots, [paces.0, paces.1], 1_000_000)
  fleet.run(20_000)
  expect fleet.queue.ask("PLAN") == "OK 0"
}

fn expect_deadlines_met(wishes: [Wish], spots: [Spot], paces: [Pace]) {
  var fleet = new_fleet(wishes, spots, paces, 1_000_000)
  expect fleet.flags().all(flag => flag == "ok")
  fleet.run(3_700)
  expect fleet.queue.ask("PLAN") == "OK 0"
  expect fleet.flags().all(flag => flag == "ok")
}

test "jobs that all start out ok meet their deadlines, whatever the cheap machines do" (
  wishes: List<Wish>,
  spots: List<Spot>,
  paces: [Pace; 3],
  count: Few,
) {
  set_time_limit(120s)
  var feasible = List<Wish>()
  for wish in wishes.first_items(6) {
    var trial = new_fleet(feasible + [wish], [], paces[..count], 1_000_000)
    if trial.flags().all(flag => flag == "ok") { feasible.push(wish) }
  }

  expect_deadlines_met(feasible, spots, paces[..count])
}

fn wishes_of(pairs: [(Size100, Minutes)]) -> List<Wish> {
  pairs.map(((size, due)) => Wish { size, due })
}

test "a machine that waits for its move time doesn't push its jobs into another's line" {
  expect_deadlines_met(wishes_of([(1, 5), (10, 11), (3, 5), (2, 7)]), [], [4, 4])
  expect_deadlines_met(wishes_of([(3, 3), (1, 6), (10, 11)]), [], [2, 3, 4])
}

test "nothing is spent on reliable machines while cheap ones are keeping up" {
  wishes = List.filled(4, Wish { size: 4, due: 45 })
  spot = Spot { pace: 2, price: 60, arrives: 0, lasts: 20, saves_every: 6 }
  var fleet = new_fleet(
    wishes,
    [spot, Spot { ..spot, arrives: 20, lasts: 60 }, Spot { ..spot, arrives: 50, lasts: 60 }],
    [2],
    1_000,
  )
  fleet.run(2_700)
  expect fleet.queue.ask("PLAN") == "OK 0"
  expect fleet.queue.ask("SPENDING").count(" reliable=0 ") == 4
}

fn expect_advice_is_enough(wishes: [Wish], cheap_pace: Pace, reliable_pace: Pace) {
  spot = Spot { pace: cheap_pace, price: 60, arrives: 0, lasts: 0, saves_every: 6 }
  var fleet = new_fleet(wishes, List.filled(6, spot), List.filled(6, reliable_pace), 1_000_000)
  expect fleet.queue.ask("QUOTE cheap 60 {1_800 * cheap_pace}") == "OK"
  fleet.run(3_700, follows_advice: true)
  expect fleet.queue.ask("PLAN") == "OK 0"
  expect fleet.flags().all(flag => flag == "ok")
}

test "an owner who rents what's recommended meets every deadline that a machine could" (
  wishes: List<Wish>,
  cheap_pace: Pace,
  reliable_pace: Pace,
) {
  set_time_limit(120s)
  feasible = wishes.filter(wish => 200 * wish.size / reliable_pace + 130 <= 60 * wish.due)
  expect_advice_is_enough(feasible, cheap_pace, reliable_pace)
}

test "a job that's kept waiting for a cheap worker gets the backup that allowed that" {
  expect_advice_is_enough(wishes_of([(2, 18), (4, 11), (11, 21)]), 1, 2)
  expect_advice_is_enough(wishes_of([(7, 22), (3, 24), (11, 24)]), 1, 2)
  expect_advice_is_enough(wishes_of([(2, 24), (8, 16), (12, 24), (9, 20)]), 1, 2)
  expect_advice_is_enough(wishes_of([(1, 25), (8, 18), (2, 21), (11, 21)]), 1, 2)
}

test "jobs that wait for a cheap worker don't crowd another out of the reliable lines" {
  expect_advice_is_enough(wishes_of([(2, 18), (4, 11), (5, 23), (12, 23), (4, 11)]), 1, 2)
}

// A job arrives every few minutes, and has from three to twenty-four to spare.
test "an owner who follows the advice as jobs arrive meets every deadline" (
  arrivals: [(Size100, Size100, Few); 6],
) {
  set_time_limit(120s)
  spot = Spot { pace: 1, price: 60, arrives: 0, lasts: 0, saves_every: 6 }
  var fleet = new_fleet([], List.filled(6, spot), List.filled(6, 2), 1_000_000)
  expect fleet.queue.ask("QUOTE cheap 60 1800") == "OK"
  for (size, spare, pause) in arrivals {
    fleet.submit(Wish { size, due: (100 * size).ceil_div(60) + max(2 * spare, 3) })
    fleet.run(fleet.queue.now + 60 * pause, follows_advice: true)
  }

  fleet.run(fleet.queue.now + 3_700, follows_advice: true)
  expect fleet.queue.ask("PLAN") == "OK 0"
  expect fleet.flags().all(flag => flag == "ok")
}

type Large = Int where 8 <= it <= 9  // too much for a slow cheap machine in 25 minutes

test "a budget that covers the jobs that must move isn't spent on cheap machines or late jobs" (
  sizes: [Large; 3],
  count: Few,
  overdue: List<Few>,
  spots: [Spot; 3],
  extra: u8,
) {
  set_time_limit(120s)
  wishes = sizes[..count].map(size => Wish { size, due: 25 })
  move_costs = wishes.sum(wish => ((50 * wish.size + 5) * 11 / 10 + 60).ceil_div(4))
  var fleet = new_fleet(
    wishes + overdue.map(size => Wish { size, due: 0 }),
    spots.map(spot => Spot { ..spot, pace: 1 }),
    [4],
    move_costs + extra / 4,
  )

  // Some of the cheap machines never save anything short of the end.
  for edit machine in fleet.machines[2..] { machine.saves_every = 1_000 }
  fleet.run(1_505)
  for i in 0..count {
    expect fleet.queue.ask_for("STATUS j{i}", "state flag") == "finished ok"
  }
}
