// A machine's price and speed, and what some work would take and cost on it.
import ./units { Price, Progress, Speed }

const hour = 3_600

// The time that a worker is expected to take to ask for a job and load its checkpoint.
pub const startup_seconds = 5

// More than the slowest machine is allowed for the largest job.
pub type Seconds = Int where 0 <= it <= 2 * hour * units.max_work

pub type Tier = cheap | reliable

pub data Offer { tier: Tier, price: Price, speed: Speed }

pub fn Offer.time_needed(self, work: Progress) -> Seconds {
  // It's the fewest whole seconds in which the machine can start up and do the work.
  claim (result - startup_seconds) * @speed >= work * 3_600
  claim (result - startup_seconds - 1) * @speed < work * 3_600

  startup_seconds + (work * hour).ceil_div(@speed)
}

// A worker gets a tenth more time than it should need, and another minute.
pub fn Offer.time_allowed(self, work: Progress) -> Seconds {
  // The tenth is rounded down to a whole second.
  claim 0 <= 11 * @time_needed(work) - 10 * (result - 60) < 10

  needed = @time_needed(work)
  needed + needed / 10 + 60
}

// In whole cents.
pub fn Offer.charge(self, seconds: Seconds) -> Int {
  // The charge covers the time at the hourly price, and is less than a cent more than that.
  claim 0 <= result * 3_600 - @price * seconds < 3_600

  (@price * seconds).ceil_div(hour)
}

// Returns as many of the `wanted` seconds as the `cents` cover.
pub fn Offer.time_paid_for(self, wanted: Seconds, cents: Size) -> Seconds {
  claim result <= wanted and @price * result <= cents * 3_600
  claim result == wanted or @price * (result + 1) > cents * 3_600

  if @charge(wanted) <= cents { wanted } else { cents * hour / @price }
}

pub fn Offer.max_charge(self, work: Progress) -> Int {
  // **Maximum charge.** It pays for the work's own time, a tenth more, and from 64 to 67 seconds,
  // rounded up to a cent. Both sides are multiplied by 36,000 times the speed, to keep them whole.
  spec work_and_a_tenth = @price * work * 11 * 3_600

  claim result * 36_000 * @speed >= work_and_a_tenth + @price * 640 * @speed
  claim (result - 1) * 36_000 * @speed < work_and_a_tenth + @price * 670 * @speed

  @charge(@time_allowed(work))
}

// The latest known terms for renting each kind of machine.
pub data Quotes { cheap: Offer? = none, reliable: Offer? = none }

pub fn Quotes.update(edit self, offer: Offer) {
  match offer.tier {
    :cheap => @cheap = offer
    :reliable => @reliable = offer
  }
}
