// A machine's price and speed, and what some work would take and cost on it.
import ./units { Price, Progress, Speed }

const hour = 3_600

// The time that a worker is expected to take to ask for a job and load its checkpoint.
pub const startup_seconds = 5

// More than the slowest machine is allowed for the largest job.
pub type Seconds = Int where 0 <= it <= 2 * hour * units.max_work

pub type Tier = cheap | reliable

pub data Offer { tier: Tier, price: Price, speed: Speed }

pub fn Offer.time_needed(self, work: Progress) -> Seconds {
  // It's the fewest whole seconds in which the machine can start up and do the work.
  claim (result - startup_seconds) * @speed >= work * 3_600
  claim (result - startup_seconds - 1) * @speed < work * 3_600

  startup_seconds + (work * hour).ceil_div(@speed)
}

// A worker gets a tenth more time than it should need, and another minute.
pub fn Offer.time_allowed(self, work: Progress) -> Seconds {
  claim result >= @time_needed(work) + 60

  needed = @time_needed(work)
  needed + needed / 10 + 60
}

// In whole cents.
pub fn Offer.charge(self, seconds: Seconds) -> Int {
  // The charge covers the time at the hourly price, and is less than a cent more than that.
  claim 0 <= result * 3_600 - @price * seconds < 3_600

  (@price * seconds).ceil_div(hour)
}

pub fn Offer.max_charge(self, work: Progress) -> Int { @charge(@time_allowed(work)) }

// The latest known terms for renting each kind of machine.
pub data Quotes { cheap: Offer? = none, reliable: Offer? = none }

pub fn Quotes.update(edit self, offer: Offer) {
  match offer.tier {
    :cheap => @cheap = offer
    :reliable => @reliable = offer
  }
}
