// Parses a line into a request. README.md lists the commands.
import ./jobs { Checkpoint, Order }
import ./offers { Offer, Tier }
import ./rejection { Rejection }
import ./units { Cents, Data, Name, Price, Progress, Speed, Time, Work }

pub type Request = query(Query) | command(Command)

pub type Query = status(job: Name) | plan | rent | budget | spending(after: Name?)

pub type Command =
  | submit(job: Name, order: Order, payload: Data)
  | cancel(job: Name)
  | pause(job: Name)
  | resume(job: Name)
  | set_cap(job: Name, cap: Cents?)
  | set_budget(limit: Cents)
  | quote(offer: Offer)
  | work(worker: Name, offer: Offer)
  | report(ticket: Name, checkpoint: Checkpoint?)
  | report_failure(ticket: Name, reason: Name)
  | extend(ticket: Name, until: Time)

pub fn parse(line: [u8]) -> Request {
  text = line.utf8() else fail Rejection.unknown
  match text.words().list()[..] {
    ["SUBMIT", job, work, deadline, payload] =>
      :command(:submit(parse_name(job), parse_order(work, deadline), parse_data(payload)))
    ["CANCEL", job] => :command(:cancel(parse_name(job)))
    ["PAUSE", job] => :command(:pause(parse_name(job)))
    ["RESUME", job] => :command(:resume(parse_name(job)))
    ["CAP", job, "none"] => :command(:set_cap(parse_name(job), none))
    ["CAP", job, cap] => :command(:set_cap(parse_name(job), parse_cents(cap)))
    ["STATUS", job] => :query(:status(parse_name(job)))
    ["PLAN"] => :query(:plan)
    ["RENT"] => :query(:rent)
    ["BUDGET"] => :query(:budget)
    ["BUDGET", limit] => :command(:set_budget(parse_cents(limit)))
    ["SPENDING"] => :query(:spending(none))
    ["SPENDING", after] => :query(:spending(parse_name(after)))
    ["QUOTE", tier, price, speed] => :command(:quote(parse_offer(tier, price, speed)))
    ["WORK", worker, tier, price, speed] =>
      :command(:work(parse_name(worker), parse_offer(tier, price, speed)))
    ["HEARTBEAT", ticket] => :command(:report(parse_name(ticket), none))
    ["CHECKPOINT", ticket, done, data] =>
      :command(:report(parse_name(ticket), parse_checkpoint(done, data)))
    ["FAIL", ticket, reason] => :command(:report_failure(parse_name(ticket), parse_name(reason)))
    ["EXTEND", ticket, until] => :command(:extend(parse_name(ticket), parse_time(until)))
    [word, ..] if is_command(word) => fail Rejection.args
    else => fail Rejection.unknown
  }
}

fn is_command(word: Str) -> Bool {
  word is "SUBMIT" | "CANCEL" | "STATUS" | "PLAN" | "RENT" | "BUDGET" | "SPENDING" | "QUOTE"
    | "WORK" | "HEARTBEAT" | "CHECKPOINT" | "FAIL" | "PAUSE" | "RESUME" | "CAP" | "EXTEND"
}

fn parse_order(work: Str, deadline: Str) -> Order {
  Order {
    work: Work.of(parse_number(work)) else fail Rejection.bad,
    deadline: parse_time(deadline),
  }
}

fn parse_offer(tier: Str, price: Str, speed: Str) -> Offer {
  Offer {
    tier: Tier.from_name(tier) else fail Rejection.bad,
    price: Price.of(parse_number(price)) else fail Rejection.bad,
    speed: Speed.of(parse_number(speed)) else fail Rejection.bad,
  }
}

fn parse_checkpoint(done: Str, data: Str) -> Checkpoint {
  Checkpoint {
    done: Progress.of(parse_number(done)) else fail Rejection.bad,
    data: parse_data(data),
  }
}

fn parse_number(word: Str) -> Int { word.parse_digits(10) else fail Rejection.bad }
fn parse_cents(word: Str) -> Cents { Cents.of(parse_number(word)) else fail Rejection.bad }
fn parse_time(word: Str) -> Time { Time.of(parse_number(word)) else fail Rejection.bad }
fn parse_name(word: Str) -> Name { Name.of(word) else fail Rejection.bad }
fn parse_data(word: Str) -> Data { Data.of(word) else fail Rejection.bad }
