// Token buckets, and the rule for charging two of them together. A token pays for one line.
import json { Json }

// A bucket counts millionths of a token and the clock counts microseconds, so a refill is exact and
// nothing is lost to rounding, however often it's done.
pub const parts_per_token = 1_000_000

// The upper bound keeps a count of parts well within an Int.
pub type Lines = Int where 1 <= it <= 1_000_000_000

pub data Allowance is Json {
  lines_per_second: Lines,
  burst: Lines,  // the bucket's capacity
}

pub type Bucket {
  pub readonly allowance: Allowance,
  pub readonly level: Size,  // in parts of a token
  pub readonly refilled_at: MonotonicTime,
}
  claim @level <= @allowance.burst * parts_per_token

// A bucket starts empty, so that restarting the shipper doesn't earn anyone a new burst.
pub fn Bucket.empty(allowance: Allowance, now: MonotonicTime) -> Bucket {
  claim result.level == 0 and result.allowance == allowance and result.refilled_at == now

  Bucket { allowance, level: 0, refilled_at: now }
}

// The parts of a token that an allowance earns between two times.
spec fn earned(allowance: Allowance, from: MonotonicTime, to: MonotonicTime) -> Int {
  max((to - from).micros(), 0) * allowance.lines_per_second
}

// What a bucket holds at a given time, if nothing is charged to it first.
spec fn level_at(bucket: Bucket, now: MonotonicTime) -> Int {
  min(
    bucket.level + earned(bucket.allowance, bucket.refilled_at, now),
    bucket.allowance.burst * parts_per_token,
  )
}

pub spec fn can_afford(bucket: Bucket, lines: Int, now: MonotonicTime) -> Bool {
  level_at(bucket, now) >= lines * parts_per_token
}

pub spec fn has_paid(before: Bucket, after: Bucket, lines: Int, now: MonotonicTime) -> Bool {
  after.level == level_at(before, now) - lines * parts_per_token
    and after.allowance == before.allowance
    and after.refilled_at == max(before.refilled_at, now)
}

fn Bucket.refilled(self, now: MonotonicTime) -> Bucket {
  claim @level <= result.level <= @allowance.burst * parts_per_token
  claim result.level == level_at(self, now)
  claim result.allowance == @allowance and result.refilled_at == max(@refilled_at, now)

  if now <= @refilled_at { return self }
  capacity = @allowance.burst * parts_per_token
  elapsed = (now - @refilled_at).micros()

  // After a long pause, `elapsed` times the rate may not fit in an Int.
  is_full = elapsed > (capacity - @level) / @allowance.lines_per_second
  level = if is_full { capacity } else { @level + elapsed * @allowance.lines_per_second }
  Bucket { ..self, level, refilled_at: now }
}

// Returns how long it will be until the bucket can pay for these lines, or none if it can now.
pub fn Bucket.time_to_afford(self, lines: Lines, now: MonotonicTime) -> Duration? {
  require lines <= @allowance.burst
  claim (result is none) == can_afford(self, lines, now)

  missing = lines * parts_per_token - @refilled(now).level
  if missing <= 0 { return none }
  1us * missing.ceil_div(@allowance.lines_per_second)
}

fn Bucket.after_paying(self, lines: Lines, now: MonotonicTime) -> Bucket {
  proved require can_afford(self, lines, now)
  claim has_paid(self, result, lines, now)

  refilled = @refilled(now)
  Bucket { ..refilled, level: refilled.level - lines * parts_per_token }
}

// Which bucket can't pay for a batch yet, and how long it needs.
pub type Shortfall = tenant(Duration) | fleet(Duration)

// Charges both buckets and returns none, or changes neither and says which one is short.
pub fn charge_both(
  edit tenant: Bucket,
  edit fleet: Bucket,
  lines: Lines,
  now: MonotonicTime,
) -> Shortfall? {
  require lines <= tenant.allowance.burst, lines <= fleet.allowance.burst
  claim (result is none)
    == (can_afford(old tenant, lines, now) and can_afford(old fleet, lines, now))
  claim if result is none {
    has_paid(old tenant, tenant, lines, now) and has_paid(old fleet, fleet, lines, now)
  } else {
    tenant == old tenant and fleet == old fleet
  }

  if tenant.time_to_afford(lines, now) is some(time) { return :tenant(time) }
  if fleet.time_to_afford(lines, now) is some(time) { return :fleet(time) }
  tenant = tenant.after_paying(lines, now)
  fleet = fleet.after_paying(lines, now)
  none
}

data Attempt { lines: Lines, at: MonotonicTime }

// The harm that the buckets are there to prevent, stated without their arithmetic. Whatever is
// tried up to the time `end`, even with a clock that goes backward, the lines that are let through
// are no more than what each bucket held plus what its rate allows. Only the proof uses this.
pub fn lines_let_through(
  tenant: Bucket,
  fleet: Bucket,
  attempts: [Attempt],
  end: MonotonicTime,
) -> Int {
  require tenant.refilled_at <= end, fleet.refilled_at <= end
  require attempts.all(attempt => attempt.at <= end)
  claim result * parts_per_token <= tenant.level + earned(tenant.allowance, tenant.refilled_at, end)
  claim result * parts_per_token <= fleet.level + earned(fleet.allowance, fleet.refilled_at, end)

  var tenant_now = tenant, fleet_now = fleet, total = 0
  for attempt in attempts {
    invariant accounts_for(tenant, tenant_now, total) and tenant_now.refilled_at <= end
    invariant accounts_for(fleet, fleet_now, total) and fleet_now.refilled_at <= end

    if charge_both(edit tenant_now, edit fleet_now, attempt.lines, attempt.at) is none {
      total += attempt.lines
    }
  }

  total
}

// Whether all that a bucket has paid, and all that it still holds, was there at first or was
// earned.
spec fn accounts_for(first: Bucket, last: Bucket, lines: Int) -> Bool {
  last.allowance == first.allowance
    and last.refilled_at >= first.refilled_at
    and last.level + lines * parts_per_token
      <= first.level + earned(first.allowance, first.refilled_at, last.refilled_at)
}
