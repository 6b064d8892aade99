fn bucket(lines_per_second: Lines, burst: Lines, now: MonotonicTime) -> Bucket {
  Bucket.empty(Allowance { lines_per_second, burst }, now)
}

test "a bucket fills at its rate, up to its burst" {
  start = Clock.monotonic()
  empty = bucket(10, 30, start)
  expect empty.refilled(start + 1.5s).level == 15 * parts_per_token
  expect empty.refilled(start + 4s).level == 30 * parts_per_token
}

test "many short refills add up to one long one" {
  start = Clock.monotonic()
  var slow = bucket(3, 30, start)
  for step in 1..=1000 { slow = slow.refilled(start + 1ms * step) }
  expect slow.level == 3 * parts_per_token
}

test "a refill copes with a thousand years, and with a clock that goes back" {
  start = Clock.monotonic()
  full = bucket(1_000_000_000, 1_000_000_000, start).refilled(start + 24h * 365_000)
  expect full.level == 1_000_000_000 * parts_per_token
  expect full.refilled(start) == full
}

test "the time to afford a batch is just long enough" (allowance: Allowance, wanted: Lines) {
  start = Clock.monotonic()
  empty = Bucket.empty(allowance, start)
  lines = min(wanted, allowance.burst)
  time = empty.time_to_afford(lines, start) else panic("an empty bucket can't pay")
  expect empty.time_to_afford(lines, start + time) is none
  expect empty.time_to_afford(lines, start + time - 1us) == 1us
}

test "if either bucket is short, neither is charged" {
  start = Clock.monotonic()
  var fast = bucket(100, 100, start), slow = bucket(2, 100, start)
  before = (fast, slow)
  expect charge_both(edit fast, edit slow, 10, start + 1s) == :fleet(4s)
  expect charge_both(edit slow, edit fast, 10, start + 1s) == :tenant(4s)
  expect (fast, slow) == before

  expect charge_both(edit fast, edit slow, 10, start + 5s) is none
  expect fast.level == 90 * parts_per_token and slow.level == 0
}
