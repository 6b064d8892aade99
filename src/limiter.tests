import concurrency_check
import cores
import sim

fn allowance(lines_per_second: Lines, burst: Lines) -> Allowance {
  Allowance { lines_per_second, burst }
}

// The most lines that a bucket could pay for now.
fn tokens(key: Int) -> Int {
  bucket = Buckets.get(key)
  now = Clock.monotonic()
  var lines: Int = bucket.allowance.burst
  while lines > 0 and bucket.time_to_afford(lines, now) is not none { lines -= 1 }
  lines
}

fn waits_to_pay(tenant: Size, lines: Lines) -> Waits {
  var waits = Waits {}
  pay(tenant, lines, edit waits)
  waits
}

with FleetQueue = new_fleet_queue()

test "a batch waits for its tenant, and then for the fleet" {
  sim.set_max_delay(0ms)
  with Buckets = new_buckets(allowance(2, 50), [allowance(5, 50)]) {
    expect waits_to_pay(0, 10) == Waits { for_tenant: 2s, for_fleet: 3s }
    _ = tasks.sleep(1m)
    expect waits_to_pay(0, 10) == Waits {}
    expect tokens(fleet_key) == 40 and tokens(tenant_key(0)) == 40
  }
}

test "a batch that's canceled while it waits costs nothing" {
  with Buckets = new_buckets(allowance(1, 50), [allowance(5, 50)]) {
    before = (Buckets.get(fleet_key), Buckets.get(tenant_key(0)))
    expect tasks.limit_waits(each(1s, 5s), () => waits_to_pay(0, 10)) fails Canceled {}
    expect (Buckets.get(fleet_key), Buckets.get(tenant_key(0))) == before
  }
}

test "a tenant who has run out holds up nobody else" {
  sim.set_max_delay(0ms)
  with Buckets = new_buckets(allowance(100, 100), [allowance(1, 100), allowance(100, 100)]) {
    waits = tasks.map_index(2, tenant => waits_to_pay(tenant, 100))
    expect waits == [Waits { for_tenant: 100s }, Waits { for_tenant: 1s }]
  }
}

test "time in the fleet's queue counts as a wait, and a cancel there costs nothing" {
  sim.set_max_delay(0ms)
  fast = allowance(1000, 10)
  with Buckets = new_buckets(allowance(1, 10), [fast, fast, fast]) {
    _ = tasks.sleep(1s)
    (first, second, _) = tasks.all(
      () => waits_to_pay(0, 5),
      () => {
        _ = tasks.sleep(1s)
        waits_to_pay(1, 1)
      },
      () => {
        _ = tasks.sleep(2s)
        expect tasks.limit_waits(1s, () => waits_to_pay(2, 1)) fails Canceled {}
      },
    )

    expect first == Waits { for_fleet: 4s } and second == Waits { for_fleet: 4s }
    expect tokens(tenant_key(2)) == 10
  }
}

test "a stream of small batches doesn't starve a large one" {
  sim.set_max_delay(0ms)
  with Buckets = new_buckets(allowance(10, 100), [allowance(1000, 100), allowance(1000, 100)]) {
    (waits, _) =
      tasks.all(() => waits_to_pay(0, 100), () => for _ in 0..500 { _ = waits_to_pay(1, 1) })
    expect waits.for_fleet <= 10s
  }
}

type Tenant = Int where 0 <= it <= 1
type Few = Int where 1 <= it <= 6
data Charge { tenant: Tenant, lines: Few }

test "tasks that share tenants never get ahead of any allowance" (charges: List<Charge>) {
  fleet = allowance(8, 9)
  tenants = [allowance(3, 6), allowance(7, 12)]
  with Buckets = new_buckets(fleet, tenants) {
    _ = tasks.sleep(1m)
    sim.set_max_delay(0ms)
    paid = tasks.map(charges, charge => {
      _ = waits_to_pay(charge.tenant, charge.lines)
      (charge, Clock.monotonic())
    })

    for (_, from) in paid {
      for (_, to) in paid {
        if to < from { continue }
        between = paid.filter(((_, at)) => from <= at <= to).map(((charge, _)) => charge)
        expect is_within(between, fleet, to - from)
        for tenant, limit in tenants {
          expect is_within(between.filter(charge => charge.tenant == tenant), limit, to - from)
        }
      }
    }
  }
}

fn is_within(charges: [Charge], limit: Allowance, time: Duration) -> Bool {
  1s * (charges.sum(charge => Int(charge.lines)) - limit.burst) <= time * limit.lines_per_second
}

type Answer = paid | tenant_short | fleet_short

// The model counts whole tokens and has no refill, since the calls take far less than the second
// that a token would.
data Tokens { fleet: Int, tenants: [Int; 2] }

fn Tokens.charge(edit self, charge: Charge) -> Answer {
  if @tenants[charge.tenant] < charge.lines { return :tenant_short }
  if @fleet < charge.lines { return :fleet_short }
  @tenants[charge.tenant] -= charge.lines
  @fleet -= charge.lines
  :paid
}

fn answer(charge: Charge) -> Answer {
  match try_charge(charge.tenant, charge.lines) {
    none => :paid
    some(:tenant(_)) => :tenant_short
    some(:fleet(_)) => :fleet_short
  }
}

// The callers are on different cores, since the tasks of one core couldn't interrupt a charge.
test "concurrent charges match some one-at-a-time order" (callers: [[Charge; 3]; 3]) {
  with Buckets = new_buckets(allowance(1, 14), [allowance(1, 9), allowance(1, 9)]) {
    _ = tasks.sleep(1m)
    sim.set_max_delay(0ms)
    calls = concurrency_check.merge(
      cores.map(
        callers,
        charges => charges.map(
          charge => concurrency_check.call(charge, concurrency_check.Timing {}, answer)
        ),
      )
    )

    expect calls.all(call => call.result is not none)
    expect concurrency_check.find_violation(
      Tokens { fleet: 14, tenants: [9, 9] },
      calls,
      (model, call) => call.result == model.charge(call.request),
    ) is none

    // What the fleet has paid is just what the tenants have.
    expect 14 - tokens(fleet_key) == 18 - tokens(tenant_key(0)) - tokens(tenant_key(1))
  }
}
