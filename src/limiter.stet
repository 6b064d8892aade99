// The buckets that all tasks share, and the wait until a batch can be paid for.
import semaphore
import tasks
import ./buckets { Allowance, Bucket, Lines, Shortfall, can_afford, has_paid }
import ./canceling { Canceled }

// The fleet's bucket comes first, and then each tenant's.
pub locked port Buckets = Slot { get, set }

pub type Slot { bucket: Bucket }

fn Slot.get(self, _key: Int) -> Bucket {
  claim result == @bucket

  @bucket
}

fn Slot.set(edit self, _key: Int, bucket: Bucket) {
  claim @bucket == bucket

  @bucket = bucket
}

const fleet_key = 0

fn tenant_key(tenant: Size) -> Int { tenant + 1 }

// Returns the provider of `Buckets`. From here on, a tenant is known by its position in `tenants`.
pub fn new_buckets(fleet: Allowance, tenants: [Allowance]) -> List<Slot> {
  claim result.size == tenants.size + 1 and result[0].bucket.allowance == fleet
  claim every id, allowance in tenants { result[id + 1].bucket.allowance == allowance }

  // They're all empty, and earn nothing for any time before now.
  claim any Clock.monotonic() returned now {
    every slot in result { slot.bucket.level == 0 and slot.bucket.refilled_at == now }
  }

  now = Clock.monotonic()
  ([fleet] + tenants).map(allowance => Slot { bucket: Bucket.empty(allowance, now) })
}

// Batches take turns at the fleet's bucket. Otherwise a stream of small ones could keep it too low
// for a large one forever.
pub shared port FleetQueue = semaphore.Semaphore

pub fn new_fleet_queue() -> semaphore.Semaphore { semaphore.Semaphore.new(1) }

// Charges a batch to its tenant and to the fleet in one step, or else says which of them is short.
fn try_charge(tenant: Size, lines: Lines) -> Shortfall? {
  // It reads and stores this tenant's bucket and the fleet's, once each, and no other.
  claim Buckets.get.calls.map(call => call.args._key) == [tenant + 1, 0]
  claim Buckets.set.calls.map(call => call.args._key) == [tenant + 1, 0]

  // If both can afford it now, both are charged. Otherwise both stay as they were.
  claim any Clock.monotonic() returned now {
    Buckets.get.calls.map(call => call.result) is [some(own), some(fleet)]
      and Buckets.set.calls.map(call => call.args.bucket) is [own_after, fleet_after]
      and (result is none) == (can_afford(own, lines, now) and can_afford(fleet, lines, now))
      and if result is none {
        has_paid(own, own_after, lines, now) and has_paid(fleet, fleet_after, lines, now)
      } else {
        own_after == own and fleet_after == fleet
      }
  }

  key = tenant_key(tenant)
  atomic Buckets[key, fleet_key] {
    var own = Buckets.get(key), fleet = Buckets.get(fleet_key)
    shortfall = buckets.charge_both(edit own, edit fleet, lines, Clock.monotonic())
    Buckets.set(key, own)
    Buckets.set(fleet_key, fleet)
    shortfall
  }
}

// How long a batch was held for each bucket.
pub data Waits { for_tenant: Duration = 0s, for_fleet: Duration = 0s }

// Holds a batch until both its tenant and the fleet can afford it, and then charges them. If the
// task is canceled first, nothing is charged. Either way, the time that it was held is added to
// `waits`.
pub fn pay(tenant: Size, lines: Lines, edit waits: Waits) {
  claim succeeds == (try_charge returned none)
  claim before try_charge(payer, amount) { payer == tenant and amount == lines }
  claim before try_charge(_, _) { not try_charge returned none }  // It never pays twice.

  loop {
    // A batch only joins the queue once its tenant can afford it, so that a tenant who has run out
    // holds up nobody else.
    start = Clock.monotonic()
    if Buckets.get(tenant_key(tenant)).time_to_afford(lines, start) is some(time) {
      ending = tasks.sleep(time)
      waits.for_tenant += Clock.monotonic() - start
      if ending is not :woke { fail Canceled {} }
      continue
    }

    var was_held = not FleetQueue.is_idle()
    shortfall = semaphore.with_permit(FleetQueue, () => {
      loop {
        outcome = try_charge(tenant, lines)
        some(:fleet(time)) = outcome else return outcome
        was_held = true
        if tasks.sleep(time) is not :woke { fail Canceled {} }
      }
    }) catch _ {
      if was_held { waits.for_fleet += Clock.monotonic() - start }
      fail Canceled {}
    }

    if was_held { waits.for_fleet += Clock.monotonic() - start }
    if shortfall is none { return }
  }
}
