// The buckets that all tasks share, and the wait until a batch can be paid for.
import semaphore
import tasks
import ./buckets { Allowance, Bucket, Lines, Shortfall }

// The fleet's bucket comes first, and then each tenant's.
pub locked port Buckets = Slot { get, set }

pub type Slot { bucket: Bucket }

fn Slot.get(self, _key: Int) -> Bucket { @bucket }
fn Slot.set(edit self, _key: Int, bucket: Bucket) { @bucket = bucket }

const fleet_key = 0

fn tenant_key(tenant: Size) -> Int { tenant + 1 }

// Returns the provider of `Buckets`. From here on, a tenant is known by its position in `tenants`.
pub fn new_buckets(fleet: Allowance, tenants: [Allowance]) -> List<Slot> {
  now = Clock.monotonic()
  ([fleet] + tenants).map(allowance => Slot { bucket: Bucket.empty(allowance, now) })
}

// Batches take turns at the fleet's bucket. Otherwise a stream of small ones could keep it too low
// for a large one forever.
pub shared port FleetQueue = semaphore.Semaphore

pub fn new_fleet_queue() -> semaphore.Semaphore { semaphore.Semaphore.new(1) }

// Charges a batch to its tenant and to the fleet in one step, or else says which of them is short.
fn try_charge(tenant: Size, lines: Lines) -> Shortfall? {
  key = tenant_key(tenant)
  atomic Buckets[key, fleet_key] {
    var own = Buckets.get(key), fleet = Buckets.get(fleet_key)
    shortfall = buckets.charge_both(edit own, edit fleet, lines, Clock.monotonic())
    Buckets.set(key, own)
    Buckets.set(fleet_key, fleet)
    shortfall
  }
}

// How long a batch was held for each bucket.
pub data Waits { for_tenant: Duration = 0s, for_fleet: Duration = 0s }

// The task was canceled while it waited, and nothing was charged.
pub data Stopped {}

// Holds a batch until both its tenant and the fleet can afford it, and then charges them.
pub fn pay(tenant: Size, lines: Lines) -> Waits {
  claim succeeds == (try_charge returned none)
  claim before try_charge(payer, amount) { payer == tenant and amount == lines }

  var waits = Waits {}
  loop {
    // A batch only joins the queue once its tenant can afford it, so that a tenant who has run out
    // holds up nobody else.
    start = Clock.monotonic()
    if Buckets.get(tenant_key(tenant)).time_to_afford(lines, start) is some(time) {
      sleep(time)
      waits.for_tenant += Clock.monotonic() - start
      continue
    }

    var was_held = not FleetQueue.is_idle()
    shortfall = semaphore.with_permit(FleetQueue, () => {
      loop {
        outcome = try_charge(tenant, lines)
        some(:fleet(time)) = outcome else return outcome
        was_held = true
        sleep(time)
      }
    }) catch tasks.CancelReason(_) {
      fail Stopped {}
    }

    if was_held { waits.for_fleet += Clock.monotonic() - start }
    if shortfall is none { return waits }
  }
}

fn sleep(time: Duration) {
  if tasks.sleep(time) is not :woke { fail Stopped {} }
}
