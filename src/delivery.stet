// Gets one batch to the collector: pays for it, posts it, and tries again until it's accepted.
import backoff
import tasks
import web
import ./batches { Batch }
import ./config { Tenant }
import ./limiter
import ./report { Tallies }

pub const send_timeout = 10s
const first_retry_delay = 500ms
const longest_retry_delay = 30s

pub data Collector {
  client: web.Client,
  max_attempts: Int,  // for each batch
}

// The collector didn't confirm the batch at any attempt, though it may have stored it.
pub data GaveUp {}

// The key is the same each time that a batch is sent, so the collector can drop a repeat.
pub fn Collector.deliver(self, tenant: Tenant, batch: Batch, key: Str) {
  var retries = backoff.Backoff.new(@max_attempts, first_retry_delay, longest_retry_delay)
  loop {
    match @attempt(tenant, batch, key) {
      :accepted => return Tallies.add_sent(tenant.id, batch.lines, batch.body.size)
      :failed(reason, retry_after) => {
        Tallies.add_failed_send(tenant.id)
        Log.line("{tenant.name}: the collector didn't confirm a batch: {reason}")
        if retries.wait(at_least: retry_after) { continue }
        if tasks.is_canceled() { fail limiter.Stopped {} }
        fail GaveUp {}
      }
    }
  }
}

type Outcome = accepted | failed(reason: LogLine, retry_after: Duration)

// Every attempt is paid for, or the retries after an outage would all reach the collector at once.
fn Collector.attempt(self, tenant: Tenant, batch: Batch, key: Str) -> Outcome {
  claim before post(sender: sender, sent: sent) { limiter.pay(sender.id, sent.lines) returned _ }
  claim post.calls.size <= 1
  claim never uses network except [post]

  Tallies.add_waits(tenant.id, limiter.pay(tenant.id, batch.lines))

  // A batch that's been paid for is seen through, even if the shipper is stopping.
  tasks.uncanceled(send_timeout, () => post(@client, tenant, batch, key))
}

fn post(client: web.Client, sender: Tenant, sent: Batch, key: Str) -> Outcome {
  claim web.Client.send.calls.size <= 1
  claim never uses network except [web.Client.send]

  request = web.Request {
    method: "POST",
    headers: [("x-tenant", sender.name), ("idempotency-key", key)],
    body: :bytes("text/plain", sent.body),
    truncate_body: true,
  }

  // Even a refusal that looks final is tried again, since the only other choice is to lose lines.
  match web.verdict(request, client.send("/", request)) {
    :done(_) => :accepted
    :give_up(e, _) | :retry(e) | :busy(e) | :outcome_unknown(e) => :failed("{e}", e.wait())
  }
}
