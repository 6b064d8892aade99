// Gets one batch to the collector: pays for it, posts it, and tries again until it's accepted or
// refused.
import backoff
import tasks
import web
import ./batches { Batch }
import ./canceling { Canceled }
import ./config { Tenant }
import ./limiter
import ./report { Tallies }

pub const send_timeout = 10s
const first_retry_delay = 500ms
const longest_retry_delay = 30s
const refusals_of_lone_line = 3

pub data Collector {
  client: web.Client,
  max_attempts: Int,  // for each batch
} where client.retry is none  // The client's own retries wouldn't be paid for.

// The collector didn't confirm the batch at any attempt, though it may have stored it.
pub data GaveUp {}

// The collector stored none of the batch, and it isn't worth sending again as it is.
pub data Refused { status: u16 }

// The key is the same each time that a batch is sent, so the collector can drop a repeat.
pub fn Collector.deliver(self, tenant: Tenant, batch: Batch, key: Str) {
  // Every batch is whole lines, is within the tenant's limits, and has as many lines as it pays
  // for.
  proved require batches.is_right(:batch(batch), tenant.limits)

  // It returns if the collector has confirmed this batch, and not otherwise.
  claim before Collector.attempt(_, sender, sent, sent_key) {
    sender == tenant and sent == batch and sent_key == key
  }

  claim succeeds == (Collector.attempt returned :accepted)

  // A batch only counts as refused if the latest answer was a refusal, and a lone line only if the
  // last three were.
  claim if fails Refused {
    Collector.attempt.calls.size >= (if batch.lines == 1 { 3 } else { 1 })
      and every at, call in Collector.attempt.calls {
        if at >= Collector.attempt.calls.size - (if batch.lines == 1 { 3 } else { 1 }) {
          call.result is some(:failed(_, _, some(_)))
        }
      }
  }

  // It only tries again after a failure, and after a wait that's given the collector's Retry-After.
  claim before Collector.attempt(_, _, _, _) {
    after Collector.attempt(_, _, _, _) returned outcome {
      outcome is :failed(_, asked, _) and backoff.Backoff.wait(at_least: asked) returned true
    }
  }

  var retries = backoff.Backoff.new(@max_attempts, first_retry_delay, longest_retry_delay)
  var refusals_running = 0
  loop {
    invariant every at, call in Collector.attempt.calls {
      if at >= Collector.attempt.calls.size - refusals_running {
        call.result is some(:failed(_, _, some(_)))
      }
    }

    match @attempt(tenant, batch, key) {
      :accepted => return Tallies.add_sent(tenant.id, batch.lines, batch.body.size)
      :failed(reason, retry_after, refusal) => {
        Tallies.add_failed_send(tenant.id)
        Log.line("{tenant.name}: the collector didn't confirm a batch: {reason}")
        refusals_running = if refusal is none { 0 } else { refusals_running + 1 }
        if refusal is some(refused)
            and (batch.lines > 1 or refusals_running == refusals_of_lone_line) {
          // Retry-After holds back whatever is sent next.
          if tasks.sleep(retry_after) is not :woke { fail Canceled {} }
          fail refused
        }

        if retries.wait(at_least: retry_after) { continue }
        if tasks.is_canceled() { fail Canceled {} }
        fail GaveUp {}
      }
    }
  }
}

type Outcome = accepted | failed(reason: LogLine, retry_after: Duration, refusal: Refused?)

// Every attempt is paid for, or the retries after an outage would all reach the collector at once.
fn Collector.attempt(self, tenant: Tenant, batch: Batch, key: Str) -> Outcome {
  claim before post(sender: sender, sent: sent) { limiter.pay(sender.id, sent.lines, _) returned _ }
  claim post.calls.size <= 1
  claim before post(client, sender, sent, sent_key) {
    client.retry is none and sender == tenant and sent == batch and sent_key == key
  }

  claim if succeeds { post returned result }
  claim never uses network except [post]

  var waits = limiter.Waits {}
  limiter.pay(tenant.id, batch.lines, edit waits) catch e {
    Tallies.add_waits(tenant.id, waits)
    fail e
  }

  Tallies.add_waits(tenant.id, waits)

  // A batch that's been paid for is seen through, even if the shipper is stopping.
  tasks.uncanceled(send_timeout, () => post(@client, tenant, batch, key))
}

fn post(client: web.Client, sender: Tenant, sent: Batch, key: Str) -> Outcome {
  claim web.Client.send.calls.size <= 1
  claim if client.retry is none { web.Http.send.calls.size <= 1 }
  claim before web.Client.send(_, _, call) {
    call.method == "POST"
      and call.body is :bytes(_, body)
      and body == sent.body
      and call.headers == [("x-tenant", sender.name), ("idempotency-key", key)]
  }

  claim if result is :accepted {
    any web.Client.send(_, _, _) returned answer { confirms(answer) }
  }

  claim if result is :failed(_, _, some(refused)) {
    refused.status is 400 | 422
      and any web.Client.send(_, _, _) returned answer { answer.status() == refused.status }
  }

  claim never uses network except [web.Client.send]

  request = web.Request {
    method: "POST",
    headers: [("x-tenant", sender.name), ("idempotency-key", key)],
    body: :bytes("text/plain", sent.body),
    truncate_body: true,
  }

  // Any other failure is tried again, even if it looks final, since it isn't about the lines.
  answer = client.send("/", request)
  refusal = if answer.status() is some(status) and status is 400 | 422 {
    Refused { status }
  } else {
    none
  }

  match web.verdict(request, answer) {
    :done(_) => :accepted
    :give_up(e, _) | :retry(e) | :busy(e) | :outcome_unknown(e) => :failed("{e}", e.wait(), refusal)
  }
}

// A 409 counts too if its x-already-done header says that the collector has this key's batch.
spec fn confirms(answer: web.SendResult) -> Bool {
  answer.status() is some(200..=299)
    or (answer is :response(response) and response.status == 409 and response.already_done)
}
