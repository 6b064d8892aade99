import sim
import ./buckets { Allowance }
import ./limiter { Buckets, FleetQueue }
import ./report { Tally }

const quota = config.Quota { max_set_aside_bytes: 1 << 30, max_files: 100 }
const allowance = Allowance { lines_per_second: 1, burst: 10 }

with Buckets = limiter.new_buckets(allowance, [allowance]),
  FleetQueue = limiter.new_fleet_queue(),
  Tallies = Tally.new("acme")

// Delivers a batch whose lines take 1 s each to afford, and returns how long that took.
fn deliver_batch(max_attempts: Int, lines: buckets.Lines = 2) -> Duration {
  sim.set_max_delay(0ms)
  limits = batches.Limits { max_bytes: 100, max_lines: 10 }
  tenant = Tenant { id: 0, name: "acme", allowance, limits, quota }
  client = web.Client { site: web.site("https://collector.example/ingest") }
  batch = Batch { body: "a\nb\n".first_bytes(lines * 2).bytes, lines }
  start = Clock.monotonic()
  Collector { client, max_attempts }.deliver(tenant, batch, "k1")
  Clock.monotonic() - start
}

test "a batch is posted once it's paid for" with Http = web.FakeHttp { replies: [web.reply(204)] } {
  expect deliver_batch(max_attempts: 1) == 2s
  [request] = Http.sent else panic("there should be one request")
  expect request.url == "https://collector.example/ingest" and request.body == "a\nb\n".bytes
  expect request.header("x-tenant") == "acme" and request.header("idempotency-key") == "k1"
}

test "each retry is paid for, and has the same key" {
  var http = web.FakeHttp {
    replies: [
      web.reply(each(302, 303, 401, 403, 409, 413, 429, 500)),
      web.reply(503),
      web.reply(200),
    ],
  }

  with Http = edit http { expect deliver_batch(max_attempts: 3) == 6s }
  expect http.sent.size == 3 and http.sent.all(sent => sent.header("idempotency-key") == "k1")
}

test "it gives up after the last attempt" {
  var http = web.FakeHttp { replies: [web.reply(503), web.reply(503), web.reply(200)] }
  with Http = edit http { expect deliver_batch(max_attempts: 2) fails GaveUp {} }
  expect http.sent.size == 2
}

test "a retry waits as long as Retry-After says, whatever the status" {
  refusal = web.reply(each(403, 429, 500, 503), headers: [("retry-after", "120")])
  with Http = web.FakeHttp { replies: [refusal, web.reply(200)] } {
    expect deliver_batch(max_attempts: 2) == 2s + 120s
  }
}

// A test's clock starts within a second after 09:00 on this day.
test "Retry-After may be a date" {
  refusal = web.reply(503, headers: [("retry-after", "Mon, 01 Mar 2027 09:05:00 GMT")])
  with Http = web.FakeHttp { replies: [refusal, web.reply(200)] } {
    expect deliver_batch(max_attempts: 2) == 5m
  }
}

test "Retry-After is obeyed for up to a day" {
  refusal = web.reply(503, headers: [("retry-after", each("86400", "999999999999"))])
  with Http = web.FakeHttp { replies: [refusal, web.reply(200)] } {
    expect deliver_batch(max_attempts: 2) == 2s + 24h
  }
}

test "Retry-After only holds back the next attempt" {
  refusal = web.reply(429, headers: [("retry-after", "120")])
  with Http = web.FakeHttp { replies: [refusal, web.reply(503), web.reply(200)] } {
    expect 2s + 120s < deliver_batch(max_attempts: 3) <= 2s + 120s + 30s
  }
}

test "any 2xx confirms a batch, and so does a 409 that says it's already stored" {
  reply = each(
    web.reply(200),
    web.reply(202),
    web.reply(299),
    web.reply(409, headers: [("x-already-done", "1")]),
  )
  with Http = web.FakeHttp { replies: [reply] } { expect deliver_batch(max_attempts: 2) == 2s }
}

test "a batch that gets no answer isn't confirmed" {
  with Http = web.FakeHttp { replies: [:timed_out] } {
    expect deliver_batch(max_attempts: 1) fails GaveUp {}
  }
}

test "a refusal's Retry-After counts, however large its body is" {
  refusal = web.reply(503, "x".repeat(17 << 20), [("retry-after", "120")])
  with Http = web.FakeHttp { replies: [refusal, web.reply(200)] } {
    expect deliver_batch(max_attempts: 2) == 2s + 120s
  }
}

fn ending(max_attempts: Int, lines: buckets.Lines) -> Text {
  _ = deliver_batch(max_attempts, lines) catch e {
    return if e is Refused(refused) { "refused with {refused.status}" } else { "gave up" }
  }

  "accepted"
}

test "a batch of several lines isn't sent again after a 400 or a 422, even at the last attempt" {
  status: u16 = each(400, 422)
  with Http = web.FakeHttp { replies: [web.reply(503), web.reply(status), web.reply(200)] } {
    expect ending(max_attempts: each(2, 5), lines: 2) == "refused with {status}"
  }
}

test "a refusal's Retry-After holds back what's sent next" {
  lines: buckets.Lines = each(1, 2)
  refusal = web.reply(400, headers: [("retry-after", "120")])
  with Http = web.FakeHttp { replies: [refusal, web.reply(200)] } {
    start = Clock.monotonic()
    _ = ending(max_attempts: 2, lines: lines)
    expect Clock.monotonic() - start == 1s * lines + 120s
  }
}

test "a lone line is only given up as refused after three refusals running, all with its key" {
  statuses: [u16; 5] = [
    each(400, 503),
    each(422, 503),
    each(400, 503),
    each(400, 503),
    each(422, 503, 200),
  ]
  var http = web.FakeHttp { replies: statuses.map(status => web.reply(status)) }
  third = [2, 3, 4].first_where(at => statuses[at - 2..at + 1].all(status => status is 400 | 422))
  expected: Text = if third is some(at) {
    "refused with {statuses[at]}"
  } else if statuses[4] == 200 {
    "accepted"
  } else {
    "gave up"
  }

  with Http = edit http { expect ending(max_attempts: 5, lines: 1) == expected }
  expect http.sent.size == (third else 4) + 1
  expect http.sent.all(sent => sent.header("idempotency-key") == "k1")
}
