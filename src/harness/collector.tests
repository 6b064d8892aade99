// A fake collector, and what it has been sent.
import server/scenarios { FakeResponse, PeerRequest, Peers }

pub data Arrival { tenant: Text, key: Text, body: Text, at: Moment }

pub shared type FakeCollector {
  pub arrivals: List<Arrival> = [],  // every request that it stored, including repeats
  // If this is set, acme's batches get it and aren't stored.
  pub answer_for_acme: FakeResponse? = none,
  pub turned_away_at: List<Moment> = [],
  pub is_strict: Bool = true,     // If so, it refuses any batch that has a line with a !.
  pub refuses_over: Int? = none,  // It also refuses any batch of more bytes than this.
  pub refusals: List<Arrival> = [],
  pub max_bytes: Int = 20,  // the config's limit
}

pub FakeCollector is Peers {
  fn respond(edit self, request: PeerRequest) -> FakeResponse {
    expect request.route == ["POST"]
      and request.body.size <= @max_bytes
      and request.body.ends_with("\n")
    tenant = request.header("x-tenant") else panic("a batch names its tenant")
    key = request.header("idempotency-key") else panic("a batch has a key")
    if tenant == "acme" and @answer_for_acme is some(answer) {
      @turned_away_at.push(request.at)
      return answer
    }

    arrival = Arrival { tenant, key, body: request.body, at: request.at }
    if (@is_strict and request.body.contains("!"))
        or request.body.size > (@refuses_over else @max_bytes) {
      @refusals.push(arrival)
      return FakeResponse { status: 400 }
    }

    @arrivals.push(arrival)
    FakeResponse {}
  }
}

with scenarios, Peers = FakeCollector {}

// What the collector has stored for a tenant, if it drops repeats by their key.
pub fn stored(tenant: Str) -> Text {
  var keys = Set<Text>(), lines = ""
  for arrival in Peers.arrivals {
    if keys.add(arrival.key) and arrival.tenant == tenant { lines.add(arrival.body) }
  }

  lines
}

// Whether every stretch of time has no more of these lines than the allowance gives. The collector
// sees a batch a few milliseconds after it's paid for, which is the margin here.
pub fn keeps_to(arrivals: [Arrival], lines_per_second: Int, burst: Int) -> Bool {
  for first, start in arrivals {
    var lines = 0
    for arrival in arrivals[first..] {
      lines += arrival.body.count("\n")
      if 1s * (lines - burst) > (arrival.at - start.at + 50ms) * lines_per_second { return false }
    }
  }

  true
}
