# Notes

## Open questions
- **May a batch be exactly as large as the byte limit?** The spec says that a batch stays "under" the
  limit, and that a line is set aside if it "exceeds" it. So that a line of exactly that size has
  somewhere to go, a batch may equal the limit. A line's newline counts, since it's sent.
- **Is the collector's "so many lines a second" an average, or a limit on every single second?** It's
  taken as a token bucket's rate, so any T seconds may carry `burst + T × lines_per_second` lines. If
  it's a limit on every second, choose a fleet rate and burst that add up to it.
- **How does the collector take a batch?** The spec doesn't say. It gets an HTTP POST of the lines,
  with no credentials.

## Rules that must always hold
1. A batch is charged to its tenant and to the fleet together, or to neither.
2. No batch is sent until it's paid for, so neither a tenant nor the fleet outruns its allowance.
3. A refill never takes a bucket above its capacity, or below its earlier level.
4. Every line of a spool file is shipped or set aside, exactly once and in order.
5. No batch is over the byte limit, and a line that's over it on its own is set aside and reported.
6. One tenant's backlog or broken spool never stops another tenant's lines.
