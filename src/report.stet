// Counts what happens to each tenant's lines in this run.
import unicode
import ./limiter { Waits }

// Each operation's first argument is a tenant's id, which picks its Tally from a list.
pub shared port Tallies = Tally {
  add_sent,
  add_waits,
  add_failed_send,
  add_set_aside,
  set_unfinished,
  row,
}

pub type Tally {
  tenant: Text,
  lines: Int = 0,
  batches: Int = 0,
  bytes: Int = 0,
  for_tenant: Held = Held {},
  for_fleet: Held = Held {},
  failed_sends: Int = 0,
  set_aside: Int = 0,
  unfinished: Int = 0,  // lines that still lack their newline
}

// How many sends had to wait for one bucket, and how long in all. A retry is a send of its own.
data Held { sends: Int = 0, time: Duration = 0s }

fn Held.add(edit self, time: Duration) {
  if time == 0s { return }
  @sends += 1
  @time += time
}

fn Held.describe(self) -> Text {
  if @sends == 0 { "0" } else { "{@sends} ({@time.float_seconds().to_fixed(1)}s)" }
}

pub fn Tally.new(tenant: Str) -> Tally { Tally { tenant } }

fn Tally.add_sent(edit self, _id: Int, lines: Int, bytes: Int) {
  @lines += lines
  @batches += 1
  @bytes += bytes
}

fn Tally.add_waits(edit self, _id: Int, waits: Waits) {
  @for_tenant.add(waits.for_tenant)
  @for_fleet.add(waits.for_fleet)
}

fn Tally.add_failed_send(edit self, _id: Int) { @failed_sends += 1 }
fn Tally.add_set_aside(edit self, _id: Int) { @set_aside += 1 }
fn Tally.set_unfinished(edit self, _id: Int, lines: Int) { @unfinished = lines }

const headings: List<Text> = [
  "tenant", "lines", "batches", "bytes", "waited for tenant", "waited for fleet", "failed sends",
  "set aside", "unfinished",
]

fn Tally.row(self, _id: Int) -> List<Text> {
  [
    @tenant,
    "{@lines}",
    "{@batches}",
    "{@bytes}",
    @for_tenant.describe(),
    @for_fleet.describe(),
    "{@failed_sends}",
    "{@set_aside}",
    "{@unfinished}",
  ]
}

pub fn format(tenant_count: Size) -> Text {
  var rows: List<List<Text>> = [headings]
  for id in 0..tenant_count { rows.push(Tallies.row(id)) }
  lay_out(rows)
}

// The first row has the headings, and the first column has names.
pub fn lay_out(rows: [List<Text>]) -> Text {
  alignments = List.filled_by(rows[0].size, at => if at == 0 { unicode.Align.left } else { :right })
  unicode.format_table(rows, alignments)
}
