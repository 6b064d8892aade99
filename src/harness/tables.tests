// Reads the tables that the shipper prints. Each cell is found by its heading, and a count that a
// test leaves out of a row is 0.

pub data ReportRow {
  lines: Int = 0,
  batches: Int = 0,
  bytes: Int = 0,
  waited_for_tenant: Text = "0",  // or such as "2 (3.0s)"
  waited_for_fleet: Text = "0",
  failed_sends: Int = 0,
  set_aside: Int = 0,
  unfinished: Int = 0,
}

pub data StatusRow {
  files: Int = 0,
  shipped: Int = 0,
  lines: Int = 0,  // waiting, as the bytes are
  bytes: Int = 0,
  catch_up: Duration = 0s,
  set_aside: Int = 0,
}

pub type FileState = skipped | removable | shipped | unfinished | waiting
pub data FileRow { file: Text, lines: Int = 0, bytes: Int = 0, state: FileState }

// Returns a tenant's row in the latest report.
pub fn reported(output: Str, tenant: Str) -> ReportRow {
  row = tenant_row(output, tenant)
  ReportRow {
    lines: number(row["lines"]),
    batches: number(row["batches"]),
    bytes: number(row["bytes"]),
    waited_for_tenant: row["waited for tenant"],
    waited_for_fleet: row["waited for fleet"],
    failed_sends: number(row["failed sends"]),
    set_aside: number(row["set aside"]),
    unfinished: number(row["unfinished"]),
  }
}

// Returns how long the sends waited for both buckets together.
pub fn ReportRow.seconds_waited(self) -> F64 {
  [@waited_for_tenant, @waited_for_fleet].sum(cell => {
    (_, some(time)) = cell.cut('(') else return 0.0
    time.strip_suffix("s)")?.to_float() else panic("it's a time")
  })
}

pub fn parse_status(output: Str, tenant: Str) -> StatusRow {
  row = tenant_row(output, tenant)
  StatusRow {
    files: number(row["files"]),
    shipped: number(row["shipped"]),
    lines: number(row["lines waiting"]),
    bytes: number(row["bytes waiting"]),
    catch_up: 1s * number(row["catch-up"].strip_suffix("s") else panic("it's in seconds")),
    set_aside: number(row["set aside"]),
  }
}

pub fn parse_files(output: Str) -> List<FileRow> {
  last_table(output).map(row => FileRow {
    file: row["file"],
    lines: number(row["lines waiting"]),
    bytes: number(row["bytes waiting"]),
    state: FileState.from_name(row["state"]) else panic("it's a state"),
  })
}

fn tenant_row(output: Str, tenant: Str) -> Map<Text, Text> {
  last_table(output).first_where(row => row["tenant"] == tenant) else panic("it has a row")
}

// Returns each row's cells by their headings. A blank line follows each table.
fn last_table(output: Str) -> List<Map<Text, Text>> {
  text = output.trim().split_text("\n\n").last() else panic("there's a table")
  rows = text.lines().map(cells)
  rows[1..].map(row => {
    expect row.size == rows[0].size
    Map.of_pairs(List.filled_by(row.size, at => (copy rows[0][at], copy row[at])))
  })
}

// Cells are at least two spaces apart.
fn cells(line: Str) -> List<Text> {
  line.split_text("  ").filter(cell => not cell.is_blank()).map(cell => copy cell.trim())
}

fn number(cell: Str) -> Int { cell.to_int() else panic("it's a number") }
