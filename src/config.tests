const example = `{"max_batch_bytes": 100, "fleet": {"lines_per_second": 50, "burst": 20}, `
  + `"tenants": {"acme": {"lines_per_second": 5, "burst": 10}, `
  + `"bolt": {"lines_per_second": 7, "burst": 30}}}`

fn refusal(text: Str) -> Text {
  _ = parse(text.bytes) catch e { return e.reason }
  "accepted"
}

test "a tenant's batches have no more lines than the smaller bucket holds" {
  tenants = parse(example.bytes).tenant_list()
  expect tenants.map(tenant => "{tenant.id} {tenant.name} {tenant.limits.max_lines}")
    == ["0 acme 10", "1 bolt 20"]
}

test "a batch may have as many lines as the largest buckets hold" {
  text = example.replace(`: 20`, `: 1000000000`).replace(`: 30`, `: 1000000000`)
  expect parse(text.bytes).tenant_list()[1].limits.max_lines == 1_000_000_000
}

test "a number out of range is refused" {
  expect refusal(example.replace("100", "0")).contains("max_batch_bytes")
  expect refusal(example.replace("7", each("0", "-7", "0.5", "1000000001")))
    .contains("lines_per_second")
}

fn with_acme_field(field: Str, value: Int) -> Text {
  example.replace(`"burst": 10`, `"burst": 10, ` + "\"{field}\": {value}")
}

test "a tenant may keep 1 GiB of lines and 100,000 positions, unless its entry says otherwise" {
  bytes = each(4096, 1_000_000_000_000)
  expect parse(with_acme_field("max_set_aside_bytes", bytes))
      .tenant_list()
      .map(tenant => tenant.quota)
    == [
      Quota { max_set_aside_bytes: bytes, max_files: 100_000 },
      Quota { max_set_aside_bytes: 1_073_741_824, max_files: 100_000 },
    ]

  files = each(1, 1_000_000_000)
  expect parse(with_acme_field("max_files", files)).tenant_list()[0].quota.max_files == files
}

test "a quota that's out of range is refused, and the fleet has none" {
  expect refusal(with_acme_field("max_set_aside_bytes", each(4095, 1_000_000_000_001)))
    .contains("tenants.acme.max_set_aside_bytes")
  expect refusal(with_acme_field("max_files", each(0, 1_000_000_001)))
    .contains("tenants.acme.max_files")
  expect refusal(example.replace(`"burst": 20`, `"burst": 20, "max_files": 1`))
    .contains("max_files")
}

test "a misspelled field is refused" {
  expect refusal(example.replace("burst", "brust")).contains("brust")
}

test "a name that isn't safe as a folder or a header is refused" {
  expect refusal(example.replace("acme", each("", "..", ".a", "a/b", "a b", `a\nb`, "é")))
    .contains("a tenant's name")
}

test "a tenant can't be listed twice, and there has to be one" {
  expect refusal(example.replace("acme", "bolt")).contains("bolt")
  expect refusal(`{"max_batch_bytes":1,"fleet":{"lines_per_second":1,"burst":1},"tenants":{}}`)
    .contains("there has to be a tenant")
}

fn with_acme_rule(rule: Str) -> Text {
  example.replace(`"burst": 10`, `"burst": 10, "remove_shipped": ` + rule)
}

test "only a tenant whose entry has remove_shipped gets a rule" {
  after_seconds = each(0, 1_000_000_000)
  text = with_acme_rule(`{"names": ["a", "*"], "after_seconds": ` + "{after_seconds}}")
  expect parse(text).tenant_list().map(tenant => tenant.remove_shipped)
    == [RemovalRule { names: ["a", "*"], after_seconds }, none]
}

test "any other remove_shipped is refused, and the field is named" {
  (rule, field) = each(
    (`null`, "remove_shipped"),
    (`true`, "remove_shipped"),
    (`[["a"], 0]`, "remove_shipped"),
    (`{"after_seconds": 0}`, "names"),
    (`{"names": [], "after_seconds": 0}`, "names"),
    (`{"names": ["a", ""], "after_seconds": 0}`, "names"),
    (`{"names": "a", "after_seconds": 0}`, "names"),
    (`{"names": ["a"]}`, "after_seconds"),
    (`{"names": ["a"], "after_seconds": -1}`, "after_seconds"),
    (`{"names": ["a"], "after_seconds": 0.5}`, "after_seconds"),
    (`{"names": ["a"], "after_seconds": "1"}`, "after_seconds"),
    (`{"names": ["a"], "after_seconds": 1000000001}`, "after_seconds"),
    (`{"names": ["a"], "after_seconds": 0, "dry_run": true}`, "dry_run"),
  )
  reason = refusal(with_acme_rule(rule))
  expect reason.contains("tenants.acme.remove_shipped") and reason.contains(field)
}

type Symbol = Int where 0 <= it <= 7

fn spelled(symbols: [Symbol]) -> Text {
  symbols.map(symbol => ["*", "a", "A", "?", `\`, "[", "]", "é"][symbol]).join("")
}

fn matches_slowly(pattern: [u8], name: [u8]) -> Bool {
  first = pattern.first() else return name.is_empty()
  if first != '*' {
    return name.first() == first and matches_slowly(pattern[1..], name[1..])
  }

  matches_slowly(pattern[1..], name) or (not name.is_empty() and matches_slowly(pattern, name[1..]))
}

test "a star stands for any run of characters, and every other character for itself" (
  symbols: [Symbol; 4],
  run: [Symbol; 2],
) {
  pattern = spelled(symbols)
  name = pattern.replace("*", spelled(run[..each(0..=2)]))
  expect matches(pattern, name)
  for other in ["{name}a", "a{name}", name.upper_ascii(), name.replace(each("?", `\`), "a")] {
    expect matches(pattern, other) == matches_slowly(pattern, other)
  }
}

test "a rule covers a file that matches any of its patterns, and is at least that old" {
  rule = RemovalRule { names: ["*.log.*", "job"], after_seconds: 60 }
  now = Moment.from_seconds(1000)
  expect rule.covers(each("a.log.1", ".log.", "job"), FileTime.from_seconds(940), now)
  expect not rule.covers(each("a.log", "A.LOG.1", "jobs"), FileTime.from_seconds(940), now)
  expect not rule.covers("job", FileTime.from_seconds(940, 1), now)
  expect not rule.covers("job", FileTime.from_seconds(each(1001, Int.max_value())), now)
  expect rule.covers("job", FileTime.from_seconds(Int.min_value()), now)
}

fn with_acme_skipping(patterns: Str) -> Text {
  example.replace(`"burst": 10`, `"burst": 10, "skip_names": ` + patterns)
}

test "a tenant skips the whole names that match any of its own patterns" {
  [acme, bolt] = parse(with_acme_skipping(`["*.gz", "a?"]`)).tenant_list() else panic("two tenants")
  name = each("log.1.gz", "a?")
  expect acme.matches_skip_names(name) and not bolt.matches_skip_names(name)
  expect not acme.matches_skip_names(each("OLD.GZ", "x.gz.log", "gz", "ab"))
}

test "any other skip_names is refused, and the field is named" {
  patterns = each(`null`, `[]`, `["*.gz", ""]`, `"*.gz"`, `[1]`, `[null]`, `{"names": ["*.gz"]}`)
  expect refusal(with_acme_skipping(patterns)).contains("tenants.acme.skip_names")
}
