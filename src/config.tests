const example = `{"max_batch_bytes": 100, "fleet": {"lines_per_second": 50, "burst": 20}, `
  + `"tenants": {"acme": {"lines_per_second": 5, "burst": 10}, `
  + `"bolt": {"lines_per_second": 7, "burst": 30}}}`

fn refusal(text: Str) -> Text {
  _ = parse(text.bytes) catch e { return e.reason }
  "accepted"
}

test "a tenant's batches have no more lines than the smaller bucket holds" {
  tenants = parse(example.bytes).tenant_list()
  expect tenants.map(tenant => "{tenant.id} {tenant.name} {tenant.limits.max_lines}")
    == ["0 acme 10", "1 bolt 20"]
}

test "a batch may have as many lines as the largest buckets hold" {
  text = example.replace(`: 20`, `: 1000000000`).replace(`: 30`, `: 1000000000`)
  expect parse(text.bytes).tenant_list()[1].limits.max_lines == 1_000_000_000
}

test "a number out of range is refused" {
  expect refusal(example.replace("100", "0")).contains("max_batch_bytes")
  expect refusal(example.replace("7", each("0", "-7", "0.5", "1000000001")))
    .contains("lines_per_second")
}

fn with_acme_field(field: Str, value: Int) -> Text {
  example.replace(`"burst": 10`, `"burst": 10, ` + "\"{field}\": {value}")
}

test "a tenant may keep 1 GiB of lines and 100,000 positions, unless its entry says otherwise" {
  bytes = each(4096, 1_000_000_000_000)
  expect parse(with_acme_field("max_set_aside_bytes", bytes))
      .tenant_list()
      .map(tenant => tenant.quota)
    == [
      Quota { max_set_aside_bytes: bytes, max_files: 100_000 },
      Quota { max_set_aside_bytes: 1_073_741_824, max_files: 100_000 },
    ]

  files = each(1, 1_000_000_000)
  expect parse(with_acme_field("max_files", files)).tenant_list()[0].quota.max_files == files
}

test "a quota that's out of range is refused, and the fleet has none" {
  expect refusal(with_acme_field("max_set_aside_bytes", each(4095, 1_000_000_000_001)))
    .contains("tenants.acme.max_set_aside_bytes")
  expect refusal(with_acme_field("max_files", each(0, 1_000_000_001)))
    .contains("tenants.acme.max_files")
  expect refusal(example.replace(`"burst": 20`, `"burst": 20, "max_files": 1`))
    .contains("max_files")
}

test "a misspelled field is refused" {
  expect refusal(example.replace("burst", "brust")).contains("brust")
}

test "a name that isn't safe as a folder or a header is refused" {
  expect refusal(example.replace("acme", each("", "..", ".a", "a/b", "a b", `a\nb`, "é")))
    .contains("a tenant's name")
}

test "a tenant can't be listed twice, and there has to be one" {
  expect refusal(example.replace("acme", "bolt")).contains("bolt")
  expect refusal(`{"max_batch_bytes":1,"fleet":{"lines_per_second":1,"burst":1},"tenants":{}}`)
    .contains("there has to be a tenant")
}
