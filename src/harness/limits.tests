// Writes the shipper's config. These types stand apart from config.stet's, so that they can hold
// what it refuses, and so that a field that's renamed there fails the tests.
import json { Json }
import server/scenarios { write_file }

pub data Limits is Json { max_batch_bytes: Int, fleet: Fleet, tenants: Map<Text, TenantLimits> }
pub data Fleet { lines_per_second: Int, burst: Int }
pub data Removal { names: List<Text>, after_seconds: Int = 0 }

pub data TenantLimits {
  lines_per_second: Int,
  burst: Int,
  max_set_aside_bytes: Int? = none,
  max_files: Int? = none,
  remove_shipped: Removal? = none,
  skip_names: List<Text>? = none,
}

// The fleet's allowance is less than the tenants' together.
pub const usual = Limits {
  max_batch_bytes: 20,
  fleet: Fleet { lines_per_second: 6, burst: 4 },
  tenants: Map.of_pairs([
    ("acme", TenantLimits { lines_per_second: 2, burst: 3 }),
    ("bolt", TenantLimits { lines_per_second: 5, burst: 10 }),
  ]),
}

// Every line of over four bytes is set aside.
pub const tiny = Limits {
  max_batch_bytes: 4,
  fleet: Fleet { lines_per_second: 100, burst: 100 },
  tenants: Map.of_pairs([
    ("acme", TenantLimits { lines_per_second: 2, burst: 100 }),
    ("bolt", TenantLimits { lines_per_second: 2, burst: 100 }),
  ]),
}

pub const remove_all = Removal { names: ["*"] }

pub fn write_limits(limits: Limits) { write_file("limits", json.encode(limits)) }

// Writes `base`, with these fields in acme's entry.
pub fn configure_acme(
  base: Limits = usual,
  burst: Int? = none,
  max_set_aside_bytes: Int? = none,
  max_files: Int? = none,
  take remove_shipped: Removal? = none,
  take skip_names: List<Text>? = none,
) {
  acme = base.tenants["acme"]
  var limits = copy base
  limits.tenants["acme"] = TenantLimits {
    lines_per_second: acme.lines_per_second,
    burst: burst else acme.burst,
    max_set_aside_bytes,
    max_files,
    remove_shipped,
    skip_names,
  }

  write_limits(limits)
}
