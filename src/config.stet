// The operator's file of allowances and limits.
import glob
import json { Json }
import system { FileTime }
import ./batches { ByteLimit }
import ./buckets { Allowance, Lines }

// A name is also a folder's name and an HTTP header's value.
pub type TenantName = Text
  where is_tenant_name(it),
    "a tenant's name has only letters, digits, dots, - and _, and doesn't begin with a dot"

const name_characters =
  ascii_set_where(c => c is 'a'..='z' | 'A'..='Z' | '0'..='9' | '.' | '-' | '_')

fn is_tenant_name(name: Str) -> Bool {
  name.size > 0 and not name.starts_with(".") and name.bytes.all(c => name_characters.has(c))
}

pub type SetAsideLimit = Int where 4096 <= it <= 1_000_000_000_000
pub type FileLimit = Int where 1 <= it <= 1_000_000_000

pub type Pattern = Text where not it.is_empty(), "can't be empty"
pub type Patterns = List<Pattern> where not it.is_empty(), "has to have a pattern"
pub type Age = Int where 0 <= it <= 1_000_000_000

// Which of a tenant's files are removed once they're shipped.
pub data RemovalRule is Json { names: Patterns, after_seconds: Age }

// Whether a file with this name and time is to be removed, if it's shipped.
pub fn RemovalRule.covers(self, name: Str, modified: FileTime, now: Moment) -> Bool {
  modified <= FileTime.of(now - 1s * @after_seconds)
    and @names.any(pattern => matches(pattern, name))
}

// Only a star is special, so the library's other two special characters are escaped.
fn matches(pattern: Str, name: Str) -> Bool {
  glob.matches_wildcard(pattern.replace(`\`, `\\`).replace("?", `\?`), name)
}

pub data TenantEntry {
  lines_per_second: Lines,
  burst: Lines,
  max_set_aside_bytes: SetAsideLimit = 1 << 30,
  max_files: FileLimit = 100_000,
  remove_shipped: RemovalRule? = none,
  skip_names: Patterns? = none,
}

pub TenantEntry is Json { null_is_none = false }

pub data Config is Json {
  max_batch_bytes: ByteLimit,
  fleet: Allowance,
  tenants: Map<TenantName, TenantEntry>,
} where not tenants.is_empty(), "there has to be a tenant"

pub data Invalid { reason: Text }

// An unknown field is refused, since it's probably a misspelled limit.
pub fn parse(contents: [u8]) -> Config {
  // The error's usual text would hide the tenant's name.
  json.decode_strict<Config>(contents) catch e { fail Invalid { reason: e.public_message() } }
}

pub data Tenant {
  id: Size,  // its position in the config
  name: Text,
  allowance: Allowance,
  limits: batches.Limits,
  quota: Quota,
  remove_shipped: RemovalRule? = none,
  skip_names: Patterns? = none,
}

pub fn Tenant.matches_skip_names(self, name: Str) -> Bool {
  @skip_names is some(patterns) and patterns.any(pattern => matches(pattern, name))
}

// How much may be kept for one tenant in the state folder.
pub data Quota { max_set_aside_bytes: SetAsideLimit, max_files: FileLimit }

pub fn Config.tenant_list(self) -> List<Tenant> {
  // Every tenant is listed once, at the position that's its id, and has its own allowance, quota,
  // rule for removal and names to skip.
  claim result.map(tenant => tenant.name) == @tenants.keys()
  claim every at, tenant in result {
    tenant.id == at
      and @tenants.get(tenant.name) is some(entry)
      and tenant.allowance.lines_per_second == entry.lines_per_second
      and tenant.allowance.burst == entry.burst
      and tenant.quota.max_set_aside_bytes == entry.max_set_aside_bytes
      and tenant.quota.max_files == entry.max_files
      and tenant.remove_shipped == entry.remove_shipped
      and tenant.skip_names == entry.skip_names
  }

  // A batch is never too large for the collector, or for either bucket ever to pay for.
  claim every tenant in result {
    tenant.limits.max_bytes == @max_batch_bytes
      and tenant.limits.max_lines <= tenant.allowance.burst
      and tenant.limits.max_lines <= @fleet.burst
  }

  var tenants = List<Tenant>()
  for name, entry in @tenants {
    allowance = Allowance { lines_per_second: entry.lines_per_second, burst: entry.burst }
    quota = Quota { max_set_aside_bytes: entry.max_set_aside_bytes, max_files: entry.max_files }
    max_lines = min(allowance.burst, @fleet.burst)
    limits = batches.Limits { max_bytes: @max_batch_bytes, max_lines }
    tenants.push(Tenant {
      id: tenants.size,
      name,
      allowance,
      limits,
      quota,
      remove_shipped: entry.remove_shipped,
      skip_names: entry.skip_names,
    })
  }

  tenants
}
