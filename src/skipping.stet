// Decides which files in a tenant's folder are left alone, for shipping and `--status` alike.
import ./config { Tenant }
import ./positions

// What a name says about its file, before anything is read.
pub type NameKind =
  | ordinary  // It's shipped, and may be removed.
  | hidden    // It's left alone.
  // It's never removed, and is left alone unless it was begun under a name that doesn't match.
  | in_skip_names

pub fn is_hidden(name: Str) -> Bool { name.starts_with(".") }

pub fn kind_of(name: Str, tenant: Tenant) -> NameKind {
  if is_hidden(name) { return :hidden }
  if tenant.matches_skip_names(name) { :in_skip_names } else { :ordinary }
}

// `begun_as` is none unless the file is to carry on from where it had got to. Going by that name
// too keeps rotation from stranding a log.
pub fn is_left_alone(name: Str, begun_as: Str?, tenant: Tenant) -> Bool {
  match kind_of(name, tenant) {
    :ordinary => false
    :hidden => true
    :in_skip_names => tenant.matches_skip_names(begun_as else name)
  }
}

// Asks that without opening the file, from the position with its inode. If the answer is no, ask
// again once the file has been read, since it may turn out to begin again.
pub fn is_left_alone_unopened(name: Str, saved_at: Path, tenant: Tenant) -> Bool {
  begun_as = if kind_of(name, tenant) is :in_skip_names {
    positions.saved_name(saved_at)
  } else {
    none
  }

  is_left_alone(name, begun_as, tenant)
}
