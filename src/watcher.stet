// Wakes a tenant's task when its spool folder changes. One watch covers every tenant, since a
// system only allows each user a small number of them.
import file_watch
import system
import tasks

const changed = tasks.Notify.new()

// After a change, a folder is left this long, so that a trickle of lines goes in fewer batches.
const settle_time = 200ms

// A folder is looked at this often even if no change is reported, as none is on a network disk.
const recheck_time = 10s

// Calls `ship` now and after each change to the tenant's folder, until the task is canceled.
pub fn on_each_change(tenant: Str, ship: fn()) {
  while not tasks.is_canceled() {
    changed.derive_from_text(tenant).watch(changes => {
      ship()
      _ = changes.wait(recheck_time)
    })

    _ = tasks.sleep(settle_time)
  }
}

// Watches until the task is canceled. If the watch fails, the rechecks find new lines meanwhile.
pub fn watch_spool(spool: Path, tenants: Set<Text>) {
  var last_failure = ""
  loop {
    follow_changes(spool, tenants) catch e {
      if "{e}" != last_failure and not tasks.is_canceled() {
        Log.line("can't watch the spool, so looking at it every {recheck_time}: {e}")
      }

      last_failure = "{e}"
    }

    if tasks.sleep(recheck_time) is not :woke { return }
  }
}

fn follow_changes(spool: Path, tenants: Set<Text>) {
  var watch = file_watch.watch_tree_filtered(
    spool,
    [],
    (path, is_folder) => is_ignored(path, is_folder, tenants),
  )

  // Lines may have come between a tenant's last look and the start of the watch.
  for tenant in tenants { wake(tenant) }

  while watch.next_skipping((path, is_folder) => is_ignored(path, is_folder, tenants))
      is some(changes) {
    for change in changes {
      if change.kind is :events_lost {
        for tenant in tenants { wake(tenant) }
      } else {
        wake(system.decode_file_name(change.name.cut('/').0))
      }
    }
  }
}

// Only the tenants' own folders are watched, so that nobody can use up the system's watches by
// making subfolders.
fn is_ignored(path: [u8], is_folder: Bool, tenants: Set<Text>) -> Bool {
  is_folder and not tenants.has(system.decode_file_name(path))
}

fn wake(tenant: Str) { changed.derive_from_text(tenant).wake_all() }
