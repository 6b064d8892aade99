// Shows how far behind each tenant is. It only reads, and takes no lock, so it works beside a
// running shipper.
import file_trees
import io
import system
import ./buckets { Lines }
import ./config { Config, Tenant }
import ./listing { Entry }
import ./positions { Progress, SavedPositions, position_name, saved_progress }
import ./removal { own_name }
import ./report
import ./shipment { Folders }
import ./skipping

// A folder is listed again if its names change while it's being read. A tenant can keep that up
// forever, so a file that's still moving after this many listings is left out.
const max_listings = 3

type State = removable | shipped | unfinished | waiting
data Backlog { progress: Progress, lines: Int }
data Measured { entry: Entry, backlog: Backlog? }  // A skipped file has no backlog.
type Finding = skipped | counted(Backlog, State)
data SpoolFile { name: Text, finding: Finding }

fn Backlog.bytes(self) -> Int { @progress.stat.size - @progress.offset }

pub type StatusReader { folders: Folders, pub readonly has_problems: Bool = false }

pub fn StatusReader.new(folders: Folders) -> StatusReader { StatusReader { folders } }

const tenant_headings: List<Text> = [
  "tenant", "files", "shipped", "lines waiting", "bytes waiting", "catch-up", "set aside",
]

pub fn StatusReader.tenant_table(edit self, limits: Config) -> Text {
  var rows: List<List<Text>> = [tenant_headings]
  for tenant in limits.tenant_list() {
    files = @spool_files(tenant)
      .filter_map(file => if file.finding is :counted(backlog, _) { backlog } else { none })

    // A file with two names is only shipped once.
    backlogs = Map.of(files, file => (file.progress.stat.inode, file)).values()
    lines = backlogs.sum(backlog => backlog.lines)
    seconds =
      catch_up_seconds(lines, tenant.allowance.lines_per_second, limits.fleet.lines_per_second)
    rows.push([
      tenant.name,
      "{files.size}",
      "{files.count(file => file.progress.is_shipped())}",
      "{lines}",
      "{backlogs.sum(backlog => backlog.bytes())}",
      "{seconds}s",
      "{@count_set_aside(tenant)}",
    ])
  }

  report.lay_out(rows)
}

fn catch_up_seconds(lines: Size, tenant_rate: Lines, fleet_rate: Lines) -> Int {
  // It's the first whole second by which both buckets have earned that many.
  claim result * tenant_rate >= lines and result * fleet_rate >= lines
  claim (result - 1) * tenant_rate < lines or (result - 1) * fleet_rate < lines

  lines.ceil_div(min(tenant_rate, fleet_rate))
}

const file_headings: List<Text> = ["file", "lines waiting", "bytes waiting", "state"]

pub fn StatusReader.file_table(edit self, limits: Config) -> Text {
  var rows: List<List<Text>> = [file_headings]
  for tenant in limits.tenant_list() {
    for file in @spool_files(tenant).sorted_by(file => system.raw_name_bytes(file.name)) {
      name = "{tenant.name}/{file.name}"
      rows.push(match file.finding {
        :skipped => [name, "0", "0", "skipped"]
        :counted(backlog, state) => [name, "{backlog.lines}", "{backlog.bytes()}", state.name]
      })
    }
  }

  report.lay_out(rows)
}

fn StatusReader.note_problem(edit self, tenant: Tenant, error: io.Error) {
  Log.line("{tenant.name}: {error}")
  @has_problems = true
}

fn StatusReader.count_set_aside(edit self, tenant: Tenant) -> Int {
  entries = io.list(@folders.set_aside_of(tenant)) catch e {
    if e.reason is not :missing { @note_problem(tenant, e) }
    return 0
  }

  entries.count(entry => entry.stat.kind is :file and not file_trees.is_unfinished(entry.name))
}

// Returns those of the tenant's files that are skipped or can be read.
fn StatusReader.spool_files(edit self, tenant: Tenant) -> List<SpoolFile> {
  @measure_folder(tenant) catch e {
    @note_problem(tenant, e)
    []
  }
}

spec fn skips_only_matches(measured: Map<Text, Measured>, tenant: Tenant) -> Bool {
  every name, file in measured {
    if file.backlog is none {
      tenant.matches_skip_names(removal.name_before_hiding(name) else name)
    }
  }
}

fn StatusReader.measure_folder(edit self, tenant: Tenant) -> List<SpoolFile> {
  // Only names that this tenant skips are shown as skipped, with nothing counted.
  claim if succeeds {
    every file in result {
      if file.finding is :skipped { tenant.matches_skip_names(file.name) }
    }
  }

  folder = io.Folder.open_to_read(@folders.spool).subfolder(tenant.name)
  saved = SavedPositions.find(@folders.positions_of(tenant))
  var entries = List<Entry>(), measured = Map<Text, Measured>(), unreadable = Set<Text>()
  for _ in 0..max_listings {
    invariant skips_only_matches(measured, tenant)

    listed = listing.list(folder)
    entries = listed.filter(entry => entry.is_file() and not skipping.is_hidden(own_name(entry)))
    var has_moved = false
    for entry in entries {
      if measured.get(entry.name) is some(earlier) and entry.is_unchanged_since(earlier.entry) {
        continue
      }

      _ = measured.swap_remove(entry.name)
      if unreadable.has(entry.name) { continue }
      found = measure(folder, entry, saved, tenant) catch e {
        @note_problem(tenant, e)
        _ = unreadable.add(entry.name)
        continue
      }

      if found is some(file) { measured[entry.name] = file } else { has_moved = true }
    }

    // A listing can also miss a file that's being renamed.
    if not has_moved and folder.list_names() == listed.map(entry => entry.name) { break }
  }

  entries.filter_map(entry => {
    name = own_name(entry)
    file = try measured.get(entry.name)
    backlog = file.backlog else return SpoolFile { name, finding: :skipped }
    state = state_of(folder, entry, backlog, tenant) catch e {
      @note_problem(tenant, e)
      return none
    }

    SpoolFile { name, finding: :counted(backlog, state) }
  })
}

fn state_of(folder: io.Folder, entry: Entry, backlog: Backlog, tenant: Tenant) -> State {
  claim if succeeds {
    (result is :removable | :shipped)
      == (backlog.progress.offset == backlog.progress.stat.size
        and not backlog.progress.is_inside_line)
  }

  claim if succeeds and result is :removable { not tenant.matches_skip_names(own_name(entry)) }

  if tenant.remove_shipped is some(rule)
      and skipping.kind_of(own_name(entry), tenant) is :ordinary
      and removal.is_removable(folder, entry.name, own_name(entry), backlog.progress, rule) {
    return :removable
  }

  if backlog.progress.is_shipped() { return :shipped }
  if backlog.lines == 0 { :unfinished } else { :waiting }
}

// Returns none if the name no longer leads to the file that was listed.
fn measure(folder: io.Folder, entry: Entry, saved: SavedPositions, tenant: Tenant) -> Measured? {
  proved require not skipping.is_hidden(own_name(entry))

  // A file is only skipped if its name matches, and one that matches is only counted if its saved
  // progress was begun under a name that doesn't.
  claim if succeeds and result is some(file) {
    if file.backlog is some(backlog) {
      if tenant.matches_skip_names(own_name(entry)) {
        backlog.progress.begun_as is some(name) and not tenant.matches_skip_names(name)
      }
    } else {
      tenant.matches_skip_names(own_name(entry))
    }
  }

  name = own_name(entry)
  saved_at = saved.path_of(position_name(entry.stat))
  skipped = Measured { entry, backlog: none }
  if skipping.is_left_alone_unopened(name, saved_at, tenant) { return skipped }

  file = folder.open(entry.name) catch io.Error { reason: :missing, .. } { return none }
  progress = saved_progress(file, saved_at)
  if not progress.stat.is_same_file(entry.stat) { return none }
  if skipping.is_left_alone(name, progress.begun_as, tenant) { return skipped }

  var lines = 0
  if progress.offset < progress.stat.size {
    file.read_with(progress.offset, progress.stat.size - progress.offset, chunk => {
      lines += chunk.count(byte => byte == '\n')
    })
  }

  Measured { entry, backlog: Backlog { progress, lines } }
}
