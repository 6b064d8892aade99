// Ships tenants' logs to one collector, within each tenant's allowance and the whole fleet's.
import cli
import io
import settings
import sockets
import system
import tasks
import web
import ./config { Config, Tenant }
import ./cursor
import ./delivery { Collector }
import ./limiter { Buckets, FleetQueue }
import ./removal
import ./report { Tallies, Tally }
import ./sending { Sender }
import ./shipment { Folders, Shipment }
import ./status { StatusReader }
import ./watcher

// Nothing reaches the collector by any other way than the one that pays first.
claim never uses network except [Collector.attempt]

// Lines are only sent, set aside and moved past where that's proved to go together.
claim never uses Collector.attempt except [Collector.deliver]
claim never uses Collector.deliver except [Sender.ship_piece]
claim never uses cursor.Cursor.advance except [Sender.ship_piece]
claim never uses cursor.Cursor.set_aside except [Sender.ship_piece]
claim never uses cursor.Cursor.note_refusal except [Sender.ship_piece]

// A spool file is only removed where it's proved to have been checked.
claim never uses io.Folder.remove except [removal.finish]
claim never uses removal.finish except [removal.finish_and_release]

// A bucket only changes in a charge of both.
claim never uses Buckets.set except [limiter.try_charge]

// Ships the new lines in each tenant's spool folder to a collector.
data Options {
  config: cli.File,             // a JSON file of the allowances and the byte limit
  spool: cli.File,              // has a folder of logs for each tenant
  state: cli.File,              // where to keep progress, and lines that can't be sent
  collector: cli.Setting?,      // where to post the batches, which is needed except with --status
  once: Bool,                   // ship what's there and exit, instead of watching
  report_every: Interval = 1m,  // how often to print the totals so far
  status: Bool,                 // show each tenant's backlog, and ship nothing
  files: Bool,                  // with --status, show each spool file instead
}
  where not (status and once), "--status can't be used with --once",
    status or not files, "--files needs --status",
    status or collector is not none, "--collector is needed"

type Interval = Duration where it >= 1s, "has to be at least 1s"

Options is cli.Cli {
  config as "--config FILE"
  spool as "--spool FOLDER"
  state as "--state FOLDER"
  collector as "--collector URL"
  report_every as "--report-every DURATION"
}

// With --once, a tenant's work ends if a batch fails this many times. Otherwise there's no limit.
const attempts_if_once = 5

// After a signal, this leaves time to hear back about the batches that are on their way, and then
// to save the positions and print the report. It's the only limit on those last steps, since the 5
// s that `as_cleanup` gives may be over before they begin.
const grace = delivery.send_timeout + 5s

data CannotStart { reason: Text }

fn cannot_start(reason: Str) -> never { fail CannotStart { reason } }

fn read_config(file: cli.File) -> Config {
  config.parse(io.read(file.path())) catch config.Invalid(e) { cannot_start("{file}: {e.reason}") }
}

fn new_collector(options: Options) -> Collector {
  not_a_url = "--collector has to be an http or https URL"
  address = options.collector else panic("only --status has no collector")
  url = settings.parse_url(address.setting()) else cannot_start(not_a_url)
  site = web.site(url) catch _ { cannot_start(not_a_url) }
  max_attempts = if options.once { attempts_if_once } else { Int.max_value() }
  Collector { client: web.Client { site }, max_attempts }
}

// Two shippers would each send every line, and each spend the whole allowance.
fn lock_state(folders: Folders) -> io.Lock {
  io.make_folders(folders.state)
  if io.is_within(folders.state, folders.spool) or io.is_within(folders.spool, folders.state) {
    cannot_start("neither --state nor --spool may be inside the other")
  }

  io.lock("{folders.state}/", 0s) catch io.Error { reason: :busy, .. } {
    cannot_start("another shipper is using {folders.state.display()}")
  }
}

// Returns true if everything was shipped or set aside.
fn ship_once(tenants: [Tenant], collector: Collector, folders: Folders) -> Bool {
  outcomes = tasks.map(tenants, tenant => {
    var work = Shipment.new(tenant, collector, folders)
    work.ship_new_lines()
  })

  not outcomes.has(false)
}

fn ship_until_stopped(tenants: [Tenant], collector: Collector, folders: Folders) {
  _ = tasks.all(
    () => watcher.watch_spool(folders.spool, Set.of(tenants.map(tenant => tenant.name))),
    () => tasks.map(tenants, tenant => {
      var work = Shipment.new(tenant, collector, folders)
      watcher.on_each_change(tenant.name, () => { _ = work.ship_new_lines() })
    }),
  )
}

fn ship_all(tenants: [Tenant], collector: Collector, folders: Folders, once: Bool) -> u8 {
  if once {
    return if ship_once(tenants, collector, folders) { 0 } else { 1 }
  }

  ship_until_stopped(tenants, collector, folders)
  0
}

// Shipping goes on even if nobody is reading the reports.
fn print_report(tenant_count: Size) {
  io.write_stdout("{report.format(tenant_count)}\n") catch e {
    if not tasks.is_canceled() { Log.line("can't print the report: {e}") }
  }
}

fn run(options: Options) -> u8 {
  // The buckets are made once, with the config's allowances, and each tenant's id leads to its own.
  claim limiter.new_buckets.calls.size <= 1
  claim before ship_all(tenants, _, _, _) {
    any read_config(_) returned read {
      tenants == read.tenant_list()
        and limiter.new_buckets(read.fleet, tenants.map(tenant => tenant.allowance)) returned _
    }
  }

  limits = read_config(options.config)
  collector = new_collector(options)
  folders = Folders { spool: options.spool.path(), state: options.state.path() }
  _lock = lock_state(folders)

  tenants = limits.tenant_list()
  with Buckets = limiter.new_buckets(limits.fleet, tenants.map(tenant => tenant.allowance)),
      FleetQueue = limiter.new_fleet_queue(),
      Tallies = tenants.map(tenant => Tally.new(tenant.name)) {
    (exit_code, received) = sockets.until_signal([:int, :term, :hup], grace, () => {
      code = tasks.cancel_when(
        () => ship_all(tenants, collector, folders, options.once),
        () => while tasks.sleep(options.report_every) is :woke { print_report(tenants.size) },
      )

      tasks.uncanceled(forever, () => print_report(tenants.size))
      code
    })

    if received is some(signal) { Signals.exit_with_signal(signal) }
    exit_code
  }
}

fn show_status(options: Options) -> u8 {
  claim never uses files except [files.read]
  claim never uses network

  limits = read_config(options.config)
  var reader =
    StatusReader.new(Folders { spool: options.spool.path(), state: options.state.path() })
  Console.print(if options.files { reader.file_table(limits) } else { reader.tenant_table(limits) })
  if reader.has_problems { 1 } else { 0 }
}

fn main() -> u8 {
  options = cli.read<Options>("shipper") catch e { return cli.report(e) }
  (if options.status { show_status(options) } else { run(options) }) catch e {
    match e {
      CannotStart(refusal) => io.report(2, "shipper: {system.unquoted_line(refusal.reason)}")
      io.Error(error) => io.report(2, "shipper: {error}")
    }
  }
}
