// Runs the real main on a simulated machine, against a fake collector. The tests here are of its
// command line. The rest are in scenes/, by subject, and what they share is in harness/.
import json
import server/scenarios {
  Peers, peer_address, read_file, run_command, start_command, wait, write_file,
}
import ./harness/collector { FakeCollector }
import ./harness/commands { arguments, refusal, status_arguments }
import ./harness/files { append, numbered }
import ./harness/limits { configure_acme, tiny, usual, write_limits }

with scenarios, Peers = FakeCollector {}

// Runs a scene on a machine that has the usual config, and an empty folder for each tenant.
pub fn with_shipper(scene: fn()) {
  config = json.encode(usual)
  files: [(Str, [u8])] = [("limits", config), ("spool/acme/.keep", ""), ("spool/bolt/.keep", "")]
  _ = peer_address("collector")
  scenarios.run(main, autostart: false, files: files, scene)
}

test "it refuses to start with a bad setting, or beside another shipper" {
  with_shipper(() => {
    expect refusal(arguments().replace("limits", "absent")).contains("no such file")
    expect refusal(arguments().replace("http", "ftp")).contains("an http or https URL")
    expect refusal(arguments().replace("--state state", "--state spool/acme")).contains("inside")
    expect refusal(arguments().replace("--state state", "--state .")).contains("inside")

    append("acme", "log", numbered("a", 10))
    first = start_command("{arguments()} --once")
    wait(1s)
    expect refusal(arguments()) == "shipper: another shipper is using state\n"
    expect first.wait_for_exit(1m) == 0

    configure_acme(burst: 0)
    expect refusal(arguments()).contains("tenants.acme.burst")
  })
}

test "--status doesn't go with --once, --files needs it, and only it needs no collector" {
  with_shipper(() => {
    expect refusal("{arguments()} --files").contains("--files needs --status")
    expect refusal("{status_arguments} --once").contains("--once")
    expect refusal(status_arguments.replace("--status", "--once")).contains("--collector is needed")
    expect run_command("{arguments()} --status").exit_code == 0
  })
}

test "a run is refused if its state is in the spool, a field is misspelled, or it has --files" {
  with_shipper(() => {
    write_limits(tiny)
    append("acme", "app.log", "first\n")
    in_spool = arguments().replace("--state state", "--state spool/state")
    expect refusal("{in_spool} --once").contains("inside")
    expect refusal("{arguments()} --files").contains("--status")

    configure_acme(tiny, max_files: 5)
    config = read_file("limits") else panic("it was written")
    write_file("limits", config.replace("max_files", "max_file"))
    expect refusal("{arguments()} --once").contains("max_file")
  })
}
