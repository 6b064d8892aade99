// Writes logs on the simulated machine, and looks at what the shipper has left there.
import io
import server/scenarios { main_host }

// Runs file calls as another program on the machine would.
pub fn on_machine<R>(calls: fn() -> R fails io.Error) -> R {
  main_host().run_function(() => calls() catch e { panic("{e}") })
}

pub fn append(tenant: Str, name: Str, text: Str) {
  on_machine(() => io.open_to_write("spool/{tenant}/{name}").add(text))
}

pub fn numbered(prefix: Str, count: Int) -> Text {
  List.filled_by(count, n => "{prefix}{n}\n").join("")
}

pub fn too_large(letter: Str, size: Int = 21) -> Text { letter.repeat(size - 1) + "\n" }

pub fn spool_names(tenant: Str = "acme") -> List<Text> {
  on_machine(() => io.list_names("spool/{tenant}")).filter(name => name != ".keep")
}

pub fn spool_entries() -> List<io.Entry> { on_machine(() => io.list("spool/acme")) }

pub fn all_files() -> List<(Text, io.Stat)> {
  on_machine(() => io.walk(".", _ => true).map(entry => (entry.name, entry.stat)))
}

pub fn files_kept(folder: Str) -> List<io.Entry> {
  on_machine(() => io.list("state/acme/{folder}") catch io.Error { reason: :missing, .. } { [] })
}

pub fn lines_set_aside(tenant: Str) -> List<Text> {
  on_machine(() => {
    folder: Path = "state/{tenant}/set-aside"
    if io.exists(folder) {
      io.list_names(folder).map(name => io.read_text("{folder}/{name}"))
    } else {
      []
    }
  })
}
