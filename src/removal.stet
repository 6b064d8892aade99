// Removes the spool files that have been shipped, if their tenant's rule says to.
import io
import ./config { RemovalRule }
import ./cursor { Progress }

// Whether the file that has this name and progress may be removed now.
pub fn is_removable(folder: io.Folder, name: Str, progress: Progress, rule: RemovalRule) -> Bool {
  progress.is_shipped()
    and rule.covers(name, progress.stat.modified, Clock.now())
    and folder.is_open_for_writing(name) != true
    // This comes last, since a writer may have added a line and closed the file meanwhile.
    and folder.stat(name) == progress.stat
}
