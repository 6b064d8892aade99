// Ends a tenant's work when its task is canceled, as it is by a signal.
import cores
import io

pub data Canceled {}

// Makes file calls so that a cancel can end them, and so that other tenants carry on while one
// waits, as an open does if the file's owner has a lease.
pub fn without_blocking<T: Owned>(call: concurrent fn() -> T fails io.Error) -> T {
  cores.without_blocking(call) catch cores.Interrupted(_) { fail Canceled {} }
}
