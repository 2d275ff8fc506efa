// The lock on a data folder. It's shared for a look, as the application's is, and exclusive for a
// change.
import io
import ./leftovers
import ./marker
import ./refusals { Refusal }
import ./steps { Version }

// To `reach` a version is to change the folder, unless there turns out to be nothing to do.
pub type Access = look | change | reach(Version)

// The kernel releases the lock however the program ends, so it's never left stale.
pub fn lock(top: io.Folder, access: Access, wait: Duration) -> io.Lock {
  top.lock(wait, shared: access == :look) catch io.Error { reason: :busy, .. } { fail locked(top) }
}

fn locked(top: io.Folder) -> Refusal { Refusal(:busy, "another program has locked {top.name}") }

const recheck_interval = 100ms

// Waits for the exclusive lock, or takes a shared one as soon as there's nothing to do, since
// another run may do the work meanwhile. Also returns whether the lock is exclusive.
pub fn lock_to_reach(top: io.Folder, target: Version, wait: Duration) -> (io.Lock, Bool) {
  deadline = Clock.monotonic() + wait
  var is_late = false
  loop {
    left = max(deadline - Clock.monotonic(), 0s)

    // The first look takes no lock, which could get in the way of a run that has work to do.
    if is_settled(top, target) {
      shared = lock(top, :look, left)
      if is_settled(top, target) { return (shared, false) }
    }

    if is_late { fail locked(top) }
    is_late = left <= recheck_interval
    held = top.lock(min(left, recheck_interval)) catch io.Error { reason: :busy, .. } { continue }
    return (held, true)
  }
}

// Returns whether an upgrade is known to have no step to apply, and nothing to sweep. If the folder
// can't be read, it may be being changed, so that's only reported under the exclusive lock.
fn is_settled(top: io.Folder, target: Version) -> Bool {
  {
    version = marker.read(top, marker.current) else return false
    version >= target
      and marker.numbered(marker.names_in_versions(top)).has(version)
      and leftovers.is_clear(top, version)
  } catch _ {
    false
  }
}
