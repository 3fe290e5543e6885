// Reads the archive's tables that are on disk, which can fail where the others can't.
import server/listener
import server/store
import ./archive { Archive }

// The rows are damaged, or the disk gave an error.
pub data Unreadable {}

// If the read fails in any way but `Unreadable`, the connection ends.
pub fn read<T: Copy + Owned>(saved: Frozen<Archive>, look: fn(Archive) -> T) -> T {
  store.read_state(saved, look) catch e {
    if e.cause is :damaged { fail Unreadable {} }
    Log.line("the archive couldn't be read: {e}")
    fail listener.EndReason.aborted
  }
}
