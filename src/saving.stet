// Saves a connection's change in the archive, or says why it couldn't.
import server/listener
import server/rules
import ./archive { Archive, database }
import ./feed
import ./protocol
import ./room

// Returns once the change is on disk, and the wire has it.
pub fn save<T: Copy + Owned>(is_removal: Bool = false, change: fn(edit Archive) -> T) -> T {
  claim if succeeds { feed.pass_on returned _ }

  result = room.retry(() => try_to_save(is_removal, change)) else fail protocol.full_for_command()
  feed.pass_on()
  result
}

// Returns none if there isn't the memory.
fn try_to_save<T: Copy + Owned>(is_removal: Bool, change: fn(edit Archive) -> T) -> T? {
  some(database.change(rules.no_caller(), (saved, tx) => {
    if is_removal { tx.allow_when_full() }
    change(edit saved)
  })) catch e {
    if e.had_no_effect() and e.cause is :no_memory { return none }
    if e.had_no_effect() and e.status == 507 { fail protocol.full_for_command() }

    // It may yet be saved, so neither `ok` nor a refusal would be true.
    Log.line("a change may not have been saved: {e}")
    fail listener.EndReason.aborted
  }
}
