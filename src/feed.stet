// Saves changes in the archive, and then passes them on to the wire.
//
// The wire only ever learns of a change from the state that's on disk. So it gets changes in the
// order that they were saved, and never one that a crash could undo.
import shared_state
import tasks
import server/listener
import server/rules
import server/store
import ./archive { Archive, database }
import ./protocol
import ./recall
import ./room
import ./wire { Shared }

// Returns once the change is on disk, and the wire has it.
pub fn save<T: Copy + Owned>(is_removal: Bool = false, change: fn(edit Archive) -> T) -> T {
  claim if succeeds { pass_on returned _ }

  result = room.retry(() => try_to_save(is_removal, change)) else fail protocol.server_is_full()
  pass_on()
  result
}

// Returns none if there isn't the memory.
fn try_to_save<T: Copy + Owned>(is_removal: Bool, change: fn(edit Archive) -> T) -> T? {
  some(database.change(rules.no_caller(), (saved, tx) => {
    if is_removal { tx.allow_when_full() }
    change(edit saved)
  })) catch e {
    if e.had_no_effect() and e.cause is :no_memory { return none }
    if e.had_no_effect() and e.status == 507 { fail protocol.server_is_full() }

    // It may yet be saved, so neither `ok` nor a refusal would be true.
    Log.line("a change may not have been saved: {e}")
    fail listener.EndReason.aborted
  }
}

// The rows are damaged, or the disk gave an error.
pub data Unreadable {}

// Reads tables that are on disk. If that fails in any other way, the connection ends.
pub fn read<T: Copy + Owned>(saved: Frozen<Archive>, look: fn(Archive) -> T) -> T {
  store.read_state(saved, look) catch e {
    if e.cause is :damaged { fail Unreadable {} }
    Log.line("the archive couldn't be read: {e}")
    fail listener.EndReason.aborted
  }
}

// Brings the wire up to date. It never waits.
pub fn pass_on() {
  // Each article that has been saved is offered, and no other.
  claim last Archive.events_after returned events and every entry in events {
    if entry.1 is :published(number, _) { wire.Wire.publish(number: number) returned _ }
  }

  claim before wire.Wire.publish(_, _, number, article) {
    last Archive.events_after returned events and any entry in events {
      entry.1 is :published(saved_number, saved)
        and saved_number == number
        and identical(saved, article)
    }
  }

  for (place, event) in database.state().events_after(events_seen()) {
    is_missed = shared_state.change(Shared, (state, tx) => {
      state.see_event(place)
      match event {
        :published(number, article) => state.publish(edit tx, number, article)
        :edited(account, name, search, weight_added) => {
          state.follow_edit(account, name, search, weight_added)
          false
        }
      }
    })

    if is_missed and event is :published(number, article) { recall.keep_new(number, article) }
  }
}

fn events_seen() -> Int { shared_state.read(Shared, state => state.events_seen) }

// Passes on a change whose own task has given up on it, and frees the articles that events hold.
pub fn follow_archive() {
  while store.on_sync.wait_until(test: () => database.state().has_events()) {
    pass_on()
    seen = events_seen()
    database.change(rules.no_caller(), (saved, tx) => {
      tx.allow_when_full()
      saved.forget_events(seen)
    }) catch _ {
      _ = tasks.sleep(1s)  // The store logs what's wrong with it.
    }
  }
}
