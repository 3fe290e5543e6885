// What a signed-in reader does to the searches that are saved under its account.
import shared_state
import server/listener
import server/slots
import ./archive { Archive, database }
import ./feed
import ./protocol { CutOff, Problem }
import ./room
import ./saving
import ./search { Search }
import ./search_index { ReaderId }
import ./wire { SavedCounts, Shared }

pub fn end_if_replaced(reader: ReaderId) {
  if shared_state.read(Shared, state => state.role_of(reader) is :replaced) { fail CutOff.replaced }
}

// An account's changes and sign-ins take turns, so that a connection that has been replaced changes
// nothing once the new one has its `ok`.
fn in_turn<T, E>(reader: ReaderId, account: Str, work: fn() -> T fails E) -> T {
  slots.run_when_free("account {account}", () => 1, forever, () => {
    end_if_replaced(reader)
    work()
  }) else fail listener.EndReason.aborted
}

// Returns the number of the last article that the wire saw without the reader's searches.
pub fn sign_in(reader: ReaderId, account: Str) -> Int {
  claim before Archive.searches_of(_, owner) { owner == account }

  in_turn(reader, account, () => {
    room.wait_for_room()

    // Nothing may wait from here on, so that the wire and the archive agree.
    feed.pass_on()
    saved = database.state()
    searches = saved.searches_of(account)
    shared_state.change(
      Shared,
      (state, tx) => state.sign_in(edit tx, reader, account, searches),
    ) catch no_room {
      fail protocol.no_room_for_search(no_room)
    }

    saved.newest
  })
}

// Returns the number of the last article that the change is too late for, as `unwatch` does.
pub fn watch(reader: ReaderId, account: Str, search: Frozen<Search>) -> Int {
  claim if succeeds { Archive.set_search returned _ }
  claim before Archive.set_search(_, owner, name, saved) {
    owner == account and name == search.name and saved == search
  }

  in_turn(reader, account, () => {
    _reservation = reserve(reader, account, search.value)
    saving.save(saved => {
      saved.set_search(account, search.name, search)
      saved.newest
    })
  })
}

pub fn unwatch(reader: ReaderId, account: Str, name: Str) -> Int {
  claim if succeeds { Archive.set_search returned _ }
  claim before Archive.set_search(_, owner, removed, saved) {
    owner == account and removed == name and saved is none
  }

  in_turn(reader, account, () => {
    if not database.state().has_search(account, name) { fail protocol.no_such_search() }
    saving.save(is_removal: true, saved => {
      saved.set_search(account, name, none)
      saved.newest
    })
  })
}

// Room for a search that's being saved. By the time it's released, a saved one counts by itself.
unique type Reservation { reader: ReaderId } cleanup release_reservation(reader)

fn release_reservation(reader: ReaderId) {
  shared_state.change(Shared, (state, _) => state.release_reservation(reader))
}

fn reserve(reader: ReaderId, account: Str, search: Search) -> Reservation fails Problem {
  saved = database.state()
  counts = SavedCounts {
    is_new: not saved.has_search(account, search.name),
    of_account: saved.search_count_of(account),
    in_all: saved.search_count(),
  }

  shared_state.change(
    Shared,
    (state, _) => state.reserve(reader, account, search, counts),
  ) catch no_room {
    fail protocol.no_room_for_search(no_room)
  }

  Reservation { reader }
}
