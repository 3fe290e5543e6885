// Passes the changes that have been saved in the archive on to those who are connected.
//
// The wire only ever learns of a change from the state that's on disk. So it gets changes in the
// order that they were saved, and never one that a crash could undo.
import shared_state
import tasks
import server/rules
import server/store
import ./archive { Archive, database }
import ./article { IndexedArticle }
import ./shelves { Recalled }
import ./wire { Shared }

// Brings the wire up to date. It never waits.
pub fn pass_on() {
  // Each article that has been saved is offered, and no other.
  claim last Archive.events_after returned events and every entry in events {
    if entry.1 is :published(number, _) { wire.Wire.publish(number: number) returned _ }
  }

  claim before wire.Wire.publish(_, _, number, article) {
    last Archive.events_after returned events and any entry in events {
      entry.1 is :published(saved_number, saved)
        and saved_number == number
        and identical(saved, article)
    }
  }

  for (place, event) in database.state().events_after(events_seen()) {
    match event {
      :published(number, article) => pass_on_article(place, number, article)
      :edited(account, name, search, memory_added) => shared_state.change(Shared, (state, _) => {
        state.see_event(place)
        state.follow_edit(account, name, search, memory_added)
      })
    }
  }
}

// A live reader is offered the article itself. A catch-up only has its number noted, so the article
// is shelved for it. Indexing each new one again could keep it one step behind for good.
fn pass_on_article(place: Int, number: Int, article: Frozen<IndexedArticle>) {
  audience = shared_state.change(Shared, (state, tx) => {
    state.see_event(place)
    state.publish(edit tx, number, article)
  })

  if audience is :with_catch_ups { shelves.add(:published, [Recalled { number, article }]) }
}

fn events_seen() -> Int { shared_state.read(Shared, state => state.events_seen) }

// Passes on a change whose own task has given up on it, and frees the articles that events hold.
pub fn follow_archive() {
  while store.on_sync.wait_until(test: () => database.state().has_events()) {
    pass_on()
    seen = events_seen()
    database.change(rules.no_caller(), (saved, tx) => {
      tx.allow_when_full()
      saved.forget_events(seen)
    }) catch _ {
      _ = tasks.sleep(1s)  // The store logs what's wrong with it.
    }
  }
}
