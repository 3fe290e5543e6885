// Follows an account's searches through the past, for a catch-up.
//
// Finding where to begin means undoing every later edit, which can take longer than an article
// stays in the archive. So that's done once, and from then on the edits are replayed.
import shared_state
import ./archive { database }
import ./article { IndexedArticle }
import ./disk
import ./feed
import ./protocol
import ./search { Search }
import ./search_index { ReaderId }
import ./syntax
import ./wire { Shared }

pub type History {
  reader: ReaderId,
  pub readonly account: Text,
  searches: Map<Text, Frozen<Search>> = Map(),
  next_edit: Int? = none,   // the number of the first article that those searches aren't right for
  edit_count: Int? = none,  // the wire's count for the account, when they were found
}

pub fn History.new(reader: ReaderId, take account: Text) -> History { History { reader, account } }

// Returns a history for the same reader that has read nothing yet.
pub fn History.restarted(self) -> History { History(@reader, @account) }

// Brings the searches up to this article, unless it's no longer kept. Numbers may not go down.
pub fn History.move_to(edit self, number: Int) {
  feed.pass_on()
  saved = database.state()
  account = @account
  if number < saved.oldest { return }

  // A new edit may come before `next_edit`, and may clear away some that are yet to be replayed.
  edit_count = shared_state.read(Shared, state => state.edit_count(account))
  if @edit_count != edit_count {
    (queries, next_edit) = disk.read(saved, archive => {
      (archive.queries_for(account, number), archive.next_edit(account, number))
    })

    self = History { reader: @reader, account, next_edit, edit_count }
    for name, text in queries { @put(name, text) }
    @hold_room()
  }

  while @next_edit is some(edited) and edited <= number {
    (edits, next_edit) = disk.read(saved, archive => {
      (archive.edits_for(account, edited), archive.next_edit(account, edited))
    })

    @next_edit = next_edit
    for (name, query) in edits {
      if query is some(text) { @put(name, text) } else { _ = @searches.swap_remove(name) }
    }

    @hold_room()
  }
}

// Ends the connection if searches would take too much of the memory.
fn History.hold_room(self) {
  shared_state.change(Shared, (state, _) => state.hold_for_past(@reader, @searches)) catch _ {
    fail protocol.full_for_connection()
  }
}

// A search that the reader still has is shared with the wire.
fn History.put(edit self, name: Str, text: Str) {
  reader = @reader
  @searches[name] = shared_state.read(Shared, state => state.find_search(reader, name, text))
    else Frozen.of(syntax.parse_saved(name, text))
}

pub fn History.has_searches(self) -> Bool { not @searches.is_empty() }

pub fn History.plausible_searches(self, article: IndexedArticle) -> List<Frozen<Search>> {
  @searches.filter_map((_, search) => if search.is_plausible(article) { search } else { none })
}
