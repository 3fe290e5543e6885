// Limits the memory that searches take, so that publishers always have the rest.
//
// Four things count against it:
// - each connection's searches, while they're in the index
// - each saved search's text, even while its reader is away
// - a search that's on its way to being saved
// - the past searches that a catch-up has brought back
//
// The first two are counted as they come and go. The others are held under their reader's id.
import shared_state { Table, Visitor }
import ./quotas { NoRoom }
import ./search_index { ReaderId }

// Why searches need more memory. A sign-in is the start of catching up.
pub type Need = watching | catching_up

pub type SearchBudget {
  pub readonly limit: Size,
  pub readonly used: Int,  // by all four, and only changed by `count`
  pub readonly held: Table<(ReaderId, Need), Int> = Table(),
}

// `used` may be over the limit, if searches were saved under a higher one.
pub fn SearchBudget.new(limit: Size = Size.largest(), used: Int = 0) -> SearchBudget {
  SearchBudget { limit, used }
}

pub fn SearchBudget.visit_tables(edit self, edit visitor: Visitor) { @held.visit(edit visitor) }

// `watch` leaves a quarter, so that neither strangers nor saved searches keep a reader from signing
// in, which they have to do before they can remove any.
fn SearchBudget.limit_for(self, need: Need) -> Size {
  match need {
    :watching => @limit - @limit / 4
    :catching_up => @limit
  }
}

// Whether searches take no more memory than they may, or at least no more than they did.
pub spec fn SearchBudget.kept_within(self, before: SearchBudget, need: Need) -> Bool {
  @used <= max(before.used, before.limit_for(need))
}

// Fails if the memory that's used may not go from `before` to `after`.
pub fn SearchBudget.check(self, before: Int, after: Int, need: Need) fails NoRoom {
  if after > before and after > @limit_for(need) { fail :on_server }
}

// Records that searches take more memory, or with a negative change, less. It refuses nothing.
pub fn SearchBudget.count(edit self, change: Int) { @used += change }

// This replaces what the reader was holding for that need.
pub fn SearchBudget.hold(edit self, reader: ReaderId, need: Need, bytes: Int) fails NoRoom {
  claim @kept_within(old self, need)

  growth = bytes - @held_by(reader, need)
  @check(@used, @used + growth, need)
  @held.put((reader, need), bytes)
  @count(growth)
}

pub fn SearchBudget.release(edit self, reader: ReaderId, need: Need) {
  @count(-@held_by(reader, need))
  @held.remove((reader, need))
}

fn SearchBudget.held_by(self, reader: ReaderId, need: Need) -> Int {
  @held.get((reader, need)) else 0
}
