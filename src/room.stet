// Finds memory for articles, at the cost of the readers who are slow to take theirs.
import cores
import runtime
import shared_state { SharedState }
import tasks
import server/config
import server/listener
import ./article { Article, IndexedArticle }
import ./protocol
import ./shelves
import ./wire { Shared }

// Beside their own limit, new searches have to leave this much of what's really free.
pub const memory_kept_for_articles = 32 << 20
const memory_per_article_byte = 128  // to index and match an article of one-letter words

// A client that takes nothing for this long has stalled.
const stall_time = 350ms
pub const time_between_tries = 25ms
const max_wait_for_room = 2s

// Returns how much of the memory limit searches may take. Lasting data can only have 70% of it, and
// that has to cover the archive's caches and indexes, and 48 MB for an article of the largest size.
pub fn for_searches() -> Size { max(memory_limit() / 2 - (64 << 20), memory_limit() / 4) }

// Returns how much text a catch-up may index at once. That takes about a twentieth of the memory.
pub fn for_batch() -> Size { memory_limit() / 1024 }

fn memory_limit() -> Size { runtime.read(:memory_limit) else Size.largest() }

// Work that's waiting for memory reports a shortage, which ends the connections that have stalled.
pub type Shortages { reported: Int = 0, stalls_ended: Int = 0 }

pub shared port Pressure = SharedState<Shortages>

const shortage_reported = tasks.Notify.new()

pub fn new() -> SharedState<Shortages> { shared_state.new(Shortages {}) }

pub fn report_shortage() {
  shared_state.change(Pressure, (shortages, tx) => {
    shortages.reported += 1
    tx.wake_all(shortage_reported)
  })
}

// Returns once a write has stalled and its memory is needed, or else once it's canceled.
pub fn wait_to_end_stall() {
  if tasks.sleep(stall_time) is not :woke { return }
  earlier = shortages_reported()
  if shortage_reported.wait_until(test: () => shortages_reported() > earlier) {
    shared_state.change(Pressure, (shortages, _) => { shortages.stalls_ended += 1 })
  }
}

fn shortages_reported() -> Int { shared_state.read(Pressure, shortages => shortages.reported) }

fn stalls_ended() -> Int {
  shared_state.read(Pressure, shortages => shortages.stalls_ended)
}

// Returns whether the state may grow and still leave `spare` bytes. If it can't, what catch-ups
// share goes first, and then the slow readers, since their backlogs are the largest.
pub fn make_room(spare: Size = 0) -> Bool {
  if config.has_memory_for_growth(spare) { return true }
  shelves.clear()
  if config.has_memory_for_growth(spare) { return true }
  shared_state.change(Shared, (state, _) => state.drop_slow_readers())
  config.has_memory_for_growth(spare)
}

// Calls `attempt` until it returns a value, and ends stalled connections in between. Returns none
// if there's no room even once they've gone.
pub fn retry<T: Owned, E>(attempt: fn() -> T? fails E) -> T? {
  var deadline = Clock.monotonic() + max_wait_for_room
  loop {
    ended_before = stalls_ended()
    if attempt() is some(value) { return value }
    if Clock.monotonic() >= deadline { return none }
    report_shortage()
    if tasks.sleep(time_between_tries) is not :woke { fail listener.EndReason.aborted }

    // What one stalled reader frees may go to the next, so wait for as long as they keep going.
    if stalls_ended() > ended_before { deadline = Clock.monotonic() + max_wait_for_room }
  }
}

// Ends the connection if the state can't grow, even once the stalled readers have gone.
pub fn wait_for_room() {
  _ = retry(() => if make_room() { some(true) } else { none })
    else fail protocol.full_for_connection()
}

// Returns none if the article doesn't fit, even once the stalled readers have gone.
pub fn index_with_room(article: Article) -> Frozen<IndexedArticle>? {
  claim if succeeds and result is some(indexed) { indexed.source == article }

  retry(() => {
    if index_off_core(article) is some(indexed) and make_room() { return indexed }
    make_room_for(article)
    none
  })
}

// This is only to drop slow readers in time. The estimate is too rough to refuse an article by.
pub fn make_room_for(article: Article) { _ = make_room(memory_per_article_byte * article.size()) }

// Returns none if the server has no room for the work.
fn index_off_core(article: Article) -> Frozen<IndexedArticle>? {
  claim if succeeds and result is some(indexed) { indexed.source == article }

  tasks.isolated(
    () => cores.compute(() => Frozen.of(IndexedArticle(article)))
  ) catch tasks.StopReport(report) {
    if report.reason is :memory { none } else { fail listener.EndReason.stopped(report.reason) }
  }
}
