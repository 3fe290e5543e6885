// Finds memory for articles, at the cost of the readers who are slow to take theirs.
import cores
import shared_state
import tasks
import server/config
import server/listener
import ./article { Article, IndexedArticle }
import ./wire { Shared }

// Anyone can add searches, so they mustn't be able to take the memory that publishing needs.
pub const memory_kept_for_articles = 32 << 20
const memory_per_article_byte = 128  // to index and match an article of one-letter words

// A write that takes longer than this has stalled. A publisher's tries have to outlast it.
pub const stall_time = 1s
const tries_to_fit = 5
pub const time_between_tries = 500ms

pub fn report_shortage() {
  shared_state.change(Shared, (state, tx) => state.report_shortage(edit tx))
}

// Returns false if the wait is canceled.
pub fn wait_for_shortage() -> Bool {
  earlier = shortages()
  wire.shortage_reported.wait_until(test: () => shortages() > earlier)
}

fn shortages() -> Int { shared_state.read(Shared, state => state.shortages) }

fn stalls_ended() -> Int { shared_state.read(Shared, state => state.stalls_ended) }

// Returns whether the state may grow and still leave `spare` bytes. If it can't, the slow readers
// go first, since their backlogs are the largest.
pub fn make_room(spare: Size = 0) -> Bool {
  if config.has_memory_for_growth(spare) { return true }
  shared_state.change(Shared, (state, _) => state.drop_slow_readers())
  config.has_memory_for_growth(spare)
}

// Returns none if the article doesn't fit, even once the stalled readers have gone.
pub fn index_with_room(article: Article) -> Frozen<IndexedArticle>? {
  claim if succeeds and result is some(indexed) { indexed.source == article }

  var tries_left = tries_to_fit
  loop {
    // This is only to drop slow readers in time. The estimate is too rough to refuse an article by.
    _ = make_room(memory_per_article_byte * article.size())
    ended_before = stalls_ended()
    if index_off_core(article) is some(indexed) and make_room() { return indexed }

    tries_left -= 1
    if tries_left == 0 { return none }
    report_shortage()
    if tasks.sleep(time_between_tries) is not :woke { fail listener.EndReason.aborted }

    // What one stalled reader frees may go to the next, so wait for as long as they keep going.
    if stalls_ended() > ended_before { tries_left = tries_to_fit }
  }
}

// Returns none if the server has no room for the work.
fn index_off_core(article: Article) -> Frozen<IndexedArticle>? {
  claim if succeeds and result is some(indexed) { indexed.source == article }

  tasks.isolated(
    () => cores.compute(() => Frozen.of(IndexedArticle(article)))
  ) catch tasks.StopReport(report) {
    if report.reason is :memory { none } else { fail listener.EndReason.stopped(report.reason) }
  }
}
