// Works out again, from the archive, the offers that a reader would have had by staying connected.
//
// The reader's own task does this an article at a time, so nothing piles up while it's slow.
import server/listener
import server/slots
import ./archive { database }
import ./article { IndexedArticle }
import ./feed
import ./protocol { Gap }
import ./room
import ./search { Search }
import ./wire { Offer }

pub type CatchUp {
  pub readonly account: Text,
  pub readonly next: Int,  // the number of the first article that hasn't been dealt with
  searches: Map<Text, Frozen<Search>>? = none,  // those for the article before it, if they're known
}

pub fn CatchUp.new(take account: Text, handled: Int) -> CatchUp {
  CatchUp { account, next: handled + 1 }
}

pub type Missed = offer(Offer) | gap(Gap)

// Deals with the next article, or with all of those that are no longer kept.
pub fn CatchUp.advance(edit self) -> Missed? {
  number = @next
  if @load_searches() is some(size) {
    searches = @searches else panic("they were just loaded")
    if searches.is_empty() {
      @next += 1
      return none
    }

    if recall(number, size) is some(article) {
      @next += 1
      plausible = searches.values().filter(search => search.is_plausible(article.value))
      if plausible.is_empty() { return none }
      return :offer(Offer { number, article, searches: plausible })
    }
  }

  @next = database.state().oldest
  @searches = none
  :gap(Gap { from: number, to: @next - 1 })
}

// Returns the next article's size, or none if it's no longer kept.
fn CatchUp.load_searches(edit self) -> Size? {
  saved = database.state()
  account = @account
  number = @next
  if number < saved.oldest { return none }
  if edit @searches is some(searches) {
    for (name, search) in feed.read(saved, archive => archive.edits_for(account, number)) {
      if search is some(added) { searches[name] = added } else { _ = searches.swap_remove(name) }
    }
  } else {
    @searches = feed.read(saved, archive => archive.searches_for(account, number))
  }

  feed.read(saved, archive => archive.size_of(number))
}

// Returns none if the article is no longer kept.
//
// Catch-ups take turns, so that together they need little more memory than the largest article.
// Each range of sizes has its own queue, so that small articles don't wait behind large ones.
fn recall(number: Int, size: Size) -> Frozen<IndexedArticle>? {
  slots.run_when_free("size {size_range(size)}", () => 1, forever, () => {
    article = try feed.read(database.state(), archive => archive.article(number))
    indexed: Frozen<IndexedArticle>? =
      room.index_with_room(article) else fail listener.EndReason.full
    indexed
  }) else fail listener.EndReason.aborted
}

fn size_range(size: Size) -> Int {
  [4 << 10, 16 << 10, 64 << 10, 256 << 10].count(limit => size > limit)
}
