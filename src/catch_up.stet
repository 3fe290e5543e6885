// Works out again, from the archive, the offers that a reader would have had by staying connected.
//
// The reader's own task does this an article at a time, so nothing piles up while it's slow.
import shared_state
import ./archive { database }
import ./article { IndexedArticle }
import ./feed
import ./history { History }
import ./protocol { CutOff, Gap }
import ./room
import ./wire { Offer, Recalled, Shared }

pub type CatchUp {
  pub readonly account: Text,
  pub readonly next: Int,  // the number of the first article that hasn't been dealt with
  history: History,
}

pub fn CatchUp.new(take account: Text, handled: Int) -> CatchUp {
  CatchUp { account, next: handled + 1, history: History(account) }
}

pub type Missed = offer(Offer) | gap(Gap)

// Deals with the next article, or with all of those that are no longer kept.
pub fn CatchUp.advance(edit self) -> Missed? {
  // No number is repeated, and none is passed over except in a gap.
  claim if succeeds {
    match result {
      some(:gap(gap)) => gap.from == old @next and gap.to == @next - 1
      some(:offer(offer)) => offer.number == old @next and @next == old @next + 1
      none => @next == old @next + 1
    }
  }

  number = @next
  @history.move_to(number)
  saved = database.state()
  if number >= saved.oldest {
    if not @history.has_searches() {
      @next += 1
      return none
    }

    size = feed.read(saved, archive => archive.size_of(number))
    recalled = recall(number, size) catch CutOff(cut_off) {
      if not database.state().is_withdrawn(number) { fail cut_off }
      @next += 1
      return :gap(Gap { from: number, to: number })
    }

    if recalled is some(article) {
      @next += 1
      plausible = @history.plausible_searches(article.value)
      if plausible.is_empty() { return none }
      return :offer(Offer { number, article, searches: plausible })
    }
  }

  @next = database.state().oldest
  :gap(Gap { from: number, to: @next - 1 })
}

// Returns none if the article is no longer kept.
//
// Catch-ups take turns to index, so that together they need little more memory than the largest
// article. Each range of sizes has its own queue, so that small articles don't wait behind large
// ones. After a restart many readers want the same article, and only the first of them queues.
fn recall(number: Int, size: Size) -> Frozen<IndexedArticle>? {
  range = size_range(size)
  room.in_turn("article {number}", () => {
    shared_state.read(Shared, state => state.find_recalled(range, number))
      else room.in_turn("size {range}", () => index_again(number, range))
  })
}

fn index_again(number: Int, range: Int) -> Frozen<IndexedArticle>? {
  source = try feed.read(database.state(), archive => archive.article(number))
  article = room.index_with_room(source) else fail CutOff.full(number)
  shared_state.change(Shared, (state, _) => state.keep_recalled(range, Recalled {
    number,
    article,
  }))

  article
}

fn size_range(size: Size) -> Int {
  [4 << 10, 16 << 10, 64 << 10, 256 << 10].count(limit => size > limit)
}
