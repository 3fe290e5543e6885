// Works out again, from the archive, the offers that a reader would have had by staying connected.
//
// The reader's own task does this an article at a time, so nothing piles up while it's slow. Of
// the articles that come after the sign-in, it only goes back for those that the wire says it may
// want. So it has no more to do than a live reader, however much else is published.
import shared_state
import tasks
import server/listener
import ./accounts
import ./archive { database }
import ./feed
import ./history { History }
import ./protocol { CutOff, Gap }
import ./recall { recall }
import ./search_index { ReaderId }
import ./wire { Offer, Run, Shared }

pub type CatchUp {
  reader: ReaderId,
  pub readonly account: Text,
  pub readonly next: Int,  // the number of the first article that hasn't been dealt with
  end_of_run: Int,         // Every article up to this one needs a look.
  history: History,
}

pub fn CatchUp.new(reader: ReaderId, take account: Text, missed: Run) -> CatchUp {
  history = History(reader, account)
  CatchUp { reader, account, next: missed.from, end_of_run: missed.to, history }
}

// Moves on to the next article that needs a look, and returns false if it's numbered above
// `through`. It never waits.
pub fn CatchUp.has_more(edit self, through: Int) -> Bool {
  claim result == (@next <= through)
  claim @next >= old @next and (@next == old @next or old @next > old @end_of_run)

  while @next > @end_of_run {
    feed.pass_on()
    reader = @reader
    run = shared_state.change(Shared, (state, _) => state.take_missed(reader)) else {
      @next = max(@next, database.state().newest + 1)
      break
    }

    @next = max(@next, run.from)
    @end_of_run = run.to
  }

  @next <= through
}

// Returns false if there's more to catch up on.
pub fn CatchUp.go_live(edit self) -> Bool {
  // Nothing here may wait, or an article could fall between the catch-up and the inbox.
  reader = @reader
  accounts.end_if_replaced(reader)
  feed.pass_on()
  if @has_more(through: database.state().newest) { return false }
  shared_state.change(Shared, (state, _) => state.go_live(reader))
  true
}

pub type Missed = offer(Offer) | gap(Gap)

// Deals with the next article, or with all of those that are no longer kept.
pub fn CatchUp.advance(edit self) -> Missed? {
  // No number is repeated, and none is passed over except in a gap.
  claim if succeeds {
    match result {
      some(:gap(gap)) => gap.from == old @next and gap.to == @next - 1
      some(:offer(offer)) => offer.number == old @next and @next == old @next + 1
      none => @next == old @next + 1
    }
  }

  if not tasks.yield_now() { fail listener.EndReason.aborted }
  number = @next
  @history.move_to(number)
  if number >= database.state().oldest {
    if not @history.has_searches() {
      @next += 1
      return none
    }

    recalled = recall(number, @end_of_run) catch CutOff(cut_off) {
      if not database.state().is_withdrawn(number) { fail cut_off }
      @next += 1
      return :gap(Gap { from: number, to: number })
    }

    if recalled is some(article) {
      @next += 1
      plausible = @history.plausible_searches(article.value)
      if plausible.is_empty() { return none }
      return :offer(Offer { number, article, searches: plausible })
    }
  }

  @next = database.state().oldest
  :gap(Gap { from: number, to: @next - 1 })
}
