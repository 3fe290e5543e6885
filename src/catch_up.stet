// Works out again, from the archive, the offers that a reader would have had by staying connected.
//
// The reader's own task does this an article at a time, so nothing piles up while it's slow.
import tasks
import server/listener
import ./archive { database }
import ./history { History }
import ./protocol { CutOff, Gap }
import ./recall { recall }
import ./wire { Offer }

pub type CatchUp {
  pub readonly account: Text,
  pub readonly next: Int,  // the number of the first article that hasn't been dealt with
  history: History,
}

pub fn CatchUp.new(take account: Text, handled: Int) -> CatchUp {
  CatchUp { account, next: handled + 1, history: History(account) }
}

pub type Missed = offer(Offer) | gap(Gap)

// Deals with the next article, or with all of those that are no longer kept.
pub fn CatchUp.advance(edit self) -> Missed? {
  // No number is repeated, and none is passed over except in a gap.
  claim if succeeds {
    match result {
      some(:gap(gap)) => gap.from == old @next and gap.to == @next - 1
      some(:offer(offer)) => offer.number == old @next and @next == old @next + 1
      none => @next == old @next + 1
    }
  }

  if not tasks.yield_now() { fail listener.EndReason.aborted }
  number = @next
  @history.move_to(number)
  saved = database.state()
  if number >= saved.oldest {
    if not @history.has_searches() {
      @next += 1
      return none
    }

    recalled = recall(number, saved.newest) catch CutOff(cut_off) {
      if not database.state().is_withdrawn(number) { fail cut_off }
      @next += 1
      return :gap(Gap { from: number, to: number })
    }

    if recalled is some(article) {
      @next += 1
      plausible = @history.plausible_searches(article.value)
      if plausible.is_empty() { return none }
      return :offer(Offer { number, article, searches: plausible })
    }
  }

  @next = database.state().oldest
  :gap(Gap { from: number, to: @next - 1 })
}
