// Works out again, from the archive, the offers that a reader would have had by staying connected.
//
// The reader's own task does this an article at a time, so nothing piles up while it's slow. Of
// the articles that come after the sign-in, it only goes back for those that the wire says it may
// want. So it has no more to do than a live reader, however much else is published.
import shared_state
import server/saved_state
import ./accounts
import ./archive { database }
import ./damage { DamageCheck }
import ./feed
import ./history { History }
import ./inbox { Offer }
import ./numbers { NumberRange }
import ./search_index { ReaderId }
import ./wire { Shared }

pub type CatchUp {
  reader: ReaderId,
  pub readonly account: Text,
  pub readonly next: Int,  // the number of the first article that hasn't been dealt with
  last_due: Int,           // Every article up to this one needs a look.
  history: History,
  damage_check: DamageCheck = DamageCheck(),
}

// `newest` is the number of the last article from before the sign-in.
pub fn CatchUp.new(reader: ReaderId, take account: Text, handled: Int, newest: Int) -> CatchUp {
  history = History(reader, account)
  CatchUp { reader, account, next: handled + 1, last_due: newest, history }
}

// Moves on to the next article that needs a look, and returns false if it's numbered above
// `through`. It never waits.
pub fn CatchUp.has_more(edit self, through: Int) -> Bool {
  claim result == (@next <= through)
  claim @next >= old @next and (@next == old @next or old @next > old @last_due)

  while @next > @last_due {
    feed.pass_on()
    reader = @reader
    range = shared_state.change(Shared, (state, _) => state.take_noted(reader)) else {
      @next = max(@next, database.state().newest + 1)
      break
    }

    @next = max(@next, range.from)
    @last_due = range.to
  }

  @next <= through
}

// Returns false if there's more to catch up on.
pub fn CatchUp.go_live(edit self) -> Bool {
  claim before wire.Wire.go_live(_, reader) { reader == old @reader }
  claim wire.Wire.go_live never called
    or any saved_state.Database<archive.Archive>.state returned saved { @next > saved.newest }

  // Nothing here may wait, or an article could fall between the catch-up and the inbox.
  reader = @reader
  accounts.end_if_replaced(reader)
  feed.pass_on()
  if @has_more(through: database.state().newest) { return false }
  shared_state.change(Shared, (state, _) => state.go_live(reader))
  true
}

// What a catch-up has for its reader next.
pub type Due = offer(Offer) | gap(NumberRange)

// Deals with the next article, or with several that are no longer kept or that damage has lost.
pub fn CatchUp.advance(edit self) -> Due? {
  claim if succeeds { is_step(result, old @next, @next) }

  number = @next
  match @damage_check.look_up(edit @history, number, @last_due) {
    :no_searches => {
      @next += 1
      none
    }
    :article(article) => {
      @next += 1
      searches = @history.plausible_searches(article.value)
      if searches.is_empty() { none } else { :offer(Offer { number, article, searches }) }
    }
    :gone_through(last) => {
      @next = last + 1
      :gap(NumberRange { from: number, to: last })
    }
  }
}

// Whether no number is repeated, and none is passed over except in a gap.
spec fn is_step(due: Due?, from: Int, next: Int) -> Bool {
  match due {
    some(:gap(gap)) => gap.from == from and gap.to == next - 1
    some(:offer(offer)) => offer.number == from and next == from + 1
    none => next == from + 1
  }
}
