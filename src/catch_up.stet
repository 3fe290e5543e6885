// Works out again, from the archive, the offers that a reader would have had by staying connected.
//
// The reader's own task does this an article at a time, so nothing piles up while it's slow. Of
// the articles that come after the sign-in, it only goes back for those that the wire says it may
// want. So it has no more to do than a live reader, however much else is published.
import shared_state
import server/saved_state
import ./accounts
import ./archive { database }
import ./damage { DamageCheck }
import ./feed
import ./history { History }
import ./inbox { Offer }
import ./numbers { NumberRange }
import ./search_index { ReaderId }
import ./wire { Shared, Wire }

pub data Progress {
  next: Int,      // the number of the first article that hasn't been dealt with
  last_due: Int,  // Every article up to this one needs a look. The wire has any later ones.
}

// Whether the catch-up has yet to deal with this number, and is set to if its reader may want it.
spec fn Progress.will_reach(self, wire: Wire, reader: ReaderId, number: Int) -> Bool {
  number >= @next and (number <= @last_due or wire.may_owe(reader, number))
}

// Skips the new articles that the reader doesn't want, once nothing else is due.
fn Progress.skip_unwanted(self, edit wire: Wire, reader: ReaderId) -> Progress {
  proved require @next > @last_due
  claim result.next >= @next

  // No number is skipped that was noted for the reader, or that still could be.
  claim every number: Int {
    if @will_reach(old wire, reader, number) { result.will_reach(wire, reader, number) }
  }

  match wire.take_noted(reader, @next) {
    some(range) => Progress { next: range.from, last_due: range.to }
    none => Progress { ..self, next: max(@next, wire.newest + 1) }
  }
}

pub type CatchUp {
  reader: ReaderId,
  pub readonly account: Text,
  pub readonly progress: Progress,
  history: History,
  damage_check: DamageCheck = DamageCheck(),
}
  claim every method { @reader == old @reader }

// `newest` is the number of the last article from before the sign-in.
pub fn CatchUp.new(reader: ReaderId, take account: Text, handled: Int, newest: Int) -> CatchUp {
  claim result.progress == Progress { next: handled + 1, last_due: newest }

  progress = Progress { next: handled + 1, last_due: newest }
  CatchUp { reader, account, progress, history: History(reader, account) }
}

// Whether `after` is where `skip_unwanted` took the catch-up, or else it had no need to skip.
spec fn skipped_safely(reader: ReaderId, before: Progress, after: Progress) -> Bool {
  if before.next <= before.last_due {
    after == before and Progress.skip_unwanted never called
  } else {
    last Progress.skip_unwanted(start, _, owner) returned moved
      and start == before
      and owner == reader
      and moved == after
      and shared_state.change<Wire, Progress>.calls.size == 1
  }
}

// Moves on to the next article that needs a look, and returns false if it's numbered above
// `through`. It never waits.
pub fn CatchUp.has_more(edit self, through: Int) -> Bool {
  claim result == (@progress.next <= through)
  claim @progress.next >= old @progress.next
  claim skipped_safely(@reader, old @progress, @progress)

  if @progress.next > @progress.last_due {
    feed.pass_on()
    @progress =
      shared_state.change(Shared, (state, _) => @progress.skip_unwanted(edit state, @reader))
  }

  @progress.next <= through
}

// Returns false if there's more to catch up on.
pub fn CatchUp.go_live(edit self) -> Bool {
  claim if succeeds { skipped_safely(@reader, old @progress, @progress) }
  claim before Wire.go_live(_, reader) { reader == old @reader }
  claim Wire.go_live never called
    or (@progress.next > @progress.last_due
      and any saved_state.Database<archive.Archive>.state returned saved {
        @progress.next > saved.newest
      })

  // Nothing here may wait, or an article could fall between the catch-up and the inbox.
  reader = @reader
  accounts.end_if_replaced(reader)
  feed.pass_on()
  if @has_more(through: database.state().newest) { return false }
  if @progress.next <= @progress.last_due { panic("no number is due beyond the newest article") }
  shared_state.change(Shared, (state, _) => state.go_live(reader))
  true
}

// What a catch-up has for its reader next.
pub type Due = offer(Offer) | gap(NumberRange)

// Deals with the next article, or with several that are no longer kept or that damage has lost.
pub fn CatchUp.advance(edit self) -> Due? {
  claim if succeeds {
    is_step(result, old @progress.next, @progress.next)
  } else {
    @progress == old @progress
  }

  claim @progress.last_due == old @progress.last_due

  number = @progress.next
  match @damage_check.look_up(edit @history, number, @progress.last_due) {
    :no_searches => {
      @progress.next += 1
      none
    }
    :article(article) => {
      @progress.next += 1
      searches = @history.plausible_searches(article.value)
      if searches.is_empty() { none } else { :offer(Offer { number, article, searches }) }
    }
    :gone_through(last) => {
      @progress.next = last + 1
      :gap(NumberRange { from: number, to: last })
    }
  }
}

// Whether no number is repeated, and none is passed over except in a gap.
spec fn is_step(due: Due?, from: Int, next: Int) -> Bool {
  match due {
    some(:gap(gap)) => gap.from == from and gap.to == next - 1
    some(:offer(offer)) => offer.number == from and next == from + 1
    none => next == from + 1
  }
}
