// Works out again, from the archive, the offers that a reader would have had by staying connected.
//
// The reader's own task does this an article at a time, so nothing piles up while it's slow. Of
// the articles that come after the sign-in, it only goes back for those that the wire says it may
// want. So it has no more to do than a live reader, however much else is published.
import shared_state
import tasks
import server/listener
import server/saved_state
import ./accounts
import ./archive { database }
import ./damage { Damage }
import ./disk { Unreadable }
import ./feed
import ./history { History }
import ./inbox { Offer }
import ./numbers { NumberRange }
import ./protocol { CutOff }
import ./recall { recall }
import ./search_index { ReaderId }
import ./wire { Shared }

pub type CatchUp {
  reader: ReaderId,
  pub readonly account: Text,
  pub readonly next: Int,  // the number of the first article that hasn't been dealt with
  last_due: Int,           // Every article up to this one needs a look.
  history: History,
  is_in_damage: Bool = false,  // No article has been read since some were lost.
}

// `newest` is the number of the last article from before the sign-in.
pub fn CatchUp.new(reader: ReaderId, take account: Text, handled: Int, newest: Int) -> CatchUp {
  history = History(reader, account)
  CatchUp { reader, account, next: handled + 1, last_due: newest, history }
}

// Moves on to the next article that needs a look, and returns false if it's numbered above
// `through`. It never waits.
pub fn CatchUp.has_more(edit self, through: Int) -> Bool {
  claim result == (@next <= through)
  claim @next >= old @next and (@next == old @next or old @next > old @last_due)

  while @next > @last_due {
    feed.pass_on()
    reader = @reader
    range = shared_state.change(Shared, (state, _) => state.take_noted(reader)) else {
      @next = max(@next, database.state().newest + 1)
      break
    }

    @next = max(@next, range.from)
    @last_due = range.to
  }

  @next <= through
}

// Returns false if there's more to catch up on.
pub fn CatchUp.go_live(edit self) -> Bool {
  claim before wire.Wire.go_live(_, reader) { reader == old @reader }
  claim wire.Wire.go_live never called
    or any saved_state.Database<archive.Archive>.state returned saved { @next > saved.newest }

  // Nothing here may wait, or an article could fall between the catch-up and the inbox.
  reader = @reader
  accounts.end_if_replaced(reader)
  feed.pass_on()
  if @has_more(through: database.state().newest) { return false }
  shared_state.change(Shared, (state, _) => state.go_live(reader))
  true
}

// What a catch-up has for its reader next.
pub type Due = offer(Offer) | gap(NumberRange)

// Deals with the next article, or with several that are no longer kept or that damage has lost.
pub fn CatchUp.advance(edit self) -> Due? {
  claim if succeeds { is_step(result, old @next, @next) }

  // One failure is never taken for damage.
  claim before CatchUp.pass_over(_, _) {
    CatchUp.try_to_advance.calls.size > damage.pauses.size
      and damage.end_if_disk_is_failing returned _
  }

  // Damage that goes on from the last article has had its time to pass.
  for pause in damage.pauses {
    return @try_to_advance() catch Damage(_) {
      damage.pause(if @is_in_damage { 0s } else { pause })
      continue
    }
  }

  number = @next
  damage.end_if_disk_is_failing(number)
  @try_to_advance() catch Damage(part) { @pass_over(part) }
}

// Whether no number is repeated, and none is passed over except in a gap.
spec fn is_step(due: Due?, from: Int, next: Int) -> Bool {
  match due {
    some(:gap(gap)) => gap.from == from and gap.to == next - 1
    some(:offer(offer)) => offer.number == from and next == from + 1
    none => next == from + 1
  }
}

fn CatchUp.try_to_advance(edit self) -> Due? {
  claim if succeeds { is_step(result, old @next, @next) } else { @next == old @next }

  if not tasks.yield_now() { fail listener.EndReason.aborted }
  number = @next
  @history.move_to(number) catch Unreadable(_) { fail Damage.searches }
  if number >= database.state().oldest {
    if not @history.has_searches() {
      @next += 1
      return none
    }

    recalled = recall(number, @last_due) catch e {
      match e {
        Unreadable(_) => fail Damage.article
        CutOff(_) if database.state().is_withdrawn(number) => return @gap_through(number)
        else => fail e
      }
    }

    if recalled is some(article) {
      @next += 1
      @is_in_damage = false
      plausible = @history.plausible_searches(article.value)
      if plausible.is_empty() { return none }
      return :offer(Offer { number, article, searches: plausible })
    }
  }

  @gap_through(database.state().oldest - 1)
}

fn CatchUp.pass_over(edit self, part: Damage) -> Due {
  first = @next
  var last = first
  if part is :searches {
    @history = History(@reader, @account)
    last = @history.last_hidden(first, @last_due)
  }

  // The disk has to have been working both before and after the last try.
  damage.end_if_disk_is_failing(first)
  match part {
    :article => Log.line("damage has cost {@account} article {first}")
    :searches => Log.line("damage to past searches has cost {@account} articles {first} to {last}")
  }

  @is_in_damage = true
  @gap_through(last)
}

fn CatchUp.gap_through(edit self, last: Int) -> Due {
  gap = NumberRange { from: @next, to: last }
  @next = last + 1
  :gap(gap)
}
