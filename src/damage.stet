// Decides when a read that fails in a catch-up becomes a gap.
//
// The store reports damaged rows just as it does an error from the disk, which may pass. So:
// 1. A read is tried four times, over 3.5 s. If any try works, nothing is lost.
// 2. If reads also fail elsewhere in the archive, it's the disk. The connection ends with no gap.
// 3. Otherwise it's damage. That costs the article, or if it's to the reader's past searches, every
//    article that those can't be found for.
import tasks
import server/listener
import ./archive { database }
import ./disk { Unreadable }
import ./history { History }
import ./lookup { Finding, Unread }

// The pauses between tries.
const pauses: List<Duration> = [500ms, 1s, 2s]

const places_probed = 16

// Each catch-up has one.
pub type DamageCheck {
  follows_loss: Bool = false,  // No article has been read since damage last cost some.
}

pub fn DamageCheck.new() -> DamageCheck { DamageCheck {} }

// Like `lookup.look_up`, but it never fails with `Unread`. What damage has lost is gone.
pub fn DamageCheck.look_up(
  edit self,
  edit history: History,
  number: Int,
  last_due: Int,
) -> Finding {
  // A failure in passing is never taken for damage.
  claim before give_up(_, _, _, _) {
    lookup.look_up.calls.size >= 4 and end_if_disk_is_failing returned _
  }

  // Damage that goes on from the last article has had its time to pass.
  for pause in pauses {
    return @try_once(edit history, number, last_due) catch Unread(_) {
      time = if @follows_loss { 0s } else { pause }
      if tasks.sleep(time) is not :woke { fail listener.EndReason.aborted }
      continue
    }
  }

  end_if_disk_is_failing(number)
  @try_once(edit history, number, last_due) catch Unread(unread) {
    @follows_loss = true
    :gone_through(give_up(edit history, unread, number, last_due))
  }
}

fn DamageCheck.try_once(edit self, edit history: History, number: Int, last_due: Int) -> Finding {
  finding = lookup.look_up(edit history, number, last_due)
  if finding is :article(_) { @follows_loss = false }
  finding
}

// Logs what's lost from `first` on, and returns the last number of that.
fn give_up(edit history: History, unread: Unread, first: Int, last_due: Int) -> Int {
  var last = first
  if unread is :searches {
    history = history.restarted()
    last = last_hidden(history, first, last_due)
  }

  // The disk has to have been working both before and after the last try.
  end_if_disk_is_failing(first)
  account = history.account
  match unread {
    :article => Log.line("damage has cost {account} article {first}")
    :searches => Log.line("damage to past searches has cost {account} articles {first} to {last}")
  }

  last
}

// Returns the last article in `first..=last` whose searches can't be found, given that the first's
// can't. An edit that can't be read hides the searches for every article before it.
fn last_hidden(history: History, first: Int, last: Int) -> Int {
  claim if succeeds { first <= result <= max(first, last) }

  var hidden = first, known = last + 1
  while known - hidden > 1 {
    middle = hidden + (known - hidden) / 2
    var trial = history.restarted()
    trial.move_to(middle) catch Unreadable(_) {
      hidden = middle
      continue
    }

    known = middle
  }

  hidden
}

// Ends the connection if reads fail in several places, at this article and throughout the archive.
fn end_if_disk_is_failing(number: Int) {
  saved = database.state()
  step = (saved.newest - saved.oldest) / places_probed + 1
  var numbers: List<Int> = [number]
  for other in saved.oldest + Random.below(step)..=saved.newest by step {
    numbers.push_unique(other)
  }

  var failures = 0
  for probed in numbers {
    disk.read(saved, archive => archive.probe_disk(probed)) catch Unreadable(_) { failures += 1 }
    if failures > 1 {
      Log.line("the archive couldn't be read in several places, so a catch-up was ended")
      fail listener.EndReason.aborted
    }
  }
}
