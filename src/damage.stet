// Tells rows that are damaged from those that only can't be read just now.
//
// The store reports both in the same way, even when it's the disk that gave an error. So rows only
// count as damaged if they keep failing, while the rest of the archive can be read.
import tasks
import server/listener
import ./archive { database }
import ./disk { Unreadable }

// What a catch-up couldn't read: an article, or the searches that its reader had for it.
pub type Damage = article | searches

// The pauses between tries at what can't be read.
pub const pauses: List<Duration> = [500ms, 1s, 2s]

const places_tried = 16

pub fn pause(time: Duration) {
  if tasks.sleep(time) is not :woke { fail listener.EndReason.aborted }
}

// Ends the connection if reads fail in several places, at this article and throughout the archive.
// It reads ids, since catch-ups don't, so they're unlikely to be in the store's cache.
pub fn end_if_disk_is_failing(number: Int) {
  saved = database.state()
  step = (saved.newest - saved.oldest) / places_tried + 1
  var numbers: List<Int> = [number]
  for other in saved.oldest + Random.below(step)..=saved.newest by step {
    numbers.push_unique(other)
  }

  var failures = 0
  for tried in numbers {
    _ = disk.read(saved, archive => archive.has_id(tried)) catch Unreadable(_) { failures += 1 }
    if failures > 1 {
      Log.line("the archive couldn't be read in several places, so a catch-up was ended")
      fail listener.EndReason.aborted
    }
  }
}
