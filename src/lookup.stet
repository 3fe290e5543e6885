// Makes one try at reading what a catch-up needs for a number: the searches, and then the article.
import tasks
import server/listener
import ./archive { database }
import ./article { IndexedArticle }
import ./disk { Unreadable }
import ./history { History }
import ./protocol { CutOff }
import ./recall { recall }

pub type Finding =
  | no_searches  // The reader had none then, so the article wasn't read.
  | article(Frozen<IndexedArticle>)
  | gone_through(last: Int)  // The reader can't be sent this one, or any other up to `last`.

// What couldn't be read this time. src/damage.stet decides what comes of that.
pub type Unread = article | searches

// This leaves `history` at `number`. The caller will want the articles up to `last_due` next.
pub fn look_up(edit history: History, number: Int, last_due: Int) -> Finding {
  if not tasks.yield_now() { fail listener.EndReason.aborted }
  history.move_to(number) catch Unreadable(_) { fail Unread.searches }
  if number >= database.state().oldest {
    if not history.has_searches() { return :no_searches }
    recalled = recall(number, last_due) catch e {
      match e {
        Unreadable(_) => fail Unread.article
        CutOff(_) if database.state().is_withdrawn(number) => return :gone_through(number)
        else => fail e
      }
    }

    if recalled is some(article) { return :article(article) }
  }

  :gone_through(database.state().oldest - 1)
}
