// The articles that are waiting for one live reader.
import shared_state { Queue, Visitor }
import ./article { IndexedArticle }
import ./search { Search }

// An article, and those of one reader's searches that were plausible when it was published.
pub data Offer { number: Int, article: Frozen<IndexedArticle>, searches: List<Frozen<Search>> }

// The text's size, and a little for the rest, so that empty articles can't pile up forever.
fn Offer.size_in_backlog(self) -> Int { @article.source.size() + 8 * @searches.size + 256 }

// Nothing comes after `fell_behind`, so a reader never gets a later article in place of a lost one.
pub type Notice = offer(Offer) | fell_behind

pub type Inbox {
  pub readonly notices: Queue<Notice> = Queue(),
  pub readonly backlog: Int = 0,  // the size of the offers among them
  pub readonly has_fallen_behind: Bool = false,
  pub readonly last_taken: Int? = none,  // the number of an offer that may still be being matched
}

pub fn Inbox.new() -> Inbox { Inbox {} }

pub spec fn Inbox.has_news_of(self, before: Inbox) -> Bool {
  @has_fallen_behind == before.has_fallen_behind
    and @notices.size() == before.notices.size()
    and every at: Int { identical(@notices.get(at), before.notices.get(at)) }
}

pub fn Inbox.visit_tables(edit self, edit visitor: Visitor) {
  claim @has_news_of(old self)

  @notices.visit(edit visitor)
}

// Whether this is `before` with one more notice, which is the offer unless there was no room for
// it. A reader who had already fallen behind gets nothing.
pub spec fn Inbox.was_offered(self, before: Inbox, offer: Offer, max_backlog: Int) -> Bool {
  if before.has_fallen_behind { return identical(self, before) }
  last = before.notices.size()
  has_room = before.backlog + offer.size_in_backlog() <= max_backlog
  @has_fallen_behind == not has_room
    and (every at: Int {
      at == last or identical(@notices.get(at), before.notices.get(at))
    })
    and match @notices.get(last) {
      some(:offer(added)) => has_room and identical(added, offer)
      some(:fell_behind) => not has_room
      none => false
    }
}

pub fn Inbox.offer(edit self, take offer: Offer, max_backlog: Size) {
  claim @was_offered(old self, old offer, max_backlog)

  if @has_fallen_behind { return }
  if @backlog + offer.size_in_backlog() > max_backlog {
    @has_fallen_behind = true
    @notices.push_back(:fell_behind)
  } else {
    @backlog += offer.size_in_backlog()
    @notices.push_back(:offer(offer))
  }
}

pub fn Inbox.drop_backlog(edit self) {
  claim @has_fallen_behind and @notices.get(0) is some(:fell_behind)

  @notices = Queue()
  @notices.push_back(:fell_behind)
  @backlog = 0
  @has_fallen_behind = true
}

pub fn Inbox.take_notice(edit self) -> Notice? {
  notice = try @notices.pop_front()
  if notice is :offer(offer) {
    @backlog -= offer.size_in_backlog()
    @last_taken = offer.number
  }

  notice
}

// Whether a notice is waiting, other than an offer that's numbered above `through`.
pub fn Inbox.has_notice(self, through: Int) -> Bool {
  notice = @notices.first() else return false
  match notice {
    :offer(offer) => offer.number <= through
    :fell_behind => true
  }
}
