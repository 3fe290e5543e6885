// Gets each new article to the readers who may want it.
//
// Publishing only offers an article to the readers with a plausible search. Each reader's own task
// does the costly part, so one reader's heavy searches aren't in the way of the others'.
part of wire

// Who may want a new article.
pub type Audience = live_only | with_catch_ups

pub fn Wire.publish(
  edit self,
  edit tx: Tx,
  number: Int,
  article: Frozen<IndexedArticle>,
) -> ignorable Audience {
  require number > @newest
  claim @newest == number

  // Each reader who wants the article is offered it, and nobody is offered it twice.
  claim every reader: ReaderId {
    if (old @readers).get(reader) is some(before) {
      @readers.get(reader) is some(after)
        and after.is_served(before, number, article, old @limits.backlog)
    }
  }

  @newest = number
  found = @candidates(article)
  offer_to(edit @readers, edit tx, number, article, found, @limits.backlog)
  is_noted = found.any((reader, _) => @role_of(reader) is :catching_up(_))
  if is_noted { :with_catch_ups } else { :live_only }
}

fn Wire.candidates(self, article: Frozen<IndexedArticle>) -> Found {
  claim every number: Int { are_due(result, @readers, number, article) }

  found = @index.plausible_searches(article.value)
  prove every search: Frozen<Search> {
    if search.query.is_satisfied_by(article.value) { search.has_its_words_in(article.value) }
  } by {
    search.value.match_has_its_words(article.value)
  }

  prove every reader, searches in found {
    every search in searches {
      search_index.lists(found, reader, search) and @search_of(reader, search.name) == search
    }
  }

  prove every _, searches in found { searches.all_distinct(search => search.name) }
  found
}

fn offer_to(
  edit readers: Readers,
  edit tx: Tx,
  number: Int,
  article: Frozen<IndexedArticle>,
  found: Found,
  max_backlog: Size,
) {
  proved require are_due(found, readers, number, article)
  claim keep_their_roles(readers, old readers)
  claim every reader: ReaderId { readers.has(reader) == (old readers).has(reader) }
  claim every reader: ReaderId {
    every name: Text {
      search_in(readers, reader, name) == search_in(old readers, reader, name)
    }
  }

  claim every reader: ReaderId {
    if (old readers).get(reader) is some(before) {
      readers.get(reader) is some(after) and after.is_served(before, number, article, max_backlog)
    }
  }

  for reader, searches in found {
    invariant every other: ReaderId {
      if found.get(other) is some(offered) and not _rest.has(other) {
        readers.get(other) is some(after)
          and (old readers).get(other) is some(before)
          and after.was_offered(before, Offer { number, article, searches: offered }, max_backlog)
      } else {
        identical(readers.get(other), (old readers).get(other))
      }
    }

    readers.at_to_edit(reader).offer(Offer { number, article, searches }, max_backlog)
    tx.wake_all(signal_for(reader))
  }
}

fn Reader.offer(edit self, take offer: Offer, max_backlog: Size) {
  claim @was_offered(old self, old offer, max_backlog)

  if @role is :catching_up(_) { @noted.add(offer.number) } else { @inbox.offer(offer, max_backlog) }
}

// Whether `found` has the right offer for each reader who wants the article.
spec fn are_due(
  found: Found,
  readers: Readers,
  number: Int,
  article: Frozen<IndexedArticle>,
) -> Bool {
  every reader: ReaderId {
    if readers.get(reader) is some(row) {
      match found.get(reader) {
        some(searches) => row.is_due(Offer { number, article, searches }, number, article)
        none => not row.wants(article.value)
      }
    }
  }
}

// Whether the offer has every search of the reader's that the article satisfies, none twice, and
// none of anyone else's.
spec fn Reader.is_due(self, offer: Offer, number: Int, article: Frozen<IndexedArticle>) -> Bool {
  offer.number == number
    and identical(offer.article, article)
    and offer.searches.all_distinct(search => search.name)
    and (every search in offer.searches { @searches.get(search.name) == search })
    and every name: Text {
      if @searches.get(name) is some(search) and search.query.is_satisfied_by(article.value) {
        offer.searches.has(search)
      }
    }
}

spec fn Reader.wants(self, article: IndexedArticle) -> Bool {
  any name: Text {
    @searches.get(name) is some(search) and search.query.is_satisfied_by(article)
  }
}

spec fn Reader.is_served(
  self,
  before: Reader,
  number: Int,
  article: Frozen<IndexedArticle>,
  max_backlog: Int,
) -> Bool {
  (identical(self, before) and not before.wants(article.value)) or any offer: Offer {
    before.is_due(offer, number, article) and @was_offered(before, offer, max_backlog)
  }
}

// A reader who's catching up gets the offer's number, and any other the offer itself.
spec fn Reader.was_offered(self, before: Reader, offer: Offer, max_backlog: Int) -> Bool {
  if before.role is :catching_up(_) {
    identical(self, Reader { ..before, noted: @noted })
      and @noted.has(offer.number)
      and @noted.ends_by(offer.number)
      and every earlier: Int {
        if before.noted.has(earlier) { @noted.has(earlier) }
      }
  } else {
    identical(self, Reader { ..before, inbox: @inbox })
      and @inbox.was_offered(before.inbox, offer, max_backlog)
  }
}

// Whether the reader has anything to be sent.
pub fn Wire.has_news(self, reader: ReaderId) -> Bool {
  row = @readers.at(reader)
  not row.inbox.notices.is_empty() or row.role is :catching_up(_) | :replaced
}

pub fn Wire.has_notice(self, reader: ReaderId, through: Int) -> Bool {
  @readers.at(reader).inbox.has_notice(through)
}

pub fn Wire.take_notice(edit self, reader: ReaderId) -> Notice? {
  // It takes the reader's first notice and no other, so that none is lost or seen twice.
  claim (old @readers).get(reader) is some(before)
    and @readers.get(reader) is some(after)
    and identical(result, before.inbox.notices.get(0))
    and after.inbox.has_fallen_behind == before.inbox.has_fallen_behind
    and (result is none or every at in 0..after.inbox.notices.size() {
      identical(after.inbox.notices.get(at), before.inbox.notices.get(at + 1))
    })

  claim every other: ReaderId {
    other == reader or identical(@readers.get(other), (old @readers).get(other))
  }

  @readers.at_to_edit(reader).inbox.take_notice()
}

// Frees the articles that slow readers are keeping in memory, which ends their connections.
pub fn Wire.drop_slow_readers(edit self) {
  // A reader who loses anything is told so next.
  claim every reader: ReaderId {
    identical(@readers.get(reader), (old @readers).get(reader))
      or (@readers.get(reader) is some(row)
        and row.inbox.has_fallen_behind
        and row.inbox.notices.get(0) is some(:fell_behind))
  }

  for reader in @readers.keys_where((_, row) => row.inbox.backlog > @limits.backlog_when_short) {
    @readers.at_to_edit(reader).inbox.drop_backlog()
  }
}

pub fn Wire.unsent(self, oldest_kept: Int) -> Unsent {
  var unsent = Unsent { from: oldest_kept }
  for reader in @readers.keys() {
    row = @readers.at(reader)
    if row.inbox.last_taken is some(number) { unsent.taken.add(number) }
    if row.inbox.notices.first() is some(:offer(offer)) {
      unsent.from = min(unsent.from, offer.number)
    }

    // The wire doesn't know how far a catch-up has got.
    if row.role is :catching_up(_) | :replaced { return Unsent { from: 1 } }
  }

  unsent
}
