// Indexes archived articles again, for all of the catch-ups together.
//
// Catch-ups take turns at that, so that together they need little more memory than the largest
// article. Each range of sizes has its own lane, so that small articles don't wait behind large
// ones. What one turn has indexed serves every catch-up that comes to it soon.
import shared_state { SharedState, Table, Tx, Visitor }
import tasks
import server/listener
import ./archive { Archive, database }
import ./article { IndexedArticle }
import ./disk { Unreadable }
import ./protocol { CutOff }
import ./room

// A turn indexes this weight of articles side by side, or this many if there's the memory. One at a
// time would be slower than several publishers are.
const batch_weight = 64 << 10
const batch_size = 16

const shelf_weight = 4 * batch_weight

const called = tasks.Notify.new()

pub shared port Recalls = SharedState<Lanes>

type Lane = small | medium | large

// An article's size, and a little for the rest, so that empty ones add up too.
fn weight_of(size: Size) -> Int { size + 1024 }

fn lane_for(size: Size) -> Lane {
  if weight_of(size) <= batch_weight {
    :small
  } else if size <= 256 << 10 {
    :medium
  } else {
    :large
  }
}

data Recalled { number: Int, article: Frozen<IndexedArticle> }

data Request { ticket: Int, lane: Lane, number: Int }

// New articles have their own, so that they don't push out what a turn has just indexed.
type Shelf = of_lane(Lane) | published

pub type Lanes {
  shelves: Table<Shelf, List<Recalled>> = Table(),  // the latest to be indexed, oldest first
  tickets_issued: Int = 0,
  waiting: Table<Int, Request> = Table(),  // by ticket
  holders: Table<Lane, Int> = Table(),     // the ticket whose turn it is
  turns_taken: Table<Lane, Int> = Table(),
}

fn Lanes.visit_tables(edit self, edit visitor: Visitor) {
  @shelves.visit(edit visitor)
  @waiting.visit(edit visitor)
  @holders.visit(edit visitor)
  @turns_taken.visit(edit visitor)
}

pub fn new() -> SharedState<Lanes> { shared_state.new(Lanes {}, Lanes.visit_tables) }

fn Lanes.find(self, number: Int) -> Frozen<IndexedArticle>? {
  for name in [Shelf.of_lane(:small), :of_lane(:medium), :of_lane(:large), :published] {
    shelf = @shelves.get(name) else continue
    if shelf.last_where(recalled => recalled.number == number) is some(found) {
      return found.article
    }
  }

  none
}

// Those who were waiting for one of these articles no longer need a turn.
fn Lanes.shelve(edit self, edit tx: Tx, name: Shelf, batch: [Recalled]) {
  edit shelf = @shelves.get_or_insert(name, [])
  shelf.extend(batch)
  var excess = shelf.sum(recalled => weight_of(recalled.article.source.size())) - shelf_weight
  while excess > 0 and shelf.size > batch.size {
    excess -= weight_of(shelf.remove(0).article.source.size())
  }

  for ticket in @waiting.keys_where((_, it) => batch.any(added => added.number == it.number)) {
    @call(edit tx, ticket)
  }
}

fn Lanes.call_expired(edit self, edit tx: Tx, oldest: Int) {
  for ticket in @waiting.keys_where((_, it) => it.number < oldest) { @call(edit tx, ticket) }
}

fn Lanes.call(edit self, edit tx: Tx, ticket: Int) {
  @waiting.remove(ticket)
  tx.wake_all(called.derive(ticket))
}

fn Lanes.join(edit self, edit tx: Tx, lane: Lane, number: Int) -> Int {
  @tickets_issued += 1
  ticket = @tickets_issued
  @waiting.put(ticket, Request { ticket, lane, number })
  if not @holders.has(lane) { @give_turn(edit tx, lane) }
  ticket
}

fn Lanes.leave(edit self, edit tx: Tx, lane: Lane, ticket: Int) {
  @waiting.remove(ticket)
  if @holders.get(lane) == ticket {
    @holders.remove(lane)
    @give_turn(edit tx, lane)
  }
}

// If turns just went round, a crowd at many places would index each article once for each place,
// and could be slower than the publishers. So they go to these three in rotation:
// - The rearmost, who reaches the others and takes them along.
// - The foremost, who has the least left to do.
// - Whoever has waited longest, so that nobody waits for good.
fn Lanes.give_turn(edit self, edit tx: Tx, lane: Lane) {
  taken = @turns_taken.get(lane) else 0
  requests = @waiting.keys_where((_, it) => it.lane == lane).map(ticket => @waiting.at(ticket))
  chosen = requests.min_by(it => [it.number, -it.number, it.ticket][taken % 3])?.ticket else return
  @turns_taken.put(lane, taken + 1)
  @holders.put(lane, chosen)
  @call(edit tx, chosen)
}

pub fn clear_shelves() {
  shared_state.change(Recalls, (lanes, _) => { lanes.shelves = Table() })
}

// Saves a catch-up that's nearly done from indexing each new article again, which could keep it
// one step behind for good.
pub fn keep_new(number: Int, article: Frozen<IndexedArticle>) {
  shared_state.change(Recalls, (lanes, tx) => {
    lanes.shelve(edit tx, :published, [Recalled { number, article }])
  })
}

fn find(number: Int) -> Frozen<IndexedArticle>? {
  shared_state.read(Recalls, lanes => lanes.find(number))
}

// A place in a lane, or its turn.
unique type Ticket { lane: Lane, id: Int } cleanup leave(lane, id)

fn leave(lane: Lane, ticket: Int) {
  shared_state.change(Recalls, (lanes, tx) => lanes.leave(edit tx, lane, ticket))
}

// Returns none if the article is no longer kept. The caller will want those up to `last` next.
pub fn recall(number: Int, last: Int) -> Frozen<IndexedArticle>? {
  if find(number) is some(article) { return article }
  saved = database.state()
  if number < saved.oldest { return none }

  // Damage to an article's size needn't cost its text.
  lane = disk.read(saved, archive => lane_for(archive.size_of(number))) catch Unreadable(_) {
    Lane.large
  }

  loop {
    if find(number) is some(article) { return article }
    id = shared_state.change(Recalls, (lanes, tx) => lanes.join(edit tx, lane, number))
    _ticket = Ticket { lane, id }
    is_called = called.derive(id)
      .wait_until(test: () => shared_state.read(Recalls, lanes => not lanes.waiting.has(id)))
    if not is_called { fail listener.EndReason.aborted }
    if shared_state.read(Recalls, lanes => lanes.holders.get(lane) == id) {
      return index_batch(lane, number, last)
    }

    if number < database.state().oldest { return none }
  }
}

// Returns the wanted article. Trouble with another is left for whoever comes to need it.
//
// If it expired during the wait, the turn goes to the oldest ones that are left, and everyone who's
// behind those is called. Otherwise they could each go on queuing for the next article to expire.
fn index_batch(lane: Lane, wanted: Int, last: Int) -> Frozen<IndexedArticle>? {
  saved = database.state()
  first = max(wanted, saved.oldest)
  most_weight = room.for_batch()
  count = disk.read(
    saved,
    archive => count_in_batch(archive, first, last, most_weight),
  ) catch Unreadable(_) {
    1
  }

  recalled = tasks
    .map_index(count, at => {
      if first + at == wanted { return index_again(wanted) }
      index_again(first + at) catch _ { none }
    })
    .filter_map(it => it)

  oldest = database.state().oldest
  shared_state.change(Recalls, (lanes, tx) => {
    lanes.shelve(edit tx, :of_lane(lane), recalled)
    lanes.call_expired(edit tx, oldest)
  })

  recalled.first_where(it => it.number == wanted)?.article
}

// Returns how many articles from `first` on fit in one turn, which always takes the first.
fn count_in_batch(archive: Archive, first: Int, last: Int, most_weight: Int) -> Int {
  size = archive.size_of(first)
  var count = 1, weight = weight_of(size)
  while first + count <= last {
    next_size = archive.size_of(first + count)
    weight += weight_of(next_size)
    fits = weight <= batch_weight or (count < batch_size and weight <= most_weight)
    if not fits or Int(lane_for(next_size)) > Int(lane_for(size)) { break }
    count += 1
  }

  count
}

fn index_again(number: Int) -> Recalled? {
  source = try disk.read(database.state(), archive => archive.article(number))
  Recalled { number, article: room.index_with_room(source) else fail CutOff.full(number) }
}
