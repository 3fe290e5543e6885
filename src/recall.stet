// Indexes archived articles again, for all of the catch-ups together.
//
// Catch-ups take turns at that, so that together they need little more memory than the largest
// article. Each range of sizes has its own lane, so that small articles don't wait behind large
// ones. What one turn has indexed is shelved for every catch-up that comes to it soon.
import shared_state { SharedState, Table, Tx, Visitor }
import tasks
import server/listener
import ./archive { Archive, database }
import ./article { IndexedArticle }
import ./disk { Unreadable }
import ./protocol
import ./room
import ./shelves { Recalled, Shelf, indexing_cost }

// A turn indexes articles side by side up to this cost, or this many if there's the memory. One at
// a time would be slower than several publishers are.
const batch_cost = 64 << 10
const batch_size = 16

const called = tasks.Notify.new()

pub shared port Recalls = SharedState<Lanes>

table Lane | shelf: Shelf {
  small    | :small
  medium   | :medium
  large    | :large
}

fn lane_for(size: Size) -> Lane {
  if indexing_cost(size) <= batch_cost {
    :small
  } else if size <= 256 << 10 {
    :medium
  } else {
    :large
  }
}

data Request { ticket: Int, lane: Lane, number: Int }

pub type Lanes {
  tickets_issued: Int = 0,
  waiting: Table<Int, Request> = Table(),  // by ticket
  holders: Table<Lane, Int> = Table(),     // the ticket whose turn it is
  turns_taken: Table<Lane, Int> = Table(),
}

fn Lanes.visit_tables(edit self, edit visitor: Visitor) {
  @waiting.visit(edit visitor)
  @holders.visit(edit visitor)
  @turns_taken.visit(edit visitor)
}

pub fn new() -> SharedState<Lanes> { shared_state.new(Lanes {}, Lanes.visit_tables) }

// Those who were waiting for one of these articles no longer need a turn.
fn Lanes.call_served(edit self, edit tx: Tx, numbers: [Int]) {
  for ticket in @waiting.keys_where((_, it) => numbers.has(it.number)) { @call(edit tx, ticket) }
}

fn Lanes.call_expired(edit self, edit tx: Tx, oldest: Int) {
  for ticket in @waiting.keys_where((_, it) => it.number < oldest) { @call(edit tx, ticket) }
}

fn Lanes.call(edit self, edit tx: Tx, ticket: Int) {
  @waiting.remove(ticket)
  tx.wake_all(called.derive(ticket))
}

fn Lanes.join(edit self, edit tx: Tx, lane: Lane, number: Int) -> Int {
  @tickets_issued += 1
  ticket = @tickets_issued
  @waiting.put(ticket, Request { ticket, lane, number })
  if not @holders.has(lane) { @give_turn(edit tx, lane) }
  ticket
}

fn Lanes.leave(edit self, edit tx: Tx, lane: Lane, ticket: Int) {
  @waiting.remove(ticket)
  if @holders.get(lane) == ticket {
    @holders.remove(lane)
    @give_turn(edit tx, lane)
  }
}

// If turns just went round, a crowd at many places would index each article once for each place,
// and could be slower than the publishers. So they go to these three in rotation:
// - The rearmost, who reaches the others and takes them along.
// - The foremost, who has the least left to do.
// - Whoever has waited longest, so that nobody waits for good.
fn Lanes.give_turn(edit self, edit tx: Tx, lane: Lane) {
  taken = @turns_taken.get(lane) else 0
  requests = @waiting.keys_where((_, it) => it.lane == lane).map(ticket => @waiting.at(ticket))
  chosen = requests.min_by(it => [it.number, -it.number, it.ticket][taken % 3])?.ticket else return
  @turns_taken.put(lane, taken + 1)
  @holders.put(lane, chosen)
  @call(edit tx, chosen)
}

// A place in a lane, or its turn.
unique type Ticket { lane: Lane, id: Int } cleanup leave(lane, id)

fn leave(lane: Lane, ticket: Int) {
  shared_state.change(Recalls, (lanes, tx) => lanes.leave(edit tx, lane, ticket))
}

// Returns none if the article is no longer kept. The caller will want those up to `last` next.
pub fn recall(number: Int, last: Int) -> Frozen<IndexedArticle>? {
  if shelves.find(number) is some(article) { return article }
  saved = database.state()
  if number < saved.oldest { return none }

  // Damage to an article's size needn't cost its text.
  lane = disk.read(saved, archive => lane_for(archive.size_of(number))) catch Unreadable(_) {
    Lane.large
  }

  loop {
    if shelves.find(number) is some(article) { return article }
    id = shared_state.change(Recalls, (lanes, tx) => lanes.join(edit tx, lane, number))
    _ticket = Ticket { lane, id }
    is_called = called.derive(id)
      .wait_until(test: () => shared_state.read(Recalls, lanes => not lanes.waiting.has(id)))
    if not is_called { fail listener.EndReason.aborted }
    if shared_state.read(Recalls, lanes => lanes.holders.get(lane) == id) {
      return index_batch(lane, number, last)
    }

    if number < database.state().oldest { return none }
  }
}

// Returns the wanted article. Trouble with another is left for whoever comes to need it.
//
// If it expired during the wait, the turn goes to the oldest ones that are left, and everyone who's
// behind those is called. Otherwise they could each go on queuing for the next article to expire.
fn index_batch(lane: Lane, wanted: Int, last: Int) -> Frozen<IndexedArticle>? {
  saved = database.state()
  first = max(wanted, saved.oldest)
  max_cost = room.for_batch()
  count = disk.read(
    saved,
    archive => count_in_batch(archive, first, last, max_cost),
  ) catch Unreadable(_) {
    1
  }

  recalled = tasks
    .map_index(count, at => {
      if first + at == wanted { return index_again(wanted) }
      index_again(first + at) catch _ { none }
    })
    .filter_map(it => it)

  shelves.add(lane.shelf, recalled)
  numbers = recalled.map(it => it.number)
  oldest = database.state().oldest
  shared_state.change(Recalls, (lanes, tx) => {
    lanes.call_served(edit tx, numbers)
    lanes.call_expired(edit tx, oldest)
  })

  recalled.first_where(it => it.number == wanted)?.article
}

// Returns how many articles from `first` on fit in one turn, which always takes the first.
fn count_in_batch(archive: Archive, first: Int, last: Int, max_cost: Int) -> Int {
  size = archive.size_of(first)
  var count = 1, cost = indexing_cost(size)
  while first + count <= last {
    next_size = archive.size_of(first + count)
    cost += indexing_cost(next_size)
    fits = cost <= batch_cost or (count < batch_size and cost <= max_cost)
    if not fits or Int(lane_for(next_size)) > Int(lane_for(size)) { break }
    count += 1
  }

  count
}

fn index_again(number: Int) -> Recalled? {
  source = try disk.read(database.state(), archive => archive.article(number))
  Recalled {
    number,
    article: room.index_with_room(source) else fail protocol.full_for_article(number),
  }
}
