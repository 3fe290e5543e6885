// Limits how many searches there are. src/search_budget.stet limits the memory that they take.
import shared_state { Table, Visitor }
import ./search_index { ReaderId }

// Why the wire refuses a search. `protocol.no_room_for_search` turns this into an answer.
pub type NoRoom = for_reader | for_address | on_server

pub data SearchLimits {
  per_reader: Size = 1000,
  per_address: Size = 50_000,  // so that one machine can't take them all
  in_all: Size = 250_000,      // This bounds the time that publishing takes.
}

// The archive counts the searches that are saved, and this counts the rest.
pub type Quotas {
  limits: SearchLimits,
  pub readonly of_guests: Size = 0,
  pub readonly by_address: Table<u64, Size> = Table(),  // the same searches
  reserved: Table<ReaderId, Bool> = Table(),            // those who are saving a new search
}

pub fn Quotas.new(limits: SearchLimits = SearchLimits {}) -> Quotas { Quotas { limits } }

pub fn Quotas.visit_tables(edit self, edit visitor: Visitor) {
  @by_address.visit(edit visitor)
  @reserved.visit(edit visitor)
}

// Fails unless there's a place for one more. A saved search counts toward no address.
pub fn Quotas.check(self, of_reader: Size, address: u64?, saved_in_all: Size) fails NoRoom {
  if of_reader >= @limits.per_reader { fail :for_reader }
  if address is some(key) and (@by_address.get(key) else 0) >= @limits.per_address {
    fail :for_address
  }

  if @of_guests + @reserved.size() + saved_in_all >= @limits.in_all { fail :on_server }
}

// Records that a guest has more searches, or with a negative change, fewer.
pub fn Quotas.count(edit self, address: u64, change: Int) {
  @of_guests += change
  edit from_address = @by_address.get_or_insert(address, 0)
  from_address += change
  if from_address == 0 { @by_address.remove(address) }
}

pub fn Quotas.reserve(edit self, reader: ReaderId, of_reader: Size, saved_in_all: Size)
    fails NoRoom {
  @check(of_reader, address: none, saved_in_all)
  @reserved.put(reader, true)
}

pub fn Quotas.release(edit self, reader: ReaderId) { @reserved.remove(reader) }
