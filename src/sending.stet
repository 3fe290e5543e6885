// Turns an offer into a line, and writes lines to a connection.
import cores
import tasks
import server/listener
import ./archive { database }
import ./delivery
import ./inbox { Offer }
import ./numbers { NumberRange }
import ./protocol { CutOff, Line, Message }
import ./room

const memory_per_sent_byte = 8      // to write an ordinary article as JSON
const memory_per_occurrence = 1024  // to mark it, with its context
const max_matching_time = 10s       // for one reader and one article
const max_matching_memory = 256 << 20
const max_unreserved = 64 << 10  // The listener reserves nothing for so little.
const piece_size = 64 << 10

// Every line goes out through here.
pub fn send_line(edit connection: listener.Connection, line: Line) {
  claim before send_bytes(_, bytes) { line.parts().get(send_bytes.calls.size) == bytes }
  claim if succeeds {
    send_bytes never failed and send_bytes.calls.size == line.parts().size
  }

  match line {
    :whole(text) => send_bytes(edit connection, text.bytes)
    :split(start, article, end) => {
      send_bytes(edit connection, start.bytes)
      send_bytes(edit connection, article.value.bytes)
      send_bytes(edit connection, end.bytes)
    }
  }
}

// Sending in pieces tells a client that has stalled from one that's reading a long line.
fn send_bytes(edit connection: listener.Connection, bytes: [u8]) {
  // Each byte is sent once, and in order.
  claim before send_piece(_, piece) {
    piece == bytes[send_piece.calls.size * piece_size..].first_items(piece_size)
  }

  claim if succeeds {
    send_piece never failed and send_piece.calls.size == bytes.size.ceil_div(piece_size)
  }

  for done in 0..bytes.size.ceil_div(piece_size) {
    send_piece(edit connection, bytes[done * piece_size..].first_items(piece_size))
  }
}

// A client that doesn't read keeps its line and its waiting articles in memory, so if the room is
// needed, the write fails and the connection ends.
fn send_piece(edit connection: listener.Connection, piece: [u8]) {
  claim listener.Connection.send.calls.size <= 1
  claim if succeeds { listener.Connection.send(bytes: piece) returned _ }

  tasks.cancel_when(() => {
    connection.send(piece)
    connection.flush()
  }, room.wait_to_end_stall)
}

// The offer is dropped before the write, since its index is many times the size of its line.
pub fn send_article(edit connection: listener.Connection, take offer: Offer) {
  claim send_line.calls.size <= 1
  claim if succeeds {
    send_gap(number: old offer.number) returned _ or any line_for(matched) returned line {
      identical(matched, old offer)
        and (line is not some(text) or send_line(line: text.value) returned _)
    }
  }

  // Only a withdrawn article gives way to a gap.
  claim before send_gap(_, _) { last is_withdrawn(old offer.number) returned true }

  // Nothing else is written unless the article still stood once it had been prepared.
  claim before send_line(_, line) {
    line == gap_line(old offer.number)
      or (prepare returned _
        and after prepare(_, _) returned _ { is_withdrawn(old offer.number) returned false })
  }

  number = offer.number
  prepared = prepare(edit connection, offer) catch CutOff(cut_off) {
    if not is_withdrawn(number) { fail cut_off }
    return send_gap(edit connection, number)
  }

  line = prepared else return

  // It can be withdrawn during any wait, so there must be none between this test and the write.
  if is_withdrawn(number) { return send_gap(edit connection, number) }
  send_line(edit connection, line.value)
}

fn is_withdrawn(number: Int) -> Bool {
  claim last archive.Archive.is_withdrawn(number: number) returned answer and result == answer

  database.state().is_withdrawn(number)
}

fn send_gap(edit connection: listener.Connection, number: Int) {
  send_line(edit connection, gap_line(number))
}

fn gap_line(number: Int) -> Line { Message.gap(NumberRange { from: number, to: number }).line() }

// Returns none if the article doesn't match.
fn prepare(edit connection: listener.Connection, take offer: Offer) -> Frozen<Line>? {
  wait_for_memory(edit connection, memory_to_match(offer)) catch :full {
    fail protocol.full_for_article(offer.number)
  }

  match_off_core(offer)
}

// A reader with few marks needs next to nothing, and so never waits behind those with many.
fn memory_to_match(offer: Offer) -> Int {
  most = memory_per_sent_byte * offer.article.source.size()
  if most <= max_unreserved { return most }

  var bytes = 0
  for search in offer.searches {
    bytes += memory_per_occurrence * search.query.count_words_in(offer.article.value)
    if bytes >= most { return most }
  }

  bytes
}

// Each reader has excerpts of its own, so when memory is short they take turns.
fn wait_for_memory(edit connection: listener.Connection, bytes: Int) {
  if bytes <= max_unreserved { return }
  tasks.cancel_when(
    () => connection.reserve_memory(bytes),
    () => {
      while tasks.sleep(room.time_between_tries) is :woke { room.report_shortage() }
    },
  )
}

// Runs `line_for` on a helper thread, while this core serves the other connections.
fn match_off_core(take offer: Offer) -> Frozen<Line>? {
  // If matching is cut short, this fails. It never passes that off as an article that didn't match.
  claim if succeeds {
    any line_for(matched) returned line { identical(matched, old offer) and line == result }
  }

  matched = room.retry(() => try_to_match(offer)) else fail protocol.full_for_article(offer.number)
  matched.line
}

data Matched { line: Frozen<Line>? }

// Returns none if the server has no room for the work.
fn try_to_match(offer: Offer) -> Matched? {
  limits = tasks.Limits { cpu: :total(max_matching_time), memory: max_matching_memory }
  tasks.isolated(limits: limits, () => {
    some(
      cores.compute(() => Matched { line: line_for(offer) }) else fail listener.EndReason.aborted
    )
  }) catch tasks.StopReport(report) {
    match report.reason {
      :cpu => fail CutOff.too_costly(offer.number)
      :memory => none
      :panic | :canceled | :shutdown => fail listener.EndReason.stopped(report.reason)
    }
  }
}

fn line_for(offer: Offer) -> Frozen<Line>? {
  claim (result is none)
    == every search in offer.searches { not search.query.is_satisfied_by(offer.article.value) }
  claim if result is some(line) { line.ends_with_article(offer.article.encoded.value) }

  article = offer.article.value
  Frozen.of(
    protocol.article_line(try delivery.prepare(offer.number, article, offer.searches), article)
  )
}
