// Turns an offer into a line, and writes lines to a connection.
import cores
import shared_state
import tasks
import server/listener
import ./delivery
import ./protocol { CutOff, Line }
import ./room
import ./wire { Offer, Shared }

const memory_per_sent_byte = 8  // to write an ordinary article as JSON
const max_matching_time = 10s   // for one reader and one article

// Every line goes out through here. A client that doesn't read keeps this line and its waiting
// articles in memory, so if a new article needs the room, the write fails and the connection ends.
pub fn send_line(edit connection: listener.Connection, line: Line) {
  claim write_line.calls.size <= 1
  claim if succeeds { write_line(line: line) returned _ }

  tasks.cancel_when(
    () => write_line(edit connection, line),
    () => {
      if tasks.sleep(room.stall_time) is :woke and room.wait_for_shortage() {
        shared_state.change(Shared, (state, _) => state.count_ended_stall())
      }
    },
  )
}

fn write_line(edit connection: listener.Connection, line: Line) {
  claim before listener.Connection.send(_, bytes) {
    line.parts().get(listener.Connection.send.calls.size) == bytes
  }

  claim if succeeds {
    listener.Connection.send never failed
      and listener.Connection.send.calls.size == line.parts().size
  }

  match line {
    :whole(text) => connection.send(text)
    :split(start, article, end) => {
      connection.send(start)
      connection.send(article.value)
      connection.send(end)
    }
  }

  connection.flush()
}

pub fn send_article(edit connection: listener.Connection, offer: Offer) {
  claim send_line.calls.size <= 1
  claim if succeeds {
    any line_for(matched) returned line {
      identical(matched, offer) and (line is not some(text) or send_line(line: text) returned _)
    }
  }

  wait_for_memory(edit connection, memory_per_sent_byte * offer.article.source.size())
  if match_off_core(offer) is some(line) { send_line(edit connection, line) }
}

// Each reader has its own copy of an article's line, so when memory is short they take turns.
fn wait_for_memory(edit connection: listener.Connection, bytes: Int) {
  if bytes <= 64 << 10 { return }  // The listener reserves nothing for these, so spare the task.
  tasks.cancel_when(
    () => connection.reserve_memory(bytes),
    () => {
      while tasks.sleep(room.time_between_tries) is :woke { room.report_shortage() }
    },
  )
}

// Runs `line_for` on a helper thread, while this core serves the other connections.
fn match_off_core(offer: Offer) -> Line? {
  // If matching is cut short, this fails. It never passes that off as an article that didn't match.
  claim if succeeds {
    any line_for(matched) returned line { identical(matched, offer) and line == result }
  }

  tasks.isolated(limits: tasks.Limits { cpu: :total(max_matching_time) }, () => {
    cores.compute(() => line_for(offer)) else fail listener.EndReason.aborted
  }) catch tasks.StopReport(report) {
    match report.reason {
      :cpu => fail CutOff.too_costly(offer.number)
      :memory => fail listener.EndReason.full
      :panic | :canceled | :shutdown => fail listener.EndReason.stopped(report.reason)
    }
  }
}

fn line_for(offer: Offer) -> Line? {
  claim (result is none)
    == every search in offer.searches { not search.query.is_satisfied_by(offer.article.value) }
  claim if result is some(line) { line.ends_with_article(offer.article.encoded.value) }

  article = offer.article.value
  protocol.article_line(try delivery.prepare(offer.number, article, offer.searches), article)
}
