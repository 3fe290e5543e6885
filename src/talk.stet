// Handles one connection: it reads each command, runs it, and sends the reply.
import net
import shared_state
import tasks
import server/listener
import ./article { Article }
import ./protocol { Command, Message, Problem }
import ./wire { Shared }

pub const options: listener.Options = listener.Options {
  shutdown_timeout: 4s,
  limits: tasks.Limits { cpu: :per_slice(10s), memory: 256 << 20 },
  files_per_connection: 0,
}

pub fn handle_connection(edit connection: listener.Connection) {
  loop {
    connection.mark_idle()
    line = connection.read_line(protocol.max_line_size)
    reply = run(protocol.parse_command(line)) catch problem { Message.error(problem) }
    connection.send(reply.line())
    if ends_connection(reply) { return }
  }
}

// A client that sends something other than a command may be speaking another protocol.
fn ends_connection(reply: Message) -> Bool {
  reply is :error(problem) and problem.code is :bad_command
}

fn run(command: Command) -> Message fails Problem {
  match command {
    :publish(article) => publish(article)
  }

  :ok
}

fn publish(article: Article) fails Problem {
  if not shared_state.change(Shared, (state, _) => state.publish(article)) {
    fail Problem { code: :duplicate, message: "an article with that id was published already" }
  }
}

// The listener calls this whenever a connection ends, unless handle_connection returned normally.
pub fn send_goodbye(socket: net.Conn, reason: listener.EndReason) {
  problem = match reason {
    :full => Problem { code: :full, message: "the server is full" }
    :idle => Problem { code: :idle, message: "you were silent for too long" }
    :too_long => Problem { code: :too_long, message: "a line can be at most 1 MiB" }
    :draining => Problem { code: :shutting_down, message: "the server is shutting down" }
    :stopped(_) | :closed | :aborted => return
  }

  _ = Net.write(socket, Message.error(problem).line())
}
