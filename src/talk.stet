// Handles one connection: it reads each command, runs it, and sends the reply.
import net
import shared_state
import tasks
import server/auth_throttle
import server/config
import server/listener
import ./article { Article }
import ./protocol { Command, Message, Problem }
import ./wire { Shared }

pub const options: listener.Options = listener.Options {
  read_timeout: 60s,
  shutdown_timeout: 4s,
  limits: tasks.Limits { cpu: :per_slice(10s), memory: 256 << 20 },
  files_per_connection: 0,
}

type Session {
  socket: net.ConnId,
  publisher: Text? = none,  // who has logged in
}

pub fn handle_connection(edit connection: listener.Connection, publishers: config.Tokens) {
  var session = Session { socket: connection.socket }
  loop {
    connection.idle_timeout = session.idle_timeout()
    connection.mark_idle()
    line = connection.read_line(protocol.max_line_size)
    reply = session.run(protocol.parse_command(line), publishers) catch problem {
      Message.error(problem)
    }

    connection.send(reply.line())
    if ends_connection(reply) { return }
  }
}

// A publisher may have no news for hours. TCP keepalive drops one that has gone.
fn Session.idle_timeout(self) -> Duration {
  if @publisher is none { options.idle_timeout } else { forever }
}

// Such a client may be speaking another protocol, or guessing tokens.
fn ends_connection(reply: Message) -> Bool {
  reply is :error(problem) and problem.code is :bad_command | :bad_token | :try_later
}

fn Session.run(edit self, command: Command, publishers: config.Tokens) -> Message fails Problem {
  match command {
    :login(token) => @login(token, publishers)
    :publish(article) => @publish(article)
  }

  :ok
}

fn Session.login(edit self, token: Str, publishers: config.Tokens) fails Problem {
  match auth_throttle.verify_token_text(@socket, token, publishers) {
    :valid(name) => @publisher = name
    :invalid => fail Problem { code: :bad_token, message: "that isn't a publisher's token" }
    :try_later => fail Problem { code: :try_later, message: "too many wrong tokens were tried" }
  }
}

fn Session.publish(self, article: Article) fails Problem {
  publisher = @publisher else fail Problem { code: :not_publisher, message: "log in to publish" }
  if not shared_state.change(Shared, (state, _) => state.publish(publisher, article)) {
    fail Problem { code: :duplicate, message: "an article with that id was published already" }
  }
}

// The listener calls this whenever a connection ends, unless handle_connection returned normally.
pub fn send_goodbye(socket: net.Conn, reason: listener.EndReason) {
  problem = match reason {
    :full => Problem { code: :full, message: "the server is full" }
    :idle => Problem { code: :idle, message: "you were silent for too long" }
    :too_long => Problem { code: :too_long, message: "a line can be at most 1 MiB" }
    :draining => Problem { code: :shutting_down, message: "the server is shutting down" }
    :stopped(_) | :closed | :aborted => return
  }

  _ = Net.write(socket, Message.error(problem).line())
}
