// PUBLISHERS=NAME:TOKEN,… newswire --listen HOST:PORT
//
// Matches each published article against readers' standing searches. README.md has the protocol.

import cli
import net
import tasks
import server/config
import server/listener
import ./talk
import ./wire { Shared }

data Options is cli.Cli {
  listen: net.Address,  // where readers and publishers connect
}

// The exit code is 2 for a bad option or setting, and 1 for any other failure.
fn main() {
  Options { listen: address } = cli.read<Options>("newswire")
  publishers = config.tokens_from_env("PUBLISHERS")
  with Shared = wire.new() {
    has_listened = listener.serve(
      address.host,
      address.port,
      talk.options,
      port => Console.line("listening on {address.line_with_port(port)}"),
      connection => talk.handle_connection(edit connection, publishers),
      talk.send_goodbye,
    )
    if not has_listened { tasks.quit(1) }
  }
}
