// PUBLISHERS=NAME:TOKEN,… [READERS=NAME:TOKEN,…] [DATA=FOLDER]
//   newswire --listen HOST:PORT [--keep N]
//
// Matches each published article against readers' standing searches. README.md has the protocol.

import cli
import net
import settings
import tasks
import server/config
import server/listener
import server/saved_state
import server/saved_state_disk
import ./archive { Retention, database }
import ./catch_up
import ./feed
import ./recall { Recalls }
import ./room { Pressure }
import ./search_budget { SearchBudget }
import ./shelves { Shelved }
import ./talk
import ./wire { Shared }

// The numbers that are noted for a catch-up are only taken by the step that's proved to skip none.
claim never uses wire.Wire.take_noted except [catch_up.Progress.skip_unwanted]

data Options is cli.Cli {
  listen: net.Address,   // where readers and publishers connect
  keep: Keep = 100_000,  // how many of the newest articles to keep for catching up
}

type Keep = Int where 1 <= it <= 100_000

// The exit code is 2 for a bad option or setting, and 1 for any other failure.
fn main() {
  Options { listen: address, keep } = cli.read<Options>("newswire")
  publishers = config.tokens_from_env("PUBLISHERS")
  readers = if settings.has("READERS") {
    config.tokens_from_env("READERS")
  } else {
    config.empty_tokens()
  }

  if readers.overlaps(publishers) { fail config.invalid("READERS", "has a publisher's token") }

  setup = talk.Setup { publishers, readers, retention: Retention { articles: keep } }
  with saved_state.Store = saved_state_disk.open(database),
      Shared = wire.new(SearchBudget(room.for_searches(), database.state().memory_of_searches())),
      Pressure = room.new(),
      Recalls = recall.new(),
      Shelved = shelves.new() {
    archive.trim(setup.retention)
    has_listened = database.upkeep().run(
      () => listener.serve(
        address.host,
        address.port,
        talk.options,
        port => Console.line("listening on {address.line_with_port(port)}"),
        connection => talk.handle_connection(edit connection, setup),
        talk.send_goodbye,
        background: feed.follow_archive,
      )
    )
    if not has_listened { tasks.quit(1) }
  }
}
