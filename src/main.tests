// A scene runs the real main on a simulated network, disk and clock, so a wait takes no time and a
// race can be repeated. This file has the helpers that scenes share, and then the scenes about
// starting and stopping the server. The others are in scenes/, by topic.
import json
import server/rules
import server/scenarios { checkpoint, close, send_sigterm, start, wait, write_bytes }
import ./search { Search }
import ./syntax

with scenarios

pub const desk_token = "desk-0123456789abcdef"
pub const bureau_token = "bureau-0123456789abcdef"
pub const ann_token = "ann-0123456789abcdef"
pub const bob_token = "bob-0123456789abcdef"

// Starts the server, and logs a publisher in on the connection "desk".
pub fn with_server(scenario: fn()) {
  publishers = "PUBLISHERS=desk:{desk_token},bureau:{bureau_token}"
  readers = "READERS=ann:{ann_token},bob:{bob_token}"
  scenarios.run(main, settings: [publishers, readers, "--listen", "127.0.0.1:8090"], () => {
    login("desk")
    scenario()
  })
}

// Starts the server again, once it has ended.
pub fn restart(settings: [Text] = []) {
  start(settings)
  close("desk")
  login("desk")
}

pub fn keeping(count: Int) -> List<Text> { ["--listen", "127.0.0.1:8090", "--keep", "{count}"] }

// Sends text on the named connection, which stays open, and returns what arrives within a second.
pub fn send(connection: Str, text: Str) -> Text {
  write_bytes(connection, text, 1s).bytes().utf8_lossy()
}

// Sends text, and describes each message that arrives by its type or its error code. An article is
// described by its id and the names of its searches, and the end of the connection by "closed".
pub fn exchange(connection: Str, text: Str) -> List<Text> {
  reply = write_bytes(connection, text, 1s)
  messages = reply.bytes().utf8_lossy().lines().map(line => {
    message = json.parse(line)
    match message.at("type").text() {
      "error" => "{message.at("code").text()}"
      "article" => {
        names = message.at("searches").decode<List<Text>>()
        "{message.at("article").at("id").text()}: {names.join(" ")}"
      }
      "gap" => "gap {message.at("from").int()} to {message.at("to").int()}"
      other => "{other}"
    }
  })

  if reply.is_closed() { messages + ["closed"] } else { messages }
}

pub fn receive(connection: Str) -> List<Text> { exchange(connection, "") }

// Returns the numbers of the articles that have arrived.
pub fn numbers(reader: Str) -> List<Int> {
  send(reader, "").lines().map(line => json.parse(line).at("number").int())
}

pub fn login(connection: Str, token: Str = desk_token) {
  expect exchange(connection, "login {token}\n") == ["ok"]
}

pub fn publish_line(id: Str, headline: Str, body: Str = "") -> Text {
  "publish {json.object().put("id", id).put("headline", headline).put("body", body).finish()}\n"
}

pub fn publish(id: Str, headline: Str, body: Str = "") {
  expect exchange("desk", publish_line(id, headline, body)) == ["ok"]
}

pub fn watch(reader: Str, name: Str, query: Str) {
  expect exchange(reader, "watch {name} {query}\n") == ["ok"]
}

// Returns each of the reader's searches as its name and its query.
pub fn listed(connection: Str) -> List<Text> {
  reply = json.parse(send(connection, "list\n"))
  reply.at("searches").decode<List<Map<Text, Text>>>().map(search => search.values().join(" "))
}

pub fn sign_in(connection: Str, after: Int = 0, token: Str = ann_token) -> List<Text> {
  exchange(connection, "reader {token} {after}\n")
}

// Sends a command, and reads nothing.
pub fn send_and_stall(connection: Str, text: Str) {
  _ = write_bytes(connection, text, 0s)
  wait(1s)
}

// Signs Ann in to watch for oil, and publishes articles that are too large for her to leave unread.
pub fn miss_large_articles(count: Int) {
  expect sign_in("ann") == ["ok"]
  watch("ann", "oil", "oil")
  close("ann")
  for i in 1..=count { publish("{i}", "Oil", " ".repeat(100_000)) }
}

test "the server won't start with a token that's in both lists" {
  publishers = "PUBLISHERS=desk:{desk_token}"
  readers = "READERS=ann:{desk_token}"
  scenarios.run(main, autostart: false, settings: [publishers, readers], () => {
    expect scenarios.start_command("--listen 127.0.0.1:8090").wait_for_exit(5s) == 2
  })
}

test "--keep takes 1 to 100,000" {
  keep = each("0", "100001", "-1", "all")
  scenarios.run(main, autostart: false, settings: ["PUBLISHERS=desk:{desk_token}"], () => {
    expect scenarios.start_command("--listen 127.0.0.1:8090 --keep {keep}").wait_for_exit(5s) == 2
  })
}

test "a shutdown doesn't wait for an idle client" {
  with_server(() => {
    expect exchange("desk", publish_line("1", "Rates rise")) == ["ok"]
    since = checkpoint()
    send_sigterm()
    expect since.exit_codes() == [0]
    elapsed_ms = checkpoint().at - since.at
    expect elapsed_ms < 1000
    expect receive("desk") == ["shutting_down", "closed"]
  })
}

// Saves two of Ann's searches, as a build that still took them would have.
fn old_build(_program: Str) -> u8 {
  with saved_state.Store = saved_state_disk.open_in(database, "data") catch _ { return 1 } {
    for (name, text, reading) in [("a", "oil~2", `"oil 2"`), ("b", `"bank*"`, "bank")] {
      search = Frozen.of(Search(name, text, syntax.parse(reading) catch _ { panic("it's valid") }))
      database.change(
        rules.no_caller(),
        (saved, _) => saved.set_search("ann", name, search),
      ) catch _ {
        return 1
      }
    }
  }

  0
}

test "a saved search that would now be refused is still listed and matched" {
  settings = ["PUBLISHERS=desk:{desk_token}", "READERS=ann:{ann_token}"]
  scenarios.run(main, autostart: false, settings: settings, other_programs: old_build, () => {
    expect scenarios.run_command("", program: "old").exit_code == 0
    start(keeping(100))
    login("desk")
    publish("1", "Oil 2 bank")
    expect sign_in("ann") == ["ok", "1: a b"]
    expect listed("ann") == ["a oil~2", `b "bank*"`]
    publish("2", "Bank holiday")
    expect exchange("ann", "unwatch b\n" + `watch b "bank*"` + "\n") == ["2: b", "ok", "bad_search"]
    expect sign_in("again") == ["ok", "1: a b", "2: b"]
  })
}
