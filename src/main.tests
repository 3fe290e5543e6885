// These tests run the real main on a simulated network and clock, so a wait takes no time and a
// race can be repeated.
import json
import tasks
import server/scenarios { checkpoint, send_sigterm, wait, write_bytes }

with scenarios

const desk_token = "desk-0123456789abcdef"
const bureau_token = "bureau-0123456789abcdef"

// Starts the server, and logs a publisher in on the connection "desk".
fn with_server(scenario: fn()) {
  publishers = "PUBLISHERS=desk:{desk_token},bureau:{bureau_token}"
  scenarios.run(main, settings: [publishers, "--listen", "127.0.0.1:8090"], () => {
    login("desk")
    scenario()
  })
}

fn login(connection: Str, token: Str = desk_token) {
  expect exchange(connection, "login {token}\n") == ["ok"]
}

// Sends text on the named connection, which stays open, and returns what arrives within a second.
fn send(connection: Str, text: Str) -> Text {
  write_bytes(connection, text, 1s).bytes().utf8_lossy()
}

// Sends text, and describes each message that arrives by its type or its error code.
fn exchange(connection: Str, text: Str) -> List<Text> {
  send(connection, text).lines().map(line => {
    message = json.parse(line)
    match message.at("type").text() {
      "error" => "{message.at("code").text()}"
      other => "{other}"
    }
  })
}

fn receive(connection: Str) -> List<Text> { exchange(connection, "") }

fn publish_line(id: Str, headline: Str, body: Str = "") -> Text {
  "publish {json.object().put("id", id).put("headline", headline).put("body", body).finish()}\n"
}

test "an article is accepted once" {
  with_server(() => {
    expect send("desk", publish_line("1", "Rates rise")) == `{"type":"ok"}` + "\n"
    expect exchange("desk", publish_line("1", "Rates rise")) == ["duplicate"]
    expect exchange("desk", publish_line("2", "Rates rise")) == ["ok"]
  })
}

test "of the copies of an article that arrive at once, one is accepted" {
  with_server(() => {
    for i in 0..3 { login("desk-{i}") }
    line = publish_line("1", "Rates rise")
    replies = simulate(only: [], () => tasks.map_index(3, i => exchange("desk-{i}", line)))
    expect replies.flat_map(reply => reply).sorted() == ["duplicate", "duplicate", "ok"]
  })
}

test "each publisher has ids of its own" {
  with_server(() => {
    login("bureau", bureau_token)
    expect exchange("desk", publish_line("1", "Rates rise")) == ["ok"]
    expect exchange("bureau", publish_line("1", "Storm nears")) == ["ok"]
  })
}

test "publishing takes a token" {
  with_server(() => {
    expect exchange("stranger", publish_line("1", "Hoax")) == ["not_publisher"]
    expect exchange("stranger", "login guess\n" + publish_line("1", "Hoax")) == ["bad_token"]
    expect exchange("other", "login\n" + publish_line("1", "Hoax")) == ["bad_token"]
  })
}

test "a malformed article is refused, and the connection goes on" {
  with_server(() => {
    for article in [
      "",
      "Rates rise",
      `{"id":"1","headline":"No body"}`,
      `{"id":"","headline":"","body":""}`,
      `{"id":"1","headline":"","body":"","byline":"Ann"}`,
    ] {
      expect exchange("desk", "publish {article}\n") == ["bad_article"]
    }

    expect exchange("desk", publish_line("1", "")) == ["ok"]
  })
}

test "a line that isn't a command ends the connection" {
  line = each<List<u8>>(copy "hello\n".bytes, ['\n'], [255, '\n'])
  with_server(() => {
    reply = write_bytes("stranger", concat([line, publish_line("1", "Rates rise")]), 1s)
    expect json.parse(reply.bytes()).at("code").text() == "bad_command"
    expect reply.is_closed()
  })
}

test "a line that's too long ends the connection" {
  with_server(() => {
    expect exchange("desk", publish_line("1", "x".repeat(1 << 20))) == ["too_long"]
  })
}

test "a silent client is dropped, unless it's a publisher" {
  with_server(() => {
    expect receive("visitor").is_empty()
    wait(61s)
    expect receive("visitor") == ["idle"]
    expect exchange("desk", publish_line("1", "Rates rise")) == ["ok"]
  })
}

test "a shutdown doesn't wait for an idle client" {
  with_server(() => {
    expect exchange("desk", publish_line("1", "Rates rise")) == ["ok"]
    since = checkpoint()
    send_sigterm()
    expect since.exit_codes() == [0]
    elapsed_ms = checkpoint().at - since.at
    expect elapsed_ms < 1000
    expect receive("desk") == ["shutting_down"]
  })
}
