// These tests run the real main on a simulated network and clock, so a wait takes no time and a
// race can be repeated.
import json
import net
import tasks
import server/rules
import server/scenarios {
  checkpoint, close, kill, power_loss, send_sigterm, set_disk_fault, start, wait, write_bytes,
}
import ./search { Search }
import ./syntax

with scenarios

const desk_token = "desk-0123456789abcdef"
const bureau_token = "bureau-0123456789abcdef"
const ann_token = "ann-0123456789abcdef"
const bob_token = "bob-0123456789abcdef"

// Starts the server, and logs a publisher in on the connection "desk".
fn with_server(scenario: fn()) {
  publishers = "PUBLISHERS=desk:{desk_token},bureau:{bureau_token}"
  readers = "READERS=ann:{ann_token},bob:{bob_token}"
  scenarios.run(main, settings: [publishers, readers, "--listen", "127.0.0.1:8090"], () => {
    login("desk")
    scenario()
  })
}

fn login(connection: Str, token: Str = desk_token) {
  expect exchange(connection, "login {token}\n") == ["ok"]
}

// Sends text on the named connection, which stays open, and returns what arrives within a second.
fn send(connection: Str, text: Str) -> Text {
  write_bytes(connection, text, 1s).bytes().utf8_lossy()
}

// Sends text, and describes each message that arrives by its type or its error code. An article is
// described by its id and the names of its searches, and the end of the connection by "closed".
fn exchange(connection: Str, text: Str) -> List<Text> {
  reply = write_bytes(connection, text, 1s)
  messages = reply.bytes().utf8_lossy().lines().map(line => {
    message = json.parse(line)
    match message.at("type").text() {
      "error" => "{message.at("code").text()}"
      "article" => {
        names = message.at("searches").decode<List<Text>>()
        "{message.at("article").at("id").text()}: {names.join(" ")}"
      }
      "gap" => "gap {message.at("from").int()} to {message.at("to").int()}"
      other => "{other}"
    }
  })

  if reply.is_closed() { messages + ["closed"] } else { messages }
}

fn receive(connection: Str) -> List<Text> { exchange(connection, "") }

fn publish_line(id: Str, headline: Str, body: Str = "") -> Text {
  "publish {json.object().put("id", id).put("headline", headline).put("body", body).finish()}\n"
}

fn publish(id: Str, headline: Str, body: Str = "") {
  expect exchange("desk", publish_line(id, headline, body)) == ["ok"]
}

fn watch(reader: Str, name: Str, query: Str) {
  expect exchange(reader, "watch {name} {query}\n") == ["ok"]
}

test "an article comes with marked excerpts, whose offsets count characters" {
  with_server(() => {
    watch("ann", "bank", `"central bank"`)
    publish("1", "Rates rise", "Zürich 🎉\nThe Central Bank acted.")
    expect send("ann", "")
      == [
        `{"type":"article","number":1,"searches":["bank"],`,
        `"excerpts":[{"field":"body","start":9,"end":32,`,
        `"html":"The <mark>Central Bank</mark> acted.",`,
        `"marks":[{"start":13,"end":25,"searches":["bank"]}]}],"has_every_mark":true,`,
        `"article":{"id":"1","headline":"Rates rise","body":"Zürich 🎉\nThe Central Bank acted."}}`,
        "\n",
      ].join("")
  })
}

test "an article of any size arrives whole, on one line" {
  body = "é\"\n".repeat(each(0, 2000, 3000, 100_000))
  with_server(() => {
    watch("ann", "oil", "oil")
    publish("1", "Oil", body)
    received = send("ann", "")
    expect received.count("\n") == 1 and received.ends_with("\n")
    expect json.parse(received).at("article").at("body").text() == body
  })
}

test "each reader gets an article once, with all of its own matching searches" {
  with_server(() => {
    watch("ann", "rates", "rates")
    watch("ann", "bank", `"central bank"`)
    watch("ann", "same", "rates")
    watch("ann", "not-up", "rates -rise")
    watch("bo", "rates", "headline:bank")
    watch("bo", "mine", "near/1(rates bank)")
    watch("cy", "rates", `"bank central"`)
    publish("1", "Rates rise", "The central bank raised rates.\nRates last rose in May.")
    publish("2", "Storm nears")
    expect exchange("desk", publish_line("1", "Rates rise")) == ["duplicate"]

    expect receive("ann") == ["1: bank rates same"]
    expect receive("bo") == ["1: mine"]
    expect receive("cy").is_empty()
  })
}

test "a search can be replaced and removed, by its owner alone" {
  with_server(() => {
    watch("ann", "fuel", "oil")
    watch("ann", "fuel", "gas")
    expect exchange("bo", "unwatch fuel\n") == ["no_such_search"]
    expect exchange("ann", "watch fuel -gas\nwatch b@d gas\n") == ["bad_search", "bad_search"]
    publish("1", "Oil")
    publish("2", "Gas")
    expect exchange("ann", "unwatch fuel\nunwatch fuel\n") == ["2: fuel", "ok", "no_such_search"]
    publish("3", "Gas")
    expect receive("ann").is_empty()
  })
}

test "other engines' syntax is refused, and leaves my search as it was" {
  with_server(() => {
    watch("ann", "q", "oil")
    for query in ["oil~2", "oil~", "oil^2"] {
      expect exchange("ann", "watch q {query}\n") == ["bad_search"]
    }

    for query in ["oil w/5 gas", "oil PRE/3 gas"] {
      reply = send("ann", "watch q {query}\n")
      expect reply.contains(`"code":"bad_search"`) and reply.contains("near/5(oil price)")
    }

    for query in ["bank*", `"bank*"`, `near/5(oil "price cap*")`] {
      reply = send("ann", "watch q {query}\n")
      expect reply.contains(`"code":"bad_search"`) and reply.contains("no wildcards")
      expect not reply.contains("quote")
    }

    expect listed("ann") == ["q oil"]
    for i, query in [`"oil w/5 gas"`, `"10^2"`, "w/o", "9/11", "S&P/ASX", `"who?"`] {
      watch("ann", "q", query)
      publish("{i}", "Who said oil w/5 gas, 10^2, w/o 9/11 and S&P/ASX?")
      expect receive("ann") == ["{i}: q"]
    }
  })
}

test "list shows my searches in ASCII order, as I typed them" {
  with_server(() => {
    expect send("ann", "list\n") == `{"type":"searches","searches":[]}` + "\n"
    for name in ["b", "a10", "_", "Z", "a9", "gone"] { watch("ann", name, "gas") }
    expect exchange("ann", "watch b  Oil  -“Olive” \nwatch Z -gas\nunwatch gone\n")
      == ["ok", "bad_search", "ok"]
    watch("bo", "mine", "coal")
    expect send("ann", "list\n")
      == [
        `{"type":"searches","searches":[{"name":"Z","query":"gas"},{"name":"_","query":"gas"},`,
        `{"name":"a10","query":"gas"},{"name":"a9","query":"gas"},`,
        `{"name":"b","query":"Oil  -“Olive”"}]}`,
        "\n",
      ].join("")
    expect exchange("ann", "list bo\n") == ["bad_command", "closed"]
  })
}

// Returns every byte that a reader and a publisher are sent, in a visit that tries each command.
fn visit(reader: Str, publisher: Str) -> List<Text> {
  [
    send(reader, "unwatch merger\nwatch merger acme\nwatch deal bid\nwatch bad -acme\nlist\n"),
    send(
      publisher,
      publish_line("1", "Acme bid", "Acme buys Zenith") + publish_line("2", "Zenith"),
    ),
    send(publisher, publish_line("1", "Again")),
    send(reader, "unwatch merger\nunwatch deal\nunwatch secret\n"),
  ]
}

test "nothing that others are sent depends on my searches, and they can't change them" {
  with_server(() => {
    alone = visit("bo", "desk")
    expect alone[3].contains(`"searches":["deal","merger"]`)

    watch("ann", "merger", "acme")
    watch("ann", "secret", "zenith")
    login("bureau", bureau_token)
    renumbered = alone.map(text => text.replace(`"number":1,`, `"number":3,`))
    expect visit("cy", "bureau") == renumbered
    close("cy")
    publish("3", "Acme and Zenith")
    expect receive("ann") == ["1: merger secret", "2: secret", "3: merger secret"]
  })
}

test "a reader's 1,001st search is refused, and the rest go on" {
  set_time_limit(120s)
  with_server(() => {
    if each(false, true) { expect sign_in("ann") == ["ok"] }
    watches = List.filled_by(1000, i => "watch s{i} word{i}\n").join("")
    replies = exchange("ann", watches)
    wait(10s)  // Saved searches take a while.
    expect replies + receive("ann") == List.filled_by(1000, _ => copy "ok")
    expect exchange("ann", "watch extra oil\nwatch s0 gas\n") == ["too_many_searches", "ok"]
    publish("1", "Oil, gas and word999")
    expect receive("ann") == ["1: s0 s999"]
  })
}

test "a reader can wait all day, and its searches end with its connection" {
  with_server(() => {
    watch("ann", "oil", "oil")
    wait(24h)
    publish("1", "Oil")
    expect receive("ann") == ["1: oil"]

    close("ann")
    watch("ann", "gas", "gas")
    publish("2", "Oil and gas")
    expect receive("ann") == ["2: gas"]
  })
}

test "articles arrive while a reader is partway through a command" {
  with_server(() => {
    watch("ann", "oil", "oil")
    expect send("ann", "watch gas g") == ""
    publish("1", "Oil")
    expect receive("ann") == ["1: oil"]
    expect exchange("ann", "as\n") == ["ok"]
  })
}

test "a reader who stalls holds up nobody, and is told where its articles stop" {
  set_time_limit(120s)
  with_server(() => {
    for reader in ["stalled", "ann"] { watch(reader, "oil", "oil") }
    body = " ".repeat(1_000_000)
    for i in 0..20 {
      publish("{i}", "Oil", body)
      expect receive("ann") == ["{i}: oil"]
    }

    // One article was on its way, and 16 more fit in the backlog.
    expect receive("stalled") == List.filled_by(17, i => "{i}: oil") + ["fell_behind", "closed"]
  })
}

test "with several publishers at once, readers get every article in the same order" {
  with_server(() => {
    for i in 0..3 { login("desk-{i}") }
    for reader in ["ann", "bo"] { watch(reader, "oil", "oil") }
    _ = simulate(only: [], () => tasks.map_index(3, i => {
      send("desk-{i}", publish_line("{i}", "Oil"))
    }))

    received = receive("ann")
    expect received.sorted() == ["0: oil", "1: oil", "2: oil"]
    expect receive("bo") == received
  })
}

test "an article that races with a change of searches is on the right side of the reply" {
  with_server(() => {
    if each(false, true) { expect sign_in("ann") == ["ok"] }
    watch("ann", "a", "oil")
    replies = simulate(only: [], () => tasks.map_index(2, i => {
      if i == 0 { return exchange("ann", "watch b oil\nunwatch a\n") }
      exchange("desk", publish_line("1", "Oil"))
    }))

    received = (replies[0] + receive("ann")).join(", ")
    expect received is "1: a, ok, ok" | "ok, 1: a b, ok" | "ok, ok, 1: b"
  })
}

test "an article is accepted once" {
  with_server(() => {
    expect send("desk", publish_line("1", "Rates rise")) == `{"type":"ok"}` + "\n"
    expect exchange("desk", publish_line("1", "Rates rise")) == ["duplicate"]
    expect exchange("desk", publish_line("2", "Rates rise")) == ["ok"]
  })
}

test "of the copies of an article that arrive at once, one is accepted" {
  with_server(() => {
    for i in 0..3 { login("desk-{i}") }
    line = publish_line("1", "Rates rise")
    replies = simulate(only: [], () => tasks.map_index(3, i => exchange("desk-{i}", line)))
    expect replies.flat_map(reply => reply).sorted() == ["duplicate", "duplicate", "ok"]
  })
}

test "each publisher has ids of its own" {
  with_server(() => {
    login("bureau", bureau_token)
    expect exchange("desk", publish_line("1", "Rates rise")) == ["ok"]
    expect exchange("bureau", publish_line("1", "Storm nears")) == ["ok"]
  })
}

// Starts the server again, once it has ended.
fn restart(settings: [Text] = []) {
  start(settings)
  close("desk")
  login("desk")
}

// Returns the numbers of the articles that have arrived.
fn numbers(reader: Str) -> List<Int> {
  send(reader, "").lines().map(line => json.parse(line).at("number").int())
}

test "numbers and ids carry on across publishers and restarts" {
  with_server(() => {
    watch("ann", "oil", "oil")
    login("bureau", bureau_token)
    publish("a", "Oil")
    publish("b", "Gas")
    expect exchange("desk", publish_line("a", "Oil")) == ["duplicate"]
    expect exchange("bureau", publish_line("a", "Oil")) == ["ok"]
    expect numbers("ann") == [1, 3]

    match each(0..3) {
      0 => kill()
      1 => power_loss()
      else => send_sigterm()
    }

    restart()
    watch("bo", "oil", "oil")
    expect exchange("desk", publish_line("b", "Oil")) == ["duplicate"]
    publish("c", "Oil")
    expect numbers("bo") == [4]
  })
}

test "an article is neither answered nor delivered before it's saved" {
  with_server(() => {
    watch("ann", "oil", "oil")
    set_disk_fault(:slow(5s))
    expect exchange("desk", publish_line("1", "Oil")).is_empty()
    expect receive("ann").is_empty()
    wait(20s)
    expect receive("desk") == ["ok"]
    expect receive("ann") == ["1: oil"]
  })
}

test "an article that the disk has no room for is refused, and takes no number" {
  with_server(() => {
    watch("ann", "oil", "oil")
    set_disk_fault(:full)
    expect exchange("desk", publish_line("1", "Oil")) == ["full"]
    set_disk_fault(:ok)
    wait(1m)
    publish("1", "Oil")
    expect numbers("ann") == [1]
  })
}

test "if the disk fails, the publisher gets no answer, and can send the article again" {
  with_server(() => {
    watch("ann", "oil", "oil")
    set_disk_fault(:error)
    expect exchange("desk", publish_line("1", "Oil")) == ["closed"]
    expect receive("ann").is_empty()
    set_disk_fault(:ok)
    wait(5m)
    login("again")
    expect exchange("again", publish_line("1", "Oil")) == ["ok"]
    expect numbers("ann") == [1]
  })
}

test "publishing takes a token" {
  with_server(() => {
    expect exchange("stranger", publish_line("1", "Hoax")) == ["not_publisher"]
    expect exchange("stranger", "login guess\n" + publish_line("1", "Hoax"))
      == ["bad_token", "closed"]
    expect exchange("other", "login\n" + publish_line("1", "Hoax")) == ["bad_token", "closed"]
  })
}

test "a client that keeps guessing is told to try later, and its connection ends" {
  with_server(() => {
    // Only a public address is limited, and a scene's are all local.
    stranger = net.PeerKey { network: 7, subnet: 7, is_public: true }
    var replies = List<List<Text>>()
    for i in 0..40 {
      watch("guess-{i}", "oil", "oil")
      Net.peer_key.answer_next(stranger)
      replies.push(exchange("guess-{i}", "login guess\nwatch gas gas\n"))
    }

    expect Set.of(replies).keys() == [["bad_token", "closed"], ["try_later", "closed"]]
  })
}

test "a malformed article is refused, and the connection goes on" {
  with_server(() => {
    for article in [
      "",
      "Rates rise",
      `{"id":"1","headline":"No body"}`,
      `{"id":"","headline":"","body":""}`,
      `{"id":"1","headline":"","body":"","byline":"Ann"}`,
    ] {
      expect exchange("desk", "publish {article}\n") == ["bad_article"]
    }

    expect exchange("desk", publish_line("1", "")) == ["ok"]
  })
}

test "a line that isn't a command ends the connection" {
  line = each<List<u8>>(copy "hello\n".bytes, [255, '\n'])
  with_server(() => {
    reply = write_bytes("stranger", concat([line, publish_line("1", "Rates rise")]), 1s)
    expect json.parse(reply.bytes()).at("code").text() == "bad_command"
    expect reply.is_closed()
  })
}

test "blank lines are ignored, and a line may end in CR LF" {
  with_server(() => { expect exchange("ann", "\n \r\nwatch oil oil\r\n") == ["ok"] })
}

test "a line that's too long ends the connection" {
  with_server(() => {
    expect exchange("desk", publish_line("1", "x".repeat(1 << 20))) == ["too_long", "closed"]
  })
}

test "only a publisher can send a line of over 16 KiB" {
  with_server(() => {
    longest = "watch oil oil".pad_end(16 << 10)
    expect exchange("ann", "{longest}\n") == ["ok"]
    expect exchange("ann", "{longest} \n") == ["too_long", "closed"]

    line = publish_line("1", "x".repeat(20_000))
    expect exchange("bureau", "login {bureau_token}\n{line}") == ["ok", "ok"]
  })
}

test "a silent client is dropped, unless it's a publisher" {
  with_server(() => {
    expect receive("visitor").is_empty()
    wait(61s)
    expect receive("visitor") == ["idle", "closed"]
    expect exchange("desk", publish_line("1", "Rates rise")) == ["ok"]
  })
}

test "a reader who stops in the middle of a line is dropped" {
  with_server(() => {
    watch("ann", "oil", "oil")
    expect send("ann", "watch gas g") == ""
    wait(50s)
    expect receive("ann").is_empty()
    wait(10s)
    expect receive("ann") == ["idle", "closed"]
  })
}

test "a shutdown doesn't wait for an idle client" {
  with_server(() => {
    expect exchange("desk", publish_line("1", "Rates rise")) == ["ok"]
    since = checkpoint()
    send_sigterm()
    expect since.exit_codes() == [0]
    elapsed_ms = checkpoint().at - since.at
    expect elapsed_ms < 1000
    expect receive("desk") == ["shutting_down", "closed"]
  })
}

fn sign_in(connection: Str, after: Int = 0, token: Str = ann_token) -> List<Text> {
  exchange(connection, "reader {token} {after}\n")
}

// Returns each of the reader's searches as its name and its query.
fn listed(connection: Str) -> List<Text> {
  reply = json.parse(send(connection, "list\n"))
  reply.at("searches").decode<List<Map<Text, Text>>>().map(search => search.values().join(" "))
}

test "a signed-in reader's searches outlive the connection and the server" {
  with_server(() => {
    expect sign_in("ann") == ["ok"]
    for name in ["oil", "gone", "Banks"] { watch("ann", name, "gas") }
    watch("ann", "oil", "Oil  -olive")
    expect exchange("ann", "unwatch gone\nunwatch gone\n") == ["ok", "no_such_search"]
    publish("1", "Oil and gas")
    expect receive("ann") == ["1: Banks oil"]

    power_loss()
    restart()
    expect listed("guest").is_empty()
    expect sign_in("bob", 1, bob_token) == ["ok"] and listed("bob").is_empty()
    expect exchange("bob", "unwatch oil\n") == ["no_such_search"]
    expect sign_in("laptop", 1) == ["ok"]
    expect listed("laptop") == ["Banks gas", "oil Oil  -olive"]
    publish("2", "Olive oil and gas")
    expect receive("laptop") == ["2: Banks"]
    expect receive("bob").is_empty() and receive("guest").is_empty()
  })
}

// Saves two of Ann's searches, as a build that still took them would have.
fn old_build(_program: Str) -> u8 {
  with saved_state.Store = saved_state_disk.open_in(database, "data") catch _ { return 1 } {
    for (name, text, reading) in [("a", "oil~2", `"oil 2"`), ("b", `"bank*"`, "bank")] {
      search = Frozen.of(Search(name, text, syntax.parse(reading) catch _ { panic("it's valid") }))
      database.change(
        rules.no_caller(),
        (saved, _) => saved.set_search("ann", name, search),
      ) catch _ {
        return 1
      }
    }
  }

  0
}

test "a saved search that would now be refused is still listed and matched" {
  settings = ["PUBLISHERS=desk:{desk_token}", "READERS=ann:{ann_token}"]
  scenarios.run(main, autostart: false, settings: settings, other_programs: old_build, () => {
    expect scenarios.run_command("", program: "old").exit_code == 0
    start(keeping(100))
    login("desk")
    publish("1", "Oil 2 bank")
    expect sign_in("ann") == ["ok", "1: a b"]
    expect listed("ann") == ["a oil~2", `b "bank*"`]
    publish("2", "Bank holiday")
    expect exchange("ann", "unwatch b\n" + `watch b "bank*"` + "\n") == ["2: b", "ok", "bad_search"]
    expect sign_in("again") == ["ok", "1: a b", "2: b"]
  })
}

test "a reader who's removed from READERS keeps their searches" {
  with_server(() => {
    expect sign_in("first") == ["ok"]
    watch("first", "oil", "oil")
    restart(["READERS="])
    expect sign_in("second") == ["bad_token", "closed"]
    restart(["READERS=ann:{ann_token}"])
    expect sign_in("third") == ["ok"] and listed("third") == ["oil oil"]
  })
}

test "a sign-in is refused for its token, then for being too late, and then for its number" {
  with_server(() => {
    expect sign_in("ann") == ["ok"]
    publish("1", "Oil")
    for after in ["", "2", "-1", "+1", "1.0", "1 1", "x", "١", "99999999999999999999999"] {
      expect exchange("other", "reader {ann_token} {after}\n") == ["bad_number"]
    }

    watch("other", "gas", "gas")
    expect sign_in("other", 9) == ["too_late"] and sign_in("ann", 0, bob_token) == ["too_late"]
    expect sign_in("other", 9, "guess") == ["bad_token", "closed"]
    expect exchange("silent", "reader\n") == ["bad_token", "closed"]
    watch("ann", "oil", "oil")  // None of those replaced her.
    expect exchange("padded", "reader {bob_token}  {"0".repeat(30)}1\n") == ["ok"]
  })
}

test "the server won't start with a token that's in both lists" {
  publishers = "PUBLISHERS=desk:{desk_token}"
  readers = "READERS=ann:{desk_token}"
  scenarios.run(main, autostart: false, settings: [publishers, readers], () => {
    expect scenarios.start_command("--listen 127.0.0.1:8090").wait_for_exit(5s) == 2
  })
}

test "signing in replaces my earlier connection, which changes nothing afterward" {
  with_server(() => {
    expect sign_in("old") == ["ok"]
    replies = simulate(only: [], () => tasks.map_index(2, i => {
      if i == 0 {
        return send("old", "watch a oil\nwatch b oil\nwatch c oil\n")
      }

      send("new", "reader {ann_token} 0\nlist\n")
    }))

    expect (replies[0] + send("old", "")).count(`"code":"replaced"`) == 1
    expect replies[1] == `{"type":"ok"}` + "\n" + send("new", "list\n")
    expect listed("new").size >= replies[0].count(`"ok"`)
  })
}

test "a signed-in reader is never ended for being idle" {
  with_server(() => {
    expect sign_in("ann") == ["ok"]
    wait(2h)
    expect send("ann", "watch gas g") == ""
    wait(2h)
    expect exchange("ann", "as\n") == ["ok"]
  })
}

test "a reader who comes back gets what they'd have got, by the searches of that time" {
  with_server(() => {
    expect exchange("ann", "reader {ann_token} 0\nwatch oil Oil  -olive\n") == ["ok", "ok"]
    watch("ann", "Banks", `"central bank"`)
    publish("a", "Oil rises")
    first = send("ann", "")
    expect first.starts_with(`{"type":"article","number":1,"searches":["oil"],`)
    list = send("ann", "list\n")
    close("ann")

    publish("b", "Olive oil falls")
    expect exchange("desk", publish_line("a", "Oil rises")) == ["duplicate"]
    publish("c", "Central bank buys oil")
    kill()
    restart()
    expect exchange("desk", publish_line("c", "Central bank buys oil")) == ["duplicate"]
    ok = `{"type":"ok"}` + "\n"
    third = [
      `{"type":"article","number":3,"searches":["Banks","oil"],"excerpts":[{"field":"headline",`,
      `"start":0,"end":21,"html":"<mark>Central bank</mark> buys <mark>oil</mark>","marks":[`,
      `{"start":0,"end":12,"searches":["Banks"]},{"start":18,"end":21,"searches":["oil"]}]}],`,
      `"has_every_mark":true,"article":{"id":"c","headline":"Central bank buys oil","body":""}}`,
      "\n",
    ].join("")
    expect send("ann", "reader {ann_token} 1\nlist\n") == ok + third + list

    expect exchange("ann", "unwatch oil\nwatch olive olive\n") == ["ok", "ok"]
    publish("d", "Olive oil again")
    fourth = send("ann", "")
    expect fourth.starts_with(`{"type":"article","number":4,"searches":["olive"],`)
    expect send("second", "reader {ann_token} 0\n") == ok + first + third + fourth
    expect receive("ann") == ["replaced", "closed"]

    expect sign_in("bob", 0, bob_token) == ["ok"]
    expect exchange("bob", "unwatch olive\n" + publish_line("e", "Hoax"))
      == ["no_such_search", "not_publisher"]
    expect sign_in("thief", 0, desk_token) == ["bad_token", "closed"]
    expect exchange("hoaxer", "login {ann_token}\n") == ["bad_token", "closed"]
  })
}

// Signs Ann in to watch for oil, and publishes articles that are too large for her to leave unread.
fn miss_large_articles(count: Int) {
  expect sign_in("ann") == ["ok"]
  watch("ann", "oil", "oil")
  close("ann")
  for i in 1..=count { publish("{i}", "Oil", " ".repeat(100_000)) }
}

// Sends a command, and reads nothing.
fn send_and_stall(connection: Str, text: Str) {
  _ = write_bytes(connection, text, 0s)
  wait(1s)
}

test "articles and commands that come during a catch-up keep their order" {
  with_server(() => {
    miss_large_articles(3)
    send_and_stall("ann", "reader {ann_token} 0\nwatch gas gas\n")
    publish("4", "Oil and gas")
    expect receive("ann") == ["ok", "1: oil", "2: oil", "3: oil", "4: oil", "ok"]
    publish("5", "Oil and gas")
    expect receive("ann") == ["5: gas oil"]
  })
}

test "a search that I change during a catch-up applies to the rest of it" {
  with_server(() => {
    miss_large_articles(1)
    ann = "reader {ann_token} 0\nwatch gas gas\nunwatch oil\n"
    articles = List.filled_by(6, i => publish_line("new {i}", "Oil and gas")).join("")
    replies = simulate(only: [], () => tasks.map_index(2, i => {
      if i == 0 { exchange("ann", ann) } else { exchange("desk", articles) }
    }))

    // Each `ok` after the sign-in's changes which searches the articles name.
    var answered = 0, received = 0
    for message in replies[0] + receive("ann") {
      if message == "ok" {
        answered += 1
      } else {
        received += 1
        expect message.cut(':').1 == [" oil", " gas oil", " gas"][answered - 1]
      }
    }

    expect answered == 3 and received == 7
  })
}

test "a connection that's replaced during its catch-up gets no more of it" {
  with_server(() => {
    miss_large_articles(3)
    send_and_stall("old", "reader {ann_token} 0\nunwatch oil\n")
    expect sign_in("new", 2) == ["ok", "3: oil"]
    expect receive("old") == ["ok", "1: oil", "replaced", "closed"]
    expect listed("new") == ["oil oil"]
  })
}

test "a publisher who races with a sign-in is neither missed nor repeated" {
  with_server(() => {
    expect exchange("first", "reader {ann_token} 0\nwatch oil oil\n") == ["ok", "ok"]
    publish("1", "Oil")
    replies = simulate(only: [], () => tasks.map_index(2, i => {
      if i == 0 { return sign_in("ann") }
      exchange("desk", publish_line("2", "Oil") + publish_line("3", "Oil"))
    }))

    expect replies[0] + receive("ann") == ["ok", "1: oil", "2: oil", "3: oil"]
  })
}

fn keeping(count: Int) -> List<Text> { ["--listen", "127.0.0.1:8090", "--keep", "{count}"] }

test "a gap comes in place of the articles that are no longer kept" {
  with_server(() => {
    expect exchange("ann", "reader {ann_token} 0\nwatch olive olive\n") == ["ok", "ok"]
    for id in ["a", "b", "c", "d"] {
      publish(id, if id == "c" { "Oil" } else { "Olive oil" })
    }

    new_token = "new-0123456789abcdef"
    restart(keeping(2) + ["READERS=ann:{new_token}"])
    expect sign_in("early", 0, new_token) == ["ok", "gap 1 to 2", "d: olive"]

    publish("e", "Olive harvest")
    expect sign_in("old token", 1) == ["bad_token", "closed"]
    expect send("exact", "reader {new_token} 1\n").lines()[1] == `{"type":"gap","from":2,"to":3}`
    expect sign_in("from 1", 1, new_token) == ["ok", "gap 2 to 3", "d: olive", "e: olive"]
    expect sign_in("from 3", 3, new_token) == ["ok", "d: olive", "e: olive"]
    expect sign_in("from 5", 5, new_token) == ["ok"]
    expect exchange("desk", publish_line("a", "Again")) == ["duplicate"]

    restart(keeping(100_000))
    expect sign_in("raised", 2, new_token) == ["ok", "gap 3 to 3", "d: olive", "e: olive"]
  })
}

test "a catch-up that's overtaken gets a gap, and goes on with the searches of that time" {
  with_server(() => {
    restart(keeping(3))
    miss_large_articles(3)
    expect sign_in("edit", 3) == ["ok"]
    watch("edit", "gas", "gas")
    send_and_stall("ann", "reader {ann_token} 0\n")
    for i in 4..=7 { publish("{i}", "Gas") }
    expect receive("ann") == ["ok", "1: oil", "gap 2 to 4", "5: gas", "6: gas", "7: gas"]
  })
}

test "what's published for others during my catch-up adds nothing to it" {
  with_server(() => {
    restart(keeping(2))
    miss_large_articles(1)
    send_and_stall("ann", "reader {ann_token} 0\n")
    for i in 2..=7 {
      publish("{i}", if i == 6 { "Oil" } else { "Gas" })
    }

    expect receive("ann") == ["ok", "1: oil", "6: oil"]
    publish("8", "Oil")
    expect receive("ann") == ["8: oil"]
  })
}

test "--keep takes 1 to 100,000" {
  keep = each("0", "100001", "-1", "all")
  scenarios.run(main, autostart: false, settings: ["PUBLISHERS=desk:{desk_token}"], () => {
    expect scenarios.start_command("--listen 127.0.0.1:8090 --keep {keep}").wait_for_exit(5s) == 2
  })
}

test "whatever fails, what was answered or delivered is still there afterward" {
  set_time_limit(300s)
  with_server(() => {
    expect exchange("ann", "reader {ann_token} 0\nwatch oil oil\n") == ["ok", "ok"]
    articles = publish_line("a", "Oil and gas") + publish_line("b", "Oil and gas")
    replies = simulate(() => tasks.map_index(2, i => {
      if i == 0 { send("desk", articles) } else { send("ann", "watch gas gas\nunwatch oil\n") }
    }))

    // Her first connection may still be open, with more to read.
    live = (replies[1] + send("ann", "")).lines().filter(line => line.contains(`"type":"article"`))
    login("retry")
    retried = exchange("retry", articles)
    expect retried.size == 2 and retried.all(reply => reply is "ok" | "duplicate")
    expect retried.count(reply => reply == "duplicate") >= replies[0].count(`"ok"`)

    power_loss()
    restart()
    caught_up = send("again", "reader {ann_token} 0\n").lines()[1..].map(line => copy line)
    expect caught_up.map(line => json.parse(line).at("number").int()) == [1, 2]
    expect caught_up.first_items(live.size) == live.map(line => copy line)

    states = ["oil oil", "gas gas, oil oil", "gas gas"]
    answers = replies[1].lines().filter(line => not line.contains(`"type":"article"`))
    now = listed("again").join(", ")
    if answers.all(line => line == `{"type":"ok"}`) {
      expect states[answers.size..].has(now)
    } else {
      expect states.has(now)
    }
  })
}

fn withdraw_line(id: Str) -> Text { "withdraw {json.object().put("id", id).finish()}\n" }

fn withdraw(id: Str) { expect exchange("desk", withdraw_line(id)) == ["ok"] }

test "a withdrawal alerts nobody who has the article, and leaves its id and its number used" {
  with_server(() => {
    ok = `{"type":"ok"}` + "\n"
    login("bureau", bureau_token)
    expect exchange("ann", "reader {ann_token} 0\nwatch oil oil\n") == ["ok", "ok"]
    publish("a", "Oil chief arrested")
    expect numbers("ann") == [1]
    expect exchange("bureau", publish_line("a", "Oil steady")) == ["ok"]
    second = send("ann", "")
    expect json.parse(second).at("number").int() == 2
    for _ in 0..2 { withdraw("a") }
    expect exchange("ann", "list\n") == ["searches"]

    expect exchange("desk", publish_line("a", "Oil chief cleared")) == ["duplicate"]
    publish("a 2", "Oil chief cleared")
    third = send("ann", "")
    expect json.parse(third).at("number").int() == 3
    close("ann")
    expect send("ann", "reader {ann_token} 1\n") == ok + second + third

    expect exchange("desk", withdraw_line("b")) == ["no_such_article"]
    publish("b", "Oil falls")
    expect numbers("ann") == [4]

    kill()
    restart(keeping(2))
    login("night", bureau_token)
    expect exchange("night", withdraw_line("a")) == ["ok"]
    for publisher in ["desk", "night"] {
      expect exchange(publisher, publish_line("a", "Oil")) == ["duplicate"]
    }

    expect sign_in("again") == ["ok", "gap 1 to 2", "a 2: oil", "b: oil"]
  })
}

test "a refused withdrawal changes nothing, and the connection goes on" {
  with_server(() => {
    login("bureau", bureau_token)
    expect exchange("ann", "reader {ann_token} 0\nwatch oil oil\n") == ["ok", "ok"]
    publish("a 2", "Oil chief cleared")
    expect exchange("bureau", withdraw_line("a 2")) == ["no_such_article"]
    expect exchange("desk", withdraw_line("A 2")) == ["no_such_article"]
    expect exchange("ann", withdraw_line("a 2")) == ["a 2: oil", "not_publisher"]
    for fields in ["", "a", "\{}", `{"id":""}`, `{"id":2}`, `{"id":"a 2","why":"false"}`] {
      expect exchange("desk", "withdraw {fields}\n") == ["bad_article"]
    }

    expect exchange("desk", withdraw_line("é".repeat(64))) == ["no_such_article"]
    expect exchange("desk", withdraw_line("é".repeat(64) + "x")) == ["bad_article"]
    expect exchange("ann", "publish a\nwithdraw a\n") == ["bad_article", "bad_article"]
    expect sign_in("again") == ["ok", "a 2: oil"]
  })
}

test "a withdrawal survives a crash, and leaves a gap for just those who would have had it" {
  with_server(() => {
    login("bureau", bureau_token)
    expect exchange("ann", "reader {ann_token} 0\nwatch oil oil\n") == ["ok", "ok"]
    expect exchange("bob", "reader {bob_token} 0\nwatch oil oil -chief\n") == ["ok", "ok"]
    publish("a", "Oil rises")
    expect exchange("ann", "watch gas gas\n") == ["a: oil", "ok"]
    publish("b", "Oil chief arrested")
    expect exchange("bureau", publish_line("b", "Oil and gas")) == ["ok"]
    withdraw("b")
    match each(0..3) {
      0 => kill()
      1 => power_loss()
      else => send_sigterm()
    }

    restart()
    expect sign_in("ann again") == ["ok", "a: oil", "gap 2 to 2", "b: gas oil"]
    expect sign_in("bob again", 0, bob_token) == ["ok", "a: oil", "b: oil"]
  })
}

test "a withdrawal stops an article that's waiting for a reader, but not one that's on its way" {
  with_server(() => {
    restart(keeping(each(1, 100)))
    if each(false, true) { expect sign_in("ann") == ["ok"] }
    watch("ann", "oil", "oil")
    publish("1", "Oil", " ".repeat(200_000))
    for id in ["2", "3", "4", "5"] { publish(id, "Oil") }
    for id in ["2", "4", "1"] { withdraw(id) }
    expect receive("ann") == ["1: oil", "gap 2 to 2", "3: oil", "gap 4 to 4", "5: oil"]
  })
}

test "a withdrawal stops an article in a catch-up that has begun, though another has just had it" {
  with_server(() => {
    miss_large_articles(2)
    send_and_stall("ann", "reader {ann_token} 0\n")
    withdraw("2")
    expect receive("ann") == ["ok", "1: oil", "gap 2 to 2"]

    publish("3", "Oil")
    expect sign_in("before", 2) == ["ok", "3: oil"]
    withdraw("3")
    expect sign_in("after", 2) == ["ok", "gap 3 to 3"]
  })
}

test "neither a withdrawal nor its retry is answered before it's saved" {
  with_server(() => {
    login("retry")
    publish("1", "Oil")
    set_disk_fault(:slow(5s))
    for publisher in ["desk", "retry"] { expect exchange(publisher, withdraw_line("1")).is_empty() }
    wait(30s)
    for publisher in ["desk", "retry"] { expect receive(publisher) == ["ok"] }
  })
}

test "a withdrawal that the disk has no room for is refused, and can be sent again" {
  with_server(() => {
    expect exchange("ann", "reader {ann_token} 0\nwatch oil oil\n") == ["ok", "ok"]
    publish("1", "Oil")
    set_disk_fault(:full)
    expect send("desk", withdraw_line("1"))
      == `{"type":"error","code":"full","message":"the server is full"}` + "\n"
    expect sign_in("before") == ["ok", "1: oil"]
    set_disk_fault(:ok)
    wait(1m)
    withdraw("1")
    expect sign_in("after") == ["ok", "gap 1 to 1"]
  })
}

test "whatever fails or races, a withdrawal that was answered holds, and stops no other article" {
  set_time_limit(300s)
  with_server(() => {
    login("bureau", bureau_token)
    expect exchange("ann", "reader {ann_token} 0\nwatch oil oil\n") == ["ok", "ok"]
    publish("a", "Oil")
    replies = simulate(() => tasks.map_index(3, i => match i {
      0 => send("desk", withdraw_line("a"))
      1 => send("bureau", publish_line("a", "Oil"))
      else => send("racing", "reader {ann_token} 0\n")
    }))

    power_loss()
    restart()
    login("retry", bureau_token)
    expect exchange("retry", publish_line("a", "Oil")) is ["ok"] | ["duplicate"]
    caught_up = sign_in("again").join(", ")
    if replies[0].contains(`"ok"`) {
      expect caught_up == "ok, gap 1 to 1, a: oil"
    } else {
      expect caught_up is "ok, gap 1 to 1, a: oil" | "ok, a: oil, a: oil"
    }

    withdraw("a")
    expect sign_in("last") == ["ok", "gap 1 to 1", "a: oil"]
  })
}
