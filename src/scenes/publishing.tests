// Logging in and publishing, and what's saved of it.
import json
import net
import tasks
import server/scenarios { kill, power_loss, send_sigterm, set_disk_fault, wait }
import ../main {
  ann_token, bureau_token, exchange, listed, login, numbers, publish, publish_line, receive,
  restart, send, watch, with_server,
}

with scenarios

test "publishing takes a token" {
  with_server(() => {
    expect exchange("stranger", publish_line("1", "Hoax")) == ["not_publisher"]
    expect exchange("stranger", "login guess\n" + publish_line("1", "Hoax"))
      == ["bad_token", "closed"]
    expect exchange("other", "login\n" + publish_line("1", "Hoax")) == ["bad_token", "closed"]
  })
}

test "a client that keeps guessing is told to try later, and its connection ends" {
  with_server(() => {
    // Only a public address is limited, and a scene's are all local.
    stranger = net.PeerKey { network: 7, subnet: 7, is_public: true }
    var replies = List<List<Text>>()
    for i in 0..40 {
      watch("guess-{i}", "oil", "oil")
      Net.peer_key.answer_next(stranger)
      replies.push(exchange("guess-{i}", "login guess\nwatch gas gas\n"))
    }

    expect Set.of(replies).keys() == [["bad_token", "closed"], ["try_later", "closed"]]
  })
}

test "a malformed article is refused, and the connection goes on" {
  with_server(() => {
    for article in [
      "",
      "Rates rise",
      `{"id":"1","headline":"No body"}`,
      `{"id":"","headline":"","body":""}`,
      `{"id":"1","headline":"","body":"","byline":"Ann"}`,
    ] {
      expect exchange("desk", "publish {article}\n") == ["bad_article"]
    }

    expect exchange("desk", publish_line("1", "")) == ["ok"]
  })
}

test "an article's JSON is read strictly, but may have escapes and its fields in any order" {
  with_server(() => {
    watch("ann", "oil", "oil")
    for article in [
      `{"id":"a","id":"b","headline":"Oil","body":""}`,
      `{"id":"a","headline":"Oil \ud83c","body":""}`,
      `{"id":"a","headline":"Oil","body":null}`,
      `{"id":"a","headline":"Oil","body":""} x`,
    ] {
      expect exchange("desk", "publish {article}\n") == ["bad_article"]
    }

    escaped = `{"body":"","headline":"\ud83c\udf89 \u004fil","id":"a"}`
    expect exchange("desk", "publish {escaped}\n") == ["ok"]
    received = send("ann", "")
    expect json.parse(received).at("number").int() == 1
    expect received.contains(
      `"html":"🎉 <mark>Oil</mark>","marks":[{"start":2,"end":5,"searches":["oil"]}]`
    )
  })
}

test "an article is accepted once" {
  with_server(() => {
    expect send("desk", publish_line("1", "Rates rise")) == `{"type":"ok"}` + "\n"
    expect exchange("desk", publish_line("1", "Rates rise")) == ["duplicate"]
    expect exchange("desk", publish_line("2", "Rates rise")) == ["ok"]
  })
}

test "of the copies of an article that arrive at once, one is accepted" {
  with_server(() => {
    for i in 0..3 { login("desk-{i}") }
    line = publish_line("1", "Rates rise")
    replies = simulate(only: [], () => tasks.map_index(3, i => exchange("desk-{i}", line)))
    expect replies.flat_map(reply => reply).sorted() == ["duplicate", "duplicate", "ok"]
  })
}

test "each publisher has ids of its own" {
  with_server(() => {
    login("bureau", bureau_token)
    expect exchange("desk", publish_line("1", "Rates rise")) == ["ok"]
    expect exchange("bureau", publish_line("1", "Storm nears")) == ["ok"]
  })
}

test "numbers and ids carry on across publishers and restarts" {
  with_server(() => {
    watch("ann", "oil", "oil")
    login("bureau", bureau_token)
    publish("a", "Oil")
    publish("b", "Gas")
    expect exchange("desk", publish_line("a", "Oil")) == ["duplicate"]
    expect exchange("bureau", publish_line("a", "Oil")) == ["ok"]
    expect numbers("ann") == [1, 3]

    match each(0..3) {
      0 => kill()
      1 => power_loss()
      else => send_sigterm()
    }

    restart()
    watch("bo", "oil", "oil")
    expect exchange("desk", publish_line("b", "Oil")) == ["duplicate"]
    publish("c", "Oil")
    expect numbers("bo") == [4]
  })
}

test "an article is neither answered nor delivered before it's saved" {
  with_server(() => {
    watch("ann", "oil", "oil")
    set_disk_fault(:slow(5s))
    expect exchange("desk", publish_line("1", "Oil")).is_empty()
    expect receive("ann").is_empty()
    wait(20s)
    expect receive("desk") == ["ok"]
    expect receive("ann") == ["1: oil"]
  })
}

test "an article that the disk has no room for is refused, and takes no number" {
  with_server(() => {
    watch("ann", "oil", "oil")
    set_disk_fault(:full)
    expect exchange("desk", publish_line("1", "Oil")) == ["full"]
    set_disk_fault(:ok)
    wait(1m)
    publish("1", "Oil")
    expect numbers("ann") == [1]
  })
}

test "if the disk fails, the publisher gets no answer, and can send the article again" {
  with_server(() => {
    watch("ann", "oil", "oil")
    set_disk_fault(:error)
    expect exchange("desk", publish_line("1", "Oil")) == ["closed"]
    expect receive("ann").is_empty()
    set_disk_fault(:ok)
    wait(5m)
    login("again")
    expect exchange("again", publish_line("1", "Oil")) == ["ok"]
    expect numbers("ann") == [1]
  })
}

test "whatever fails, what was answered or delivered is still there afterward" {
  set_time_limit(300s)
  with_server(() => {
    expect exchange("ann", "reader {ann_token} 0\nwatch oil oil\n") == ["ok", "ok"]
    articles = publish_line("a", "Oil and gas") + publish_line("b", "Oil and gas")
    replies = simulate(() => tasks.map_index(2, i => {
      if i == 0 { send("desk", articles) } else { send("ann", "watch gas gas\nunwatch oil\n") }
    }))

    // Her first connection may still be open, with more to read.
    live = (replies[1] + send("ann", "")).lines().filter(line => line.contains(`"type":"article"`))
    login("retry")
    retried = exchange("retry", articles)
    expect retried.size == 2 and retried.all(reply => reply is "ok" | "duplicate")
    expect retried.count(reply => reply == "duplicate") >= replies[0].count(`"ok"`)

    power_loss()
    restart()
    caught_up = send("again", "reader {ann_token} 0\n").lines()[1..].map(line => copy line)
    expect caught_up.map(line => json.parse(line).at("number").int()) == [1, 2]
    expect caught_up.first_items(live.size) == live.map(line => copy line)

    states = ["oil oil", "gas gas, oil oil", "gas gas"]
    answers = replies[1].lines().filter(line => not line.contains(`"type":"article"`))
    now = listed("again").join(", ")
    if answers.all(line => line == `{"type":"ok"}`) {
      expect states[answers.size..].has(now)
    } else {
      expect states.has(now)
    }
  })
}
