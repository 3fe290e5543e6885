// Withdrawing an article, and the gaps that it leaves.
import json
import tasks
import server/scenarios { close, kill, power_loss, send_sigterm, set_disk_fault, wait }
import ../main {
  ann_token, bob_token, bureau_token, exchange, keeping, login, miss_large_articles, numbers,
  publish, publish_line, receive, restart, send, send_and_stall, sign_in, watch, with_server,
}

with scenarios

fn withdraw_line(id: Str) -> Text { "withdraw {json.object().put("id", id).finish()}\n" }

fn withdraw(id: Str) { expect exchange("desk", withdraw_line(id)) == ["ok"] }

test "a withdrawal alerts nobody who has the article, and leaves its id and its number used" {
  with_server(() => {
    ok = `{"type":"ok"}` + "\n"
    login("bureau", bureau_token)
    expect exchange("ann", "reader {ann_token} 0\nwatch oil oil\n") == ["ok", "ok"]
    publish("a", "Oil chief arrested")
    expect numbers("ann") == [1]
    expect exchange("bureau", publish_line("a", "Oil steady")) == ["ok"]
    second = send("ann", "")
    expect json.parse(second).at("number").int() == 2
    for _ in 0..2 { withdraw("a") }
    expect exchange("ann", "list\n") == ["searches"]

    expect exchange("desk", publish_line("a", "Oil chief cleared")) == ["duplicate"]
    publish("a 2", "Oil chief cleared")
    third = send("ann", "")
    expect json.parse(third).at("number").int() == 3
    close("ann")
    expect send("ann", "reader {ann_token} 1\n") == ok + second + third

    expect exchange("desk", withdraw_line("b")) == ["no_such_article"]
    publish("b", "Oil falls")
    expect numbers("ann") == [4]

    kill()
    restart(keeping(2))
    login("night", bureau_token)
    expect exchange("night", withdraw_line("a")) == ["ok"]
    for publisher in ["desk", "night"] {
      expect exchange(publisher, publish_line("a", "Oil")) == ["duplicate"]
    }

    expect sign_in("again") == ["ok", "gap 1 to 2", "a 2: oil", "b: oil"]
  })
}

test "a refused withdrawal changes nothing, and the connection goes on" {
  with_server(() => {
    login("bureau", bureau_token)
    expect exchange("ann", "reader {ann_token} 0\nwatch oil oil\n") == ["ok", "ok"]
    publish("a 2", "Oil chief cleared")
    expect exchange("bureau", withdraw_line("a 2")) == ["no_such_article"]
    expect exchange("desk", withdraw_line("A 2")) == ["no_such_article"]
    expect exchange("ann", withdraw_line("a 2")) == ["a 2: oil", "not_publisher"]
    for fields in ["", "a", "\{}", `{"id":""}`, `{"id":2}`, `{"id":"a 2","why":"false"}`] {
      expect exchange("desk", "withdraw {fields}\n") == ["bad_article"]
    }

    expect exchange("desk", withdraw_line("é".repeat(64))) == ["no_such_article"]
    expect exchange("desk", withdraw_line("é".repeat(64) + "x")) == ["bad_article"]
    expect exchange("ann", "publish a\nwithdraw a\n") == ["bad_article", "bad_article"]
    expect sign_in("again") == ["ok", "a 2: oil"]
  })
}

test "a second login takes the place of the first, and can only withdraw its own articles" {
  with_server(() => {
    expect exchange("ann", "reader {ann_token} 0\nwatch oil oil\n") == ["ok", "ok"]
    close("ann")
    publish("a", "Oil")
    login("desk", bureau_token)
    expect exchange("desk", withdraw_line("a")) == ["no_such_article"]
    publish("a", "Oil")
    withdraw("a")
    expect sign_in("ann") == ["ok", "a: oil", "gap 2 to 2"]
  })
}

test "a withdrawal stops an article that's waiting for a reader, but not one that's on its way" {
  with_server(() => {
    restart(keeping(each(1, 100)))
    if each(false, true) { expect sign_in("ann") == ["ok"] }
    watch("ann", "oil", "oil")
    publish("1", "Oil", " ".repeat(200_000))
    for id in ["2", "3", "4", "5"] { publish(id, "Oil") }
    for id in ["2", "4", "1"] { withdraw(id) }
    expect receive("ann") == ["1: oil", "gap 2 to 2", "3: oil", "gap 4 to 4", "5: oil"]
  })
}

test "a withdrawal stops an article in a catch-up that has begun, though another has just had it" {
  with_server(() => {
    miss_large_articles(2)
    send_and_stall("ann", "reader {ann_token} 0\n")
    withdraw("2")
    expect receive("ann") == ["ok", "1: oil", "gap 2 to 2"]

    publish("3", "Oil")
    expect sign_in("before", 2) == ["ok", "3: oil"]
    withdraw("3")
    expect sign_in("after", 2) == ["ok", "gap 3 to 3"]
  })
}

test "each withdrawn article has a gap of its own, unless it's unwanted or no longer kept" {
  with_server(() => {
    restart(keeping(3))
    expect exchange("ann", "reader {ann_token} 0\nwatch oil oil\n") == ["ok", "ok"]
    close("ann")
    for id in ["a", "b", "c", "d"] { publish(id, "Oil") }
    publish("e", "Gas")
    for id in ["b", "c", "d", "e"] { withdraw(id) }
    expect exchange("ann", "reader {ann_token} 0\nlist\n")
      == ["ok", "gap 1 to 2", "gap 3 to 3", "gap 4 to 4", "searches"]
  })
}

test "a withdrawal survives a crash, and leaves a gap for just those who would have had it" {
  with_server(() => {
    login("bureau", bureau_token)
    expect exchange("ann", "reader {ann_token} 0\nwatch oil oil\n") == ["ok", "ok"]
    expect exchange("bob", "reader {bob_token} 0\nwatch oil oil -chief\n") == ["ok", "ok"]
    publish("a", "Oil rises")
    expect exchange("ann", "watch gas gas\n") == ["a: oil", "ok"]
    publish("b", "Oil chief arrested")
    expect exchange("bureau", publish_line("b", "Oil and gas")) == ["ok"]
    withdraw("b")
    match each(0..3) {
      0 => kill()
      1 => power_loss()
      else => send_sigterm()
    }

    restart()
    expect sign_in("ann again") == ["ok", "a: oil", "gap 2 to 2", "b: gas oil"]
    expect sign_in("bob again", 0, bob_token) == ["ok", "a: oil", "b: oil"]
  })
}

test "neither a withdrawal nor its retry is answered before it's saved" {
  with_server(() => {
    login("retry")
    publish("1", "Oil")
    set_disk_fault(:slow(5s))
    for publisher in ["desk", "retry"] { expect exchange(publisher, withdraw_line("1")).is_empty() }
    wait(30s)
    for publisher in ["desk", "retry"] { expect receive(publisher) == ["ok"] }
  })
}

test "a withdrawal that the disk has no room for is refused, and can be sent again" {
  with_server(() => {
    expect exchange("ann", "reader {ann_token} 0\nwatch oil oil\n") == ["ok", "ok"]
    publish("1", "Oil")
    set_disk_fault(:full)
    expect send("desk", withdraw_line("1"))
      == `{"type":"error","code":"full","message":"the server is full"}` + "\n"
    expect sign_in("before") == ["ok", "1: oil"]
    set_disk_fault(:ok)
    wait(1m)
    withdraw("1")
    expect sign_in("after") == ["ok", "gap 1 to 1"]
  })
}

test "whatever fails or races, a withdrawal that was answered holds, and stops no other article" {
  set_time_limit(300s)
  with_server(() => {
    login("bureau", bureau_token)
    expect exchange("ann", "reader {ann_token} 0\nwatch oil oil\n") == ["ok", "ok"]
    publish("a", "Oil")
    replies = simulate(() => tasks.map_index(3, i => match i {
      0 => send("desk", withdraw_line("a"))
      1 => send("bureau", publish_line("a", "Oil"))
      else => send("racing", "reader {ann_token} 0\n")
    }))

    power_loss()
    restart()
    login("retry", bureau_token)
    expect exchange("retry", publish_line("a", "Oil")) is ["ok"] | ["duplicate"]
    caught_up = sign_in("again").join(", ")
    if replies[0].contains(`"ok"`) {
      expect caught_up == "ok, gap 1 to 1, a: oil"
    } else {
      expect caught_up is "ok, gap 1 to 1, a: oil" | "ok, a: oil, a: oil"
    }

    withdraw("a")
    expect sign_in("last") == ["ok", "gap 1 to 1", "a: oil"]
  })
}
