// What a reader is sent for the time that they were away.
import tasks
import server/scenarios { close, kill }
import ../main {
  ann_token, bob_token, desk_token, exchange, keeping, listed, miss_large_articles, publish,
  publish_line, receive, restart, send, send_and_stall, sign_in, watch, with_server,
}

with scenarios

test "a reader who comes back gets what they'd have got, by the searches of that time" {
  with_server(() => {
    expect exchange("ann", "reader {ann_token} 0\nwatch oil Oil  -olive\n") == ["ok", "ok"]
    watch("ann", "Banks", `"central bank"`)
    publish("a", "Oil rises")
    first = send("ann", "")
    expect first.starts_with(`{"type":"article","number":1,"searches":["oil"],`)
    list = send("ann", "list\n")
    close("ann")

    publish("b", "Olive oil falls")
    expect exchange("desk", publish_line("a", "Oil rises")) == ["duplicate"]
    publish("c", "Central bank buys oil")
    kill()
    restart()
    expect exchange("desk", publish_line("c", "Central bank buys oil")) == ["duplicate"]
    ok = `{"type":"ok"}` + "\n"
    third = [
      `{"type":"article","number":3,"searches":["Banks","oil"],"excerpts":[{"field":"headline",`,
      `"start":0,"end":21,"html":"<mark>Central bank</mark> buys <mark>oil</mark>","marks":[`,
      `{"start":0,"end":12,"searches":["Banks"]},{"start":18,"end":21,"searches":["oil"]}]}],`,
      `"has_every_mark":true,"article":{"id":"c","headline":"Central bank buys oil","body":""}}`,
      "\n",
    ].join("")
    expect send("ann", "reader {ann_token} 1\nlist\n") == ok + third + list

    expect exchange("ann", "unwatch oil\nwatch olive olive\n") == ["ok", "ok"]
    publish("d", "Olive oil again")
    fourth = send("ann", "")
    expect fourth.starts_with(`{"type":"article","number":4,"searches":["olive"],`)
    expect send("second", "reader {ann_token} 0\n") == ok + first + third + fourth
    expect receive("ann") == ["replaced", "closed"]

    expect sign_in("bob", 0, bob_token) == ["ok"]
    expect exchange("bob", "unwatch olive\n" + publish_line("e", "Hoax"))
      == ["no_such_search", "not_publisher"]
    expect sign_in("thief", 0, desk_token) == ["bad_token", "closed"]
    expect exchange("hoaxer", "login {ann_token}\n") == ["bad_token", "closed"]
  })
}

test "articles and commands that come during a catch-up keep their order" {
  with_server(() => {
    miss_large_articles(3)
    send_and_stall("ann", "reader {ann_token} 0\nwatch gas gas\n")
    publish("4", "Oil and gas")
    expect receive("ann") == ["ok", "1: oil", "2: oil", "3: oil", "4: oil", "ok"]
    publish("5", "Oil and gas")
    expect receive("ann") == ["5: gas oil"]
  })
}

test "a search that I change during a catch-up applies to the rest of it" {
  with_server(() => {
    miss_large_articles(1)
    ann = "reader {ann_token} 0\nwatch gas gas\nunwatch oil\n"
    articles = List.filled_by(6, i => publish_line("new {i}", "Oil and gas")).join("")
    replies = simulate(only: [], () => tasks.map_index(2, i => {
      if i == 0 { exchange("ann", ann) } else { exchange("desk", articles) }
    }))

    // Each `ok` after the sign-in's changes which searches the articles name.
    var answered = 0, received = 0
    for message in replies[0] + receive("ann") {
      if message == "ok" {
        answered += 1
      } else {
        received += 1
        expect message.cut(':').1 == [" oil", " gas oil", " gas"][answered - 1]
      }
    }

    expect answered == 3 and received == 7
  })
}

test "a connection that's replaced during its catch-up gets no more of it" {
  with_server(() => {
    miss_large_articles(3)
    send_and_stall("old", "reader {ann_token} 0\nunwatch oil\n")
    expect sign_in("new", 2) == ["ok", "3: oil"]
    expect receive("old") == ["ok", "1: oil", "replaced", "closed"]
    expect listed("new") == ["oil oil"]
  })
}

test "a publisher who races with a sign-in is neither missed nor repeated" {
  with_server(() => {
    expect exchange("first", "reader {ann_token} 0\nwatch oil oil\n") == ["ok", "ok"]
    publish("1", "Oil")
    replies = simulate(only: [], () => tasks.map_index(2, i => {
      if i == 0 { return sign_in("ann") }
      exchange("desk", publish_line("2", "Oil") + publish_line("3", "Oil"))
    }))

    expect replies[0] + receive("ann") == ["ok", "1: oil", "2: oil", "3: oil"]
  })
}

test "what's published for others during my catch-up adds nothing to it" {
  with_server(() => {
    restart(keeping(2))
    miss_large_articles(1)
    send_and_stall("ann", "reader {ann_token} 0\n")
    for i in 2..=7 {
      publish("{i}", if i == 6 { "Oil" } else { "Gas" })
    }

    expect receive("ann") == ["ok", "1: oil", "6: oil"]
    publish("8", "Oil")
    expect receive("ann") == ["8: oil"]
  })
}

test "a gap comes in place of the articles that are no longer kept" {
  with_server(() => {
    expect exchange("ann", "reader {ann_token} 0\nwatch olive olive\n") == ["ok", "ok"]
    for id in ["a", "b", "c", "d"] {
      publish(id, if id == "c" { "Oil" } else { "Olive oil" })
    }

    new_token = "new-0123456789abcdef"
    restart(keeping(2) + ["READERS=ann:{new_token}"])
    expect sign_in("early", 0, new_token) == ["ok", "gap 1 to 2", "d: olive"]

    publish("e", "Olive harvest")
    expect sign_in("old token", 1) == ["bad_token", "closed"]
    expect send("exact", "reader {new_token} 1\n").lines()[1] == `{"type":"gap","from":2,"to":3}`
    expect sign_in("from 1", 1, new_token) == ["ok", "gap 2 to 3", "d: olive", "e: olive"]
    expect sign_in("from 3", 3, new_token) == ["ok", "d: olive", "e: olive"]
    expect sign_in("from 5", 5, new_token) == ["ok"]
    expect exchange("desk", publish_line("a", "Again")) == ["duplicate"]

    restart(keeping(100_000))
    expect sign_in("raised", 2, new_token) == ["ok", "gap 3 to 3", "d: olive", "e: olive"]
  })
}

test "a catch-up that's overtaken gets a gap, and goes on with the searches of that time" {
  with_server(() => {
    restart(keeping(3))
    miss_large_articles(3)
    expect sign_in("edit", 3) == ["ok"]
    watch("edit", "gas", "gas")
    send_and_stall("ann", "reader {ann_token} 0\n")
    for i in 4..=7 { publish("{i}", "Gas") }
    expect receive("ann") == ["ok", "1: oil", "gap 2 to 4", "5: gas", "6: gas", "7: gas"]
  })
}
