// Signing in, and the searches that are then saved.
import tasks
import server/scenarios { power_loss }
import ../main {
  ann_token, bob_token, exchange, listed, publish, publish_line, receive, restart, send, sign_in,
  watch, with_server,
}

with scenarios

test "a sign-in is refused for its token, then for being too late, and then for its number" {
  with_server(() => {
    expect sign_in("ann") == ["ok"]
    publish("1", "Oil")
    for after in ["", "2", "-1", "+1", "1.0", "1 1", "x", "١", "99999999999999999999999"] {
      expect exchange("other", "reader {ann_token} {after}\n") == ["bad_number"]
    }

    watch("other", "gas", "gas")
    expect sign_in("other", 9) == ["too_late"] and sign_in("ann", 0, bob_token) == ["too_late"]
    expect sign_in("other", 9, "guess") == ["bad_token", "closed"]
    expect exchange("silent", "reader\n") == ["bad_token", "closed"]
    watch("ann", "oil", "oil")  // None of those replaced her.
    expect exchange("padded", "reader {bob_token}  {"0".repeat(30)}1\n") == ["ok"]
  })
}

test "a signed-in reader's searches outlive the connection and the server" {
  with_server(() => {
    expect sign_in("ann") == ["ok"]
    for name in ["oil", "gone", "Banks"] { watch("ann", name, "gas") }
    watch("ann", "oil", "Oil  -olive")
    expect exchange("ann", "unwatch gone\nunwatch gone\n") == ["ok", "no_such_search"]
    publish("1", "Oil and gas")
    expect receive("ann") == ["1: Banks oil"]

    power_loss()
    restart()
    expect listed("guest").is_empty()
    expect sign_in("bob", 1, bob_token) == ["ok"] and listed("bob").is_empty()
    expect exchange("bob", "unwatch oil\n") == ["no_such_search"]
    expect sign_in("laptop", 1) == ["ok"]
    expect listed("laptop") == ["Banks gas", "oil Oil  -olive"]
    publish("2", "Olive oil and gas")
    expect receive("laptop") == ["2: Banks"]
    expect receive("bob").is_empty() and receive("guest").is_empty()
  })
}

test "a reader who's removed from READERS keeps their searches" {
  with_server(() => {
    expect sign_in("first") == ["ok"]
    watch("first", "oil", "oil")
    restart(["READERS="])
    expect sign_in("second") == ["bad_token", "closed"]
    restart(["READERS=ann:{ann_token}"])
    expect sign_in("third") == ["ok"] and listed("third") == ["oil oil"]
  })
}

test "signing in replaces my earlier connection, which changes nothing afterward" {
  with_server(() => {
    expect sign_in("old") == ["ok"]
    replies = simulate(only: [], () => tasks.map_index(2, i => {
      if i == 0 {
        return send("old", "watch a oil\nwatch b oil\nwatch c oil\n")
      }

      send("new", "reader {ann_token} 0\nlist\n")
    }))

    expect (replies[0] + send("old", "")).count(`"code":"replaced"`) == 1
    expect replies[1] == `{"type":"ok"}` + "\n" + send("new", "list\n")
    expect listed("new").size >= replies[0].count(`"ok"`)
  })
}

test "one connection can both publish and read, and its replacement doesn't inherit the login" {
  with_server(() => {
    expect sign_in("desk") == ["ok"]
    watch("desk", "oil", "oil")
    expect exchange("desk", publish_line("a", "Oil")) == ["a: oil", "ok"]
    expect sign_in("second") == ["ok", "a: oil"]
    expect exchange("second", publish_line("b", "Oil")) == ["not_publisher"]
    expect receive("desk") == ["replaced", "closed"]
  })
}
