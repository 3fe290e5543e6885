// Adding, listing and removing searches.
import server/scenarios { close, wait }
import ../main {
  bureau_token, exchange, listed, login, publish, publish_line, receive, send, sign_in, watch,
  with_server,
}

with scenarios

test "a search can be replaced and removed, by its owner alone" {
  with_server(() => {
    watch("ann", "fuel", "oil")
    watch("ann", "fuel", "gas")
    expect exchange("bo", "unwatch fuel\n") == ["no_such_search"]
    expect exchange("ann", "watch fuel -gas\nwatch b@d gas\n") == ["bad_search", "bad_search"]
    publish("1", "Oil")
    publish("2", "Gas")
    expect exchange("ann", "unwatch fuel\nunwatch fuel\n") == ["2: fuel", "ok", "no_such_search"]
    publish("3", "Gas")
    expect receive("ann").is_empty()
  })
}

test "a search's name is 1 to 64 ASCII characters, and case matters in it as in a command" {
  with_server(() => {
    longest = "x".repeat(64)
    for name in ["oil", "Oil", longest] { watch("ann", name, "oil") }
    for line in ["watch {longest}x oil", "watch é oil", "watch", "watch oil"] {
      expect exchange("ann", "{line}\n") == ["bad_search"]
    }

    expect exchange("ann", "unwatch\nunwatch OIL\n") == ["no_such_search", "no_such_search"]
    publish("1", "Oil")
    expect receive("ann") == ["1: Oil oil {longest}"]
    expect exchange("ann", "WATCH gas gas\n") == ["bad_command", "closed"]
  })
}

test "other engines' syntax is refused, and leaves my search as it was" {
  with_server(() => {
    watch("ann", "q", "oil")
    for query in ["oil~2", "oil~", "oil^2"] {
      expect exchange("ann", "watch q {query}\n") == ["bad_search"]
    }

    for query in ["oil w/5 gas", "oil PRE/3 gas"] {
      reply = send("ann", "watch q {query}\n")
      expect reply.contains(`"code":"bad_search"`) and reply.contains("near/5(oil price)")
    }

    for query in ["bank*", `"bank*"`, `near/5(oil "price cap*")`] {
      reply = send("ann", "watch q {query}\n")
      expect reply.contains(`"code":"bad_search"`) and reply.contains("no wildcards")
      expect not reply.contains("quote")
    }

    expect listed("ann") == ["q oil"]
    for i, query in [`"oil w/5 gas"`, `"10^2"`, "w/o", "9/11", "S&P/ASX", `"who?"`] {
      watch("ann", "q", query)
      publish("{i}", "Who said oil w/5 gas, 10^2, w/o 9/11 and S&P/ASX?")
      expect receive("ann") == ["{i}: q"]
    }
  })
}

test "list shows my searches in ASCII order, as I typed them" {
  with_server(() => {
    expect send("ann", "list\n") == `{"type":"searches","searches":[]}` + "\n"
    for name in ["b", "a10", "_", "Z", "a9", "gone"] { watch("ann", name, "gas") }
    expect exchange("ann", "watch b  Oil  -“Olive” \nwatch Z -gas\nunwatch gone\n")
      == ["ok", "bad_search", "ok"]
    watch("bo", "mine", "coal")
    expect send("ann", "list\n")
      == [
        `{"type":"searches","searches":[{"name":"Z","query":"gas"},{"name":"_","query":"gas"},`,
        `{"name":"a10","query":"gas"},{"name":"a9","query":"gas"},`,
        `{"name":"b","query":"Oil  -“Olive”"}]}`,
        "\n",
      ].join("")
    expect exchange("ann", "list bo\n") == ["bad_command", "closed"]
  })
}

test "a reader's 1,001st search is refused, and the rest go on" {
  set_time_limit(120s)
  with_server(() => {
    if each(false, true) { expect sign_in("ann") == ["ok"] }
    watches = List.filled_by(1000, i => "watch s{i} word{i}\n").join("")
    replies = exchange("ann", watches)
    wait(10s)  // Saved searches take a while.
    expect replies + receive("ann") == List.filled_by(1000, _ => copy "ok")
    expect exchange("ann", "watch extra oil\nwatch s0 gas\n") == ["too_many_searches", "ok"]
    publish("1", "Oil, gas and word999")
    expect receive("ann") == ["1: s0 s999"]
  })
}

test "a reader can wait all day, and its searches end with its connection" {
  with_server(() => {
    watch("ann", "oil", "oil")
    wait(24h)
    publish("1", "Oil")
    expect receive("ann") == ["1: oil"]

    close("ann")
    watch("ann", "gas", "gas")
    publish("2", "Oil and gas")
    expect receive("ann") == ["2: gas"]
  })
}

// Returns every byte that a reader and a publisher are sent, in a visit that tries each command.
fn visit(reader: Str, publisher: Str) -> List<Text> {
  [
    send(reader, "unwatch merger\nwatch merger acme\nwatch deal bid\nwatch bad -acme\nlist\n"),
    send(
      publisher,
      publish_line("1", "Acme bid", "Acme buys Zenith") + publish_line("2", "Zenith"),
    ),
    send(publisher, publish_line("1", "Again")),
    send(reader, "unwatch merger\nunwatch deal\nunwatch secret\n"),
  ]
}

test "nothing that others are sent depends on my searches, and they can't change them" {
  with_server(() => {
    alone = visit("bo", "desk")
    expect alone[3].contains(`"searches":["deal","merger"]`)

    watch("ann", "merger", "acme")
    watch("ann", "secret", "zenith")
    login("bureau", bureau_token)
    renumbered = alone.map(text => text.replace(`"number":1,`, `"number":3,`))
    expect visit("cy", "bureau") == renumbered
    close("cy")
    publish("3", "Acme and Zenith")
    expect receive("ann") == ["1: merger secret", "2: secret", "3: merger secret"]
  })
}
