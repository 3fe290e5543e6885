// What a reader is sent live, and in what order.
import json
import tasks
import server/scenarios
import ../main {
  exchange, login, publish, publish_line, receive, send, sign_in, watch, with_server,
}

with scenarios

test "an article comes with marked excerpts, whose offsets count characters" {
  with_server(() => {
    watch("ann", "bank", `"central bank"`)
    publish("1", "Rates rise", "Zürich 🎉\nThe Central Bank acted.")
    expect send("ann", "")
      == [
        `{"type":"article","number":1,"searches":["bank"],`,
        `"excerpts":[{"field":"body","start":9,"end":32,`,
        `"html":"The <mark>Central Bank</mark> acted.",`,
        `"marks":[{"start":13,"end":25,"searches":["bank"]}]}],"has_every_mark":true,`,
        `"article":{"id":"1","headline":"Rates rise","body":"Zürich 🎉\nThe Central Bank acted."}}`,
        "\n",
      ].join("")
  })
}

test "an article of any size arrives whole, on one line" {
  body = "é\"\n".repeat(each(0, 2000, 3000, 100_000))
  with_server(() => {
    watch("ann", "oil", "oil")
    publish("1", "Oil", body)
    received = send("ann", "")
    expect received.count("\n") == 1 and received.ends_with("\n")
    expect json.parse(received).at("article").at("body").text() == body
  })
}

test "each reader gets an article once, with all of its own matching searches" {
  with_server(() => {
    watch("ann", "rates", "rates")
    watch("ann", "bank", `"central bank"`)
    watch("ann", "same", "rates")
    watch("ann", "not-up", "rates -rise")
    watch("bo", "rates", "headline:bank")
    watch("bo", "mine", "near/1(rates bank)")
    watch("cy", "rates", `"bank central"`)
    publish("1", "Rates rise", "The central bank raised rates.\nRates last rose in May.")
    publish("2", "Storm nears")
    expect exchange("desk", publish_line("1", "Rates rise")) == ["duplicate"]

    expect receive("ann") == ["1: bank rates same"]
    expect receive("bo") == ["1: mine"]
    expect receive("cy").is_empty()
  })
}

test "with several publishers at once, readers get every article in the same order" {
  with_server(() => {
    for i in 0..3 { login("desk-{i}") }
    for reader in ["ann", "bo"] { watch(reader, "oil", "oil") }
    _ = simulate(only: [], () => tasks.map_index(3, i => {
      send("desk-{i}", publish_line("{i}", "Oil"))
    }))

    received = receive("ann")
    expect received.sorted() == ["0: oil", "1: oil", "2: oil"]
    expect receive("bo") == received
  })
}

test "an article that races with a change of searches is on the right side of the reply" {
  with_server(() => {
    if each(false, true) { expect sign_in("ann") == ["ok"] }
    watch("ann", "a", "oil")
    replies = simulate(only: [], () => tasks.map_index(2, i => {
      if i == 0 { return exchange("ann", "watch b oil\nunwatch a\n") }
      exchange("desk", publish_line("1", "Oil"))
    }))

    received = (replies[0] + receive("ann")).join(", ")
    expect received is "1: a, ok, ok" | "ok, 1: a b, ok" | "ok, ok, 1: b"
  })
}

test "articles arrive while a reader is partway through a command" {
  with_server(() => {
    watch("ann", "oil", "oil")
    expect send("ann", "watch gas g") == ""
    publish("1", "Oil")
    expect receive("ann") == ["1: oil"]
    expect exchange("ann", "as\n") == ["ok"]
  })
}

test "a reader who stalls holds up nobody, and is told where its articles stop" {
  set_time_limit(120s)
  with_server(() => {
    for reader in ["stalled", "ann"] { watch(reader, "oil", "oil") }
    body = " ".repeat(1_000_000)
    for i in 0..20 {
      publish("{i}", "Oil", body)
      expect receive("ann") == ["{i}: oil"]
    }

    // One article was on its way, and 16 more fit in the backlog.
    expect receive("stalled") == List.filled_by(17, i => "{i}: oil") + ["fell_behind", "closed"]
  })
}
