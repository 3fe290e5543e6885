// Which lines a connection takes, and when it's ended.
import json
import server/scenarios { wait, write_bytes }
import ../main { bureau_token, exchange, publish_line, receive, send, sign_in, watch, with_server }

with scenarios

test "blank lines are ignored, and a line may end in CR LF" {
  with_server(() => { expect exchange("ann", "\n \r\nwatch oil oil\r\n") == ["ok"] })
}

test "a line that isn't a command ends the connection" {
  line = each<List<u8>>(copy "hello\n".bytes, [255, '\n'])
  with_server(() => {
    reply = write_bytes("stranger", concat([line, publish_line("1", "Rates rise")]), 1s)
    expect json.parse(reply.bytes()).at("code").text() == "bad_command"
    expect reply.is_closed()
  })
}

test "a line that's too long ends the connection" {
  with_server(() => {
    expect exchange("desk", publish_line("1", "x".repeat(1 << 20))) == ["too_long", "closed"]
  })
}

test "only a publisher can send a line of over 16 KiB" {
  with_server(() => {
    longest = "watch oil oil".pad_end(16 << 10)
    expect exchange("ann", "{longest}\n") == ["ok"]
    expect exchange("ann", "{longest} \n") == ["too_long", "closed"]

    line = publish_line("1", "x".repeat(20_000))
    expect exchange("bureau", "login {bureau_token}\n{line}") == ["ok", "ok"]
  })
}

test "a silent client is dropped, unless it's a publisher" {
  with_server(() => {
    expect receive("visitor").is_empty()
    wait(61s)
    expect receive("visitor") == ["idle", "closed"]
    expect exchange("desk", publish_line("1", "Rates rise")) == ["ok"]
  })
}

test "a reader who stops in the middle of a line is dropped" {
  with_server(() => {
    watch("ann", "oil", "oil")
    expect send("ann", "watch gas g") == ""
    wait(50s)
    expect receive("ann").is_empty()
    wait(10s)
    expect receive("ann") == ["idle", "closed"]
  })
}

test "a signed-in reader is never ended for being idle" {
  with_server(() => {
    expect sign_in("ann") == ["ok"]
    wait(2h)
    expect send("ann", "watch gas g") == ""
    wait(2h)
    expect exchange("ann", "as\n") == ["ok"]
  })
}
