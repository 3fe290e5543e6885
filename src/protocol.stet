// What crosses the socket. A client sends a command on each line, and the server sends a JSON
// object on each line.
import json { Json }
import ./article { Article }

pub const max_line_size = 1 << 20

pub type Command = login(token: Text) | publish(Article)

pub type Message = ok | error(Problem)

pub Message is Json { tag = :member("type") }

// Why a command was refused, or a connection was ended. Programs go by the code.
pub data Problem { code: Code, message: Text }

pub type Code =
  | bad_command
  | bad_token
  | try_later
  | not_publisher
  | bad_article
  | duplicate
  | too_long
  | full
  | idle
  | shutting_down

pub fn parse_command(line: [u8]) -> Command fails Problem {
  (verb, rest) = first_word(line.utf8() else fail not_a_command("a line must be UTF-8"))
  match verb {
    "login" => :login(rest)
    "publish" => :publish(parse_article(rest))
    else => fail not_a_command("there is no such command")
  }
}

fn not_a_command(message: Str) -> Problem { Problem { code: :bad_command, message } }

// Returns the first word of `text`, and the rest without the spaces around it.
fn first_word(text: Str) -> (Str, Str) {
  (word, rest) = text.trim().cut(' ')
  (word, (rest else "").trim())
}

// An unknown field is refused, since readers would never see it.
fn parse_article(text: Str) -> Article fails Problem {
  json.decode_strict<Article>(text) catch e { fail Problem { code: :bad_article, message: "{e}" } }
}

pub fn Message.line(self) -> Text { json.encode(self) + "\n" }
