// What crosses the socket. A client sends a command on each line, and the server sends a JSON
// object on each line.
import json { Json }
import server/listener
import ./article { Article, ArticleId, IndexedArticle }
import ./delivery { Delivery }
import ./numbers { NumberRange }
import ./quotas { NoRoom }
import ./search { Search }
import ./syntax

pub const max_publisher_line_size = 1 << 20
pub const max_reader_line_size = 16 << 10  // Anyone can send these, and needn't finish them.
const max_name_size = 64
const max_copied_size = 16 << 10  // Copying an article of this size is quicker than more writes.

pub type Command =
  | watch(Search)
  | unwatch(name: Text)
  | list
  | login(token: Text)
  // A bad number is only refused once the token has been checked.
  | reader(token: Text, after: Int?)
  | publish(Article)
  | withdraw(id: ArticleId)

data Withdrawal { id: ArticleId }

Withdrawal is Json

pub type Message =
  | ok
  | error(Problem)
  | article(Delivery)
  | searches(Listing)
  // Articles that are no longer kept or that damage has lost, or one that was withdrawn.
  | gap(NumberRange)

pub Message is Json { tag = :member("type") }

pub data Listing { searches: List<Listed> }
pub data Listed { name: Text, query: Text }

// Why a command was refused, or a connection was ended. Programs go by the code.
pub data Problem {
  code: Code,
  message: Text,
  number: Int? = none,  // the article that couldn't be prepared for this reader
}

pub type Code =
  | bad_command
  | bad_search
  | too_many_searches
  | no_such_search
  | bad_token
  | try_later
  | too_late
  | bad_number
  | replaced
  | not_publisher
  | bad_article
  | duplicate
  | no_such_article
  | fell_behind
  | too_costly
  | too_long
  | full
  | idle
  | shutting_down

// A client is told `full` in one of three ways. Fail with the one for what there's no room for.
//
// A command's change. It's refused, and the connection goes on.
pub fn full_for_command() -> Problem { full_problem() }

// One article that a reader is due. The connection ends, and the reader is told the number, so
// that they can go on without it. If it has been withdrawn, they get a gap instead.
pub fn full_for_article(number: Int) -> CutOff { :no_room_for_article(number) }

// Anything else that a connection can't go on without. It ends, with no number.
pub fn full_for_connection() -> listener.EndReason { :full }

fn full_problem() -> Problem { Problem { code: :full, message: "the server is full" } }

pub fn no_room_for_search(no_room: NoRoom) -> Problem {
  match no_room {
    :for_reader => Problem { code: :too_many_searches, message: "unwatch another search first" }
    :for_address => Problem { code: :too_many_searches, message: "your address has too many" }
    :on_server => full_for_command()
  }
}

pub fn no_such_search() -> Problem {
  Problem { code: :no_such_search, message: "you have no search with that name" }
}

// Why a reader can't be sent its next article. Going on without it would hide the loss.
pub type CutOff =
  | fell_behind
  | too_costly(number: Int)
  | no_room_for_article(number: Int)
  | replaced

pub fn CutOff.problem(self) -> Problem {
  match self {
    :fell_behind => Problem { code: :fell_behind, message: "you missed the articles from here on" }
    :too_costly(number) => Problem {
      code: :too_costly,
      message: "your searches took too long to match",
      number,
    }
    :no_room_for_article(number) => Problem { ..full_problem(), number }
    :replaced => Problem { code: :replaced, message: "you signed in on another connection" }
  }
}

// What a client is told when the listener ends its connection, if anything.
pub fn goodbye(reason: listener.EndReason) -> Problem? {
  match reason {
    :full => full_problem()
    :idle => Problem { code: :idle, message: "you were silent for too long" }
    :too_long => Problem {
      code: :too_long,
      message: "a line can be 16 KiB, or 1 MiB after a login",
    }
    :draining => Problem { code: :shutting_down, message: "the server is shutting down" }
    :stopped(_) | :closed | :aborted => none
  }
}

pub fn parse_command(line: [u8]) -> Command fails Problem {
  (verb, rest) = first_word(line.utf8() else fail not_a_command("a line must be UTF-8"))
  match verb {
    "watch" => :watch(parse_search(rest))
    "unwatch" => :unwatch(rest)
    "list" if rest.is_empty() => :list
    "login" => :login(rest)
    "reader" => {
      (token, after) = first_word(rest)
      :reader(token, after.bytes.parse_digits(10))
    }
    "publish" => :publish(parse_fields<Article>(rest))
    "withdraw" => :withdraw(parse_fields<Withdrawal>(rest).id)
    else => fail not_a_command("there is no such command")
  }
}

fn not_a_command(message: Str) -> Problem { Problem { code: :bad_command, message } }

// Returns the first word of `text`, and the rest without the spaces around it.
fn first_word(text: Str) -> (Str, Str) {
  (word, rest) = text.trim().cut(' ')
  (word, (rest else "").trim())
}

fn is_search_name(name: Str) -> Bool {
  1 <= name.size <= max_name_size
    and name.bytes.all(byte => byte.is_letter() or byte.is_digit() or byte is '-' | '_' | '.')
}

fn parse_search(text: Str) -> Search fails Problem {
  (name, query) = first_word(text)
  if not is_search_name(name) {
    message = "a search's name is 1 to {max_name_size} of the characters A-Z a-z 0-9 - _ ."
    fail Problem { code: :bad_search, message }
  }

  syntax.parse_search(name, query) catch e {
    fail Problem { code: :bad_search, message: e.message }
  }
}

// An unknown field is refused, since readers would never see it.
fn parse_fields<T: Json + Owned>(text: Str) -> T fails Problem {
  json.decode_strict<T>(text) catch e { fail Problem { code: :bad_article, message: "{e}" } }
}

// A message as it's sent. A large article's JSON is shared by its readers' lines, so however many
// of them are slow to read it, it's in memory once.
pub type Line = whole(Text) | split(start: Text, article: Frozen<Text>, end: Text)

// What's written to the socket, in order.
pub spec fn Line.parts(self) -> [[u8]] {
  match self {
    :whole(text) => [text.bytes]
    :split(start, article, end) => [start.bytes, article.value.bytes, end.bytes]
  }
}

pub spec fn Line.ends_with_article(self, encoded: Text) -> Bool {
  match self {
    :whole(text) => text.bytes.ends_with(encoded.bytes + "}\n".bytes)
    :split(_, article, end) => article.value == encoded and end == "}\n"
  }
}

pub fn Message.text(self) -> Text { json.encode(self) + "\n" }

pub fn Message.line(self) -> Line { :whole(@text()) }

pub fn article_line(take delivery: Delivery, article: IndexedArticle) -> Line {
  claim result.ends_with_article(article.encoded.value)

  var start = json.encode(Message.article(delivery))
  _ = start.pop()  // The object stays open for the article.
  start.add(`,"article":`)
  if article.encoded.value.size <= max_copied_size {
    return :whole(start + article.encoded.value + "}\n")
  }

  start.shrink_to_fit()
  :split(start, article.encoded, "}\n")
}
