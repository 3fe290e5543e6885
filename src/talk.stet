// Handles one connection: it runs the client's commands, and sends it articles between them.
import net
import shared_state
import tasks
import server/auth_throttle
import server/config
import server/listener
import ./accounts
import ./archive { Archive, Retention, database }
import ./article { Article }
import ./catch_up { CatchUp }
import ./feed
import ./inbox { Notice }
import ./protocol { Command, CutOff, Listed, Listing, Message, Problem }
import ./room
import ./saving
import ./search { Search }
import ./search_index { ReaderId }
import ./sending { send_article, send_line }
import ./wire { Shared }

pub const options: listener.Options = listener.Options {
  read_timeout: 60s,
  shutdown_timeout: 4s,
  // A limit on memory here would count the articles that a catch-up has indexed for everyone.
  limits: tasks.Limits { cpu: :per_slice(10s) },
  files_per_connection: 0,
}

// What the server was started with.
pub data Setup { publishers: config.Tokens, readers: config.Tokens, retention: Retention }

// However the connection ends, even in a panic, its Session is dropped and the reader leaves.
unique type Session {
  reader: ReaderId,
  socket: net.ConnId,
  publisher: Text? = none,    // who has logged in
  account: Text? = none,      // who has signed in as a reader
  catch_up: CatchUp? = none,  // until it has had every article that it missed
} cleanup leave(reader)

fn leave(reader: ReaderId) {
  shared_state.change(Shared, (state, _) => state.leave(reader))
}

pub fn handle_connection(edit connection: listener.Connection, setup: Setup) {
  room.wait_for_room()
  address = connection.source()
  reader = shared_state.change(Shared, (state, _) => state.join(address))
  var session = Session { reader, socket: connection.socket }
  converse(edit connection, edit session, setup) catch CutOff(cut_off) {
    send_line(edit connection, Message.error(cut_off.problem()).line())
  }
}

fn converse(edit connection: listener.Connection, edit session: Session, setup: Setup) {
  // No failure to send an article is swallowed.
  claim before send_news(_, _, _) { send_news never failed }

  reader = session.reader
  loop {
    send_news(edit connection, edit session, newest())
    connection.idle_timeout = session.idle_timeout()
    if session.account is not none { connection.read_timeout = forever }
    connection.mark_idle()

    // A catch-up always has news, so the read below may return without looking for a command, which
    // would then wait for a whole further round of articles.
    if session.catch_up is not none {
      _ = connection.wait_for_input_or(wire.signal_for(reader), 0s, () => false)
    }

    line = connection.read_line_or(
      session.max_line_size(),
      wire.signal_for(reader),
      () => shared_state.read(Shared, state => state.has_news(reader)),
    ) else continue
    if line.trim().is_empty() { continue }

    reply = session.run(protocol.parse_command(line), setup) catch Problem(problem) {
      Reply { message: :error(problem), after: newest() }
    }

    // What was published before the command goes before its reply, so that no article names a
    // search after it's said to be gone.
    send_news(edit connection, edit session, reply.after)
    send_line(edit connection, reply.message.line())
    if ends_connection(reply.message) { return }
  }
}

// `after` is the number of the last article that was accepted before the command took effect.
data Reply { message: Message, after: Int }

fn newest() -> Int { database.state().newest }

// This leaves articles numbered above `through`, so that a busy wire doesn't shut out commands.
fn send_news(edit connection: listener.Connection, edit session: Session, through: Int) {
  if edit session.catch_up is some(catch_up) {
    send_catch_up(edit connection, session.reader, edit catch_up, through)
    if catch_up.go_live() { session.catch_up = none }
  } else {
    send_articles(edit connection, session.reader, through)
  }
}

fn send_catch_up(
  edit connection: listener.Connection,
  reader: ReaderId,
  edit catch_up: CatchUp,
  through: Int,
) {
  // Each offer and gap is sent on, or else the connection ends.
  claim after CatchUp.advance(_) returned some(:offer(offer)) { send_article(offer: offer) called }
  claim after CatchUp.advance(_) returned some(:gap(_)) { send_line called }

  claim before CatchUp.advance(_) {
    CatchUp.advance never failed and send_article never failed and send_line never failed
  }

  claim if succeeds {
    catch_up.progress.next > through and send_article never failed and send_line never failed
  }

  while catch_up.has_more(through) {
    accounts.end_if_replaced(reader)
    connection.mark_idle()
    if listener.is_draining() { fail listener.EndReason.draining }
    match take catch_up.advance() {
      some(:offer(offer)) => send_article(edit connection, offer)
      some(:gap(gap)) => send_line(edit connection, Message.gap(gap).line())
      none => {}
    }
  }
}

fn has_notice(reader: ReaderId, through: Int) -> Bool {
  shared_state.read(Shared, state => state.has_notice(reader, through))
}

fn send_articles(edit connection: listener.Connection, reader: ReaderId, through: Int) {
  // What's taken from the inbox is sent on, or else the connection ends.
  claim if succeeds {
    send_article never failed and send_article.calls.size == take_notice.calls.size
  }

  claim before take_notice(_) {
    send_article never failed and send_article.calls.size == take_notice.calls.size
  }

  claim before send_article(_, offer) {
    last take_notice(reader) returned notice and notice is :offer(taken) and identical(taken, offer)
  }

  loop {
    accounts.end_if_replaced(reader)
    if not has_notice(reader, through) { return }
    match take take_notice(reader) {
      :offer(offer) => send_article(edit connection, offer)
      :fell_behind => fail CutOff.fell_behind
    }
  }
}

fn take_notice(reader: ReaderId) -> Notice {
  shared_state.change(Shared, (state, _) => state.take_notice(reader))
    else panic("only this task takes from the reader's inbox")
}

// There may be no news for hours. TCP keepalive drops a reader or a publisher that has gone.
fn Session.idle_timeout(self) -> Duration {
  is_reading = shared_state.read(Shared, state => state.has_searches(@reader))
  if is_reading or @publisher is not none or @account is not none {
    forever
  } else {
    options.idle_timeout
  }
}

fn Session.max_line_size(self) -> Int {
  if @publisher is none { protocol.max_reader_line_size } else { protocol.max_publisher_line_size }
}

// Such a client may be speaking another protocol, or guessing tokens.
fn ends_connection(reply: Message) -> Bool {
  reply is :error(problem) and problem.code is :bad_command | :bad_token | :try_later
}

fn Session.run(edit self, command: Command, setup: Setup) -> Reply {
  claim command is :login(_) or @publisher == old @publisher
  claim command is :reader(_, _)
    or (@account == old @account and identical(@catch_up, old @catch_up))

  // Neither list's tokens are tried for the other.
  claim before Session.login(_, _, tokens) { identical(tokens, setup.publishers) }
  claim before Session.sign_in(_, _, _, tokens) { identical(tokens, setup.readers) }

  // No command is skipped, and no refusal is passed off as `ok`.
  claim if succeeds {
    match command {
      :watch(_) => Session.watch returned _
      :unwatch(name) => Session.unwatch(name: name) returned _
      :list => result.message is :searches(_)
      :login(token) => Session.login(token: token) returned _
      :reader(token, _) => Session.sign_in(token: token) returned _
      :publish(article) => Session.publish(article: article) returned _
      :withdraw(id) => Session.withdraw(id: id) returned _
    }
  }

  match command {
    :watch(search) => return Reply { message: :ok, after: @watch(Frozen.of(search)) }
    :unwatch(name) => return Reply { message: :ok, after: @unwatch(name) }
    :list => return Reply { message: :searches(@list()), after: newest() }
    :reader(token, handled) => return Reply {
      message: :ok,
      after: @sign_in(token, handled, setup.readers),
    }
    :login(token) => @login(token, setup.publishers)
    :publish(article) => @publish(article, setup.retention)
    :withdraw(id) => @withdraw(id)
  }

  Reply { message: :ok, after: newest() }
}

// Returns the number of the last article that the change is too late for, as `unwatch` does.
fn Session.watch(self, search: Frozen<Search>) -> Int {
  // The reply is `ok` only if the search was added.
  claim if succeeds {
    match @account {
      some(account) => accounts.watch(account: account, search: search) returned _
      none => wire.Wire.watch(reader: @reader, search: search) returned _
    }
  }

  if not room.make_room(room.memory_kept_for_articles) { fail protocol.full_for_command() }
  if @account is some(account) { return accounts.watch(@reader, account, search) }

  saved = database.state().search_count()
  shared_state.change(Shared, (state, _) => state.watch(@reader, search, saved)) catch no_room {
    fail protocol.no_room_for_search(no_room)
  }

  newest()
}

fn Session.unwatch(self, name: Str) -> Int {
  claim if succeeds {
    match @account {
      some(account) => accounts.unwatch(account: account, name: name) returned _
      none => wire.Wire.unwatch(reader: @reader, name: name) returned true
    }
  }

  if @account is some(account) { return accounts.unwatch(@reader, account, name) }
  if not shared_state.change(Shared, (state, _) => state.unwatch(@reader, name)) {
    fail protocol.no_such_search()
  }

  newest()
}

fn Session.list(self) -> Listing {
  claim before Archive.queries_of(_, account) { @account == account }
  claim before wire.Wire.queries_of(_, reader) { reader == @reader }

  queries = match @account {
    some(account) => database.state().queries_of(account)
    none => shared_state.read(Shared, state => state.queries_of(@reader))
  }

  Listing { searches: queries.sorted().map(((name, query)) => Listed { name, query }) }
}

// Returns `handled`, since the reply goes before every later article.
fn Session.sign_in(edit self, token: Str, handled: Int?, readers: config.Tokens) -> Int {
  // Only a valid token signs in, and only to its owner's account and catch-up.
  claim before accounts.sign_in(_, name) {
    last auth_throttle.verify_token_text(_, tried, tokens) returned outcome
      and tried == token
      and identical(tokens, readers)
      and outcome is :valid(owner)
      and owner == name
  }

  claim if succeeds {
    @account is some(name)
      and accounts.sign_in(reader: @reader, account: name) returned _
      and @catch_up is some(started)
      and started.account == name
      and handled == started.progress.next - 1
  } else {
    identical(self, old self)
  }

  account = @owner_of(token, readers, "reader")
  if @account is not none or shared_state.read(Shared, state => state.has_searches(@reader)) {
    fail Problem { code: :too_late, message: "sign in once, and before you watch anything" }
  }

  if handled is not some(after) or after > newest() {
    message = "give the number of the last article that you handled, or 0"
    fail Problem { code: :bad_number, message }
  }

  newest_before = accounts.sign_in(@reader, account)
  @account = account
  @catch_up = CatchUp(@reader, account, after, newest_before)
  after
}

fn Session.login(edit self, token: Str, publishers: config.Tokens) fails Problem {
  // Only a valid token makes a publisher, and it makes the one whose token it is.
  claim @publisher == old @publisher
    or (last auth_throttle.verify_token_text(_, tried, tokens) returned outcome
      and tried == token
      and identical(tokens, publishers)
      and outcome is :valid(name)
      and @publisher == name)

  @publisher = @owner_of(token, publishers, "publisher")
}

fn Session.owner_of(self, token: Str, tokens: config.Tokens, kind: Str) -> Text fails Problem {
  match auth_throttle.verify_token_text(@socket, token, tokens) {
    :valid(name) => name
    :invalid => fail Problem { code: :bad_token, message: "that isn't a {kind}'s token" }
    :try_later => fail Problem { code: :try_later, message: "too many wrong tokens were tried" }
  }
}

fn Session.publish(self, article: Article, retention: Retention) {
  // The reply is `ok` only if the article was saved.
  claim if succeeds { Archive.accept returned true }
  claim before Archive.accept(_, _, offered, _) { offered.source == article }
  claim if @publisher is none { Archive.accept never called }

  publisher = @publisher else fail Problem { code: :not_publisher, message: "log in to publish" }

  room.make_room_for(article)
  indexed = room.index_with_room(article) else fail protocol.full_for_command()
  if not saving.save(saved => saved.accept(publisher, indexed, retention)) {
    fail Problem { code: :duplicate, message: "an article with that id was published already" }
  }
}

fn Session.withdraw(self, id: Str) {
  // The reply is `ok` only if the withdrawal was saved, and it can only be of one's own article.
  claim if succeeds { Archive.withdraw returned true and saving.save returned _ }
  claim before Archive.withdraw(_, owner, withdrawn, _) { @publisher == owner and withdrawn == id }

  publisher = @publisher else fail Problem { code: :not_publisher, message: "log in to withdraw" }

  feed.pass_on()  // The wire can't count an article that it hasn't seen.
  oldest = database.state().oldest
  unsent = shared_state.read(Shared, state => state.unsent(oldest))
  if not saving.save(is_removal: true, saved => saved.withdraw(publisher, id, unsent)) {
    fail Problem { code: :no_such_article, message: "you have no article with that id" }
  }
}

// The listener calls this whenever a connection ends, unless handle_connection returned normally.
pub fn send_goodbye(socket: net.Conn, reason: listener.EndReason) {
  problem = protocol.goodbye(reason) else return
  _ = Net.write(socket, Message.error(problem).text())
}
