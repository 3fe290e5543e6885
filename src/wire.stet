// The state that all connections share. A change runs on a draft, so if it fails or panics, the
// state stays as it was and the other connections carry on.
import shared_state { KeyQueue, SharedState, Visitor }
import ./article { Article }

const remembered_articles = 100_000

pub shared port Shared = SharedState<Wire>

pub type Wire {
  recent_ids: KeyQueue<(Text, Text)> = KeyQueue(),  // a publisher, and its id for an article
}

fn Wire.visit_tables(edit self, edit visitor: Visitor) { @recent_ids.visit(edit visitor) }

pub fn new() -> SharedState<Wire> { shared_state.new(Wire {}, Wire.visit_tables) }

// Returns false for an article that was published already, as when a publisher tries again because
// it lost the reply.
pub fn Wire.publish(edit self, publisher: Str, article: Article) -> Bool {
  id: (Text, Text) = (publisher, article.id)
  if @recent_ids.has(id) { return false }
  @recent_ids.push_back(id)
  if @recent_ids.size() > remembered_articles { _ = @recent_ids.pop_front() }
  true
}
