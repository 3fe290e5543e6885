import json { Json }

pub type ArticleId = Text where 1 <= it.size <= 128, "must be 1 to 128 bytes"

// An article as its publisher wrote it.
pub data Article { id: ArticleId, headline: Text, body: Text }

pub Article is Json
