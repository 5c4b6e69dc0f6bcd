// The form in which a /show route sends a post.
import format { Flat }
import json { Json }
import ./languages { Language }
import ./receptions { Reception }
import ./top_replies { Pick }

// `reception` is as it stood before this showing was counted.
pub data ShownPost {
  id: Text,
  parent: Text?,
  author: Text,
  posted: Moment,
  is_translated: Bool,
  language: Language,  // of this version
  can_read: Bool,
  text: Text,
  translator: Text?,
  replies: Int,
  voted: Bool,
  reception: Reception,
}

pub ShownPost is Json { writes_null = true }

// A post in an answer. `top_reply` is left out if it's none, and is null if it's some(none).
pub data SentPost { post: Flat<ShownPost>, top_reply: ShownPost?? }

pub SentPost is Json

// Whether `holds` is true of the post, and of any top reply that it comes with.
pub spec fn SentPost.all(self, holds: fn(ShownPost) -> Bool) -> Bool {
  holds(@post.value) and if @top_reply is some(some(reply)) { holds(reply) }
}

// Whether an answer has this post, at the top level or as a top reply.
pub spec fn is_sent(answer: [SentPost], id: Str) -> Bool {
  any sent in answer { sent.pick().has(id) }
}

pub spec fn is_sent_readable(answer: [SentPost], id: Str) -> Bool {
  any sent in answer { not sent.all(it => it.id != id or not it.can_read) }
}

pub spec fn SentPost.pick(self) -> Pick {
  Pick {
    id: @post.value.id,
    top_reply: match @top_reply {
      some(some(reply)) => some(some(reply.id))
      some(none) => some(none)
      none => none
    },
  }
}
