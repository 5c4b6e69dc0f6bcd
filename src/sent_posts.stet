// The form in which a /show route sends a post.
import format { Flat }
import json { Json }
import ./languages { Language }
import ./receptions { Reception }
import ./top_replies { Pick }

// `reception` is as it stood before this showing was counted.
pub data ShownPost {
  id: Text,
  parent: Text?,
  author: Text,
  posted: Moment,
  is_translated: Bool,
  language: Language,  // of this version
  can_read: Bool,
  text: Text,
  translator: Text?,
  replies: Int,
  voted: Bool,
  reception: Reception,
}

pub ShownPost is Json { writes_null = true }

// A post in an answer. JSON needs a `??` for a field that may be left out or be null. Only this
// module sees that, and the others use the methods below.
pub type SentPost { pub readonly post: Flat<ShownPost>, top_reply: ShownPost?? }

pub SentPost is Json

// This has no `top_reply` field.
pub fn SentPost.alone(take post: ShownPost) -> SentPost {
  SentPost { post: Flat(post), top_reply: none }
}

// This has one, which is null if there's no reply.
pub fn SentPost.with_top_reply(take post: ShownPost, take reply: ShownPost?) -> SentPost {
  SentPost { post: Flat(post), top_reply: some(reply) }
}

// Returns the top reply, if one is sent. This is `inline` for the proof of `record_all`.
pub inline fn SentPost.reply(self) -> read ShownPost? {
  if @top_reply is some(some(reply)) { reply } else { none }
}

// Whether `holds` is true of the post, and of any top reply that it comes with.
pub spec fn SentPost.all(self, holds: fn(ShownPost) -> Bool) -> Bool {
  holds(@post.value) and if @top_reply is some(some(reply)) { holds(reply) }
}

// Whether an answer has this post, at the top level or as a top reply.
pub spec fn is_sent(answer: [SentPost], id: Str) -> Bool {
  any sent in answer { sent.pick().has(id) }
}

pub spec fn is_sent_readable(answer: [SentPost], id: Str) -> Bool {
  any sent in answer { not sent.all(it => it.id != id or not it.can_read) }
}

pub spec fn SentPost.pick(self) -> Pick {
  Pick {
    id: @post.value.id,
    top_reply: match @top_reply {
      some(some(reply)) => :chosen(reply.id)
      some(none) => :nothing_to_send
      none => :not_asked
    },
  }
}
