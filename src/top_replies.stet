// Choosing the reply that's sent along with a post. `showing.show` sends and records it.
import ./list_index { is_in_list, key_of }
import ./state { State }

// Whether the resident asked for top replies, and if so the id of the one to send.
pub type TopReply = not_asked | nothing_to_send | chosen(Text)

// A post that's about to be shown.
pub data Pick { id: Text, top_reply: TopReply = :not_asked }

pub spec fn Pick.has(self, id: Str) -> Bool {
  @id == id or (@top_reply is :chosen(reply) and reply == id)
}

// Whether `id` is a direct reply to `parent`, and none of the others scores more.
pub spec fn is_first_reply(state: State, parent: Str, id: Str) -> Bool {
  opaque
  is_in_list(state, parent, id) and every other: Text {
    if is_in_list(state, parent, other) { key_of(state, other) <= key_of(state, id) }
  }
}

// Whether the post comes with its first reply, if it has any, just when that was asked for.
pub spec fn Pick.is_as_asked(self, state: State, wants_top_reply: Bool) -> Bool {
  opaque
  match @top_reply {
    :not_asked => not wants_top_reply
    :nothing_to_send => wants_top_reply and every other: Text { not is_in_list(state, @id, other) }
    :chosen(reply) => wants_top_reply and is_first_reply(state, @id, reply)
  }
}

// Returns the direct reply that comes first in the post's list, and looks at none of the others.
pub fn first_reply(state: State, id: Text) -> Text? {
  claim if result is some(reply) { is_first_reply(state, id, reply) }
  claim if result is none {
    every other: Text { not is_in_list(state, id, other) }
  }

  list_index.ranked(state, id, list_index.top, 1).first()
}

pub fn pick(state: State, id: Text, wants_top_reply: Bool) -> Pick {
  claim result.id == id and result.is_as_asked(state, wants_top_reply)

  if not wants_top_reply { return Pick { id } }
  reply = first_reply(state, id) else return Pick { id, top_reply: :nothing_to_send }
  Pick { id, top_reply: :chosen(reply) }
}
