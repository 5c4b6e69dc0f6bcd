// Choosing the reply that's sent along with a post. `showing.show` sends and records it.
import ./ranks
import ./state { State }

// A post that's about to be shown. `top_reply` is none unless the resident asked for top replies,
// and some(none) if there isn't one to send.
pub data Pick { id: Text, top_reply: Text?? = none }

// Returns the direct reply that comes first in the post's list, and looks at none of the others.
pub fn first_reply(state: State, id: Text) -> Text? {
  ranks.ranked(state, id, ranks.top, 1).first()
}

pub fn pick(state: State, id: Text, wants_top_reply: Bool) -> Pick {
  Pick { id, top_reply: if wants_top_reply { some(first_reply(state, id)) } else { none } }
}
