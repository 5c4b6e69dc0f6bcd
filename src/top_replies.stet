// Choosing the reply that's sent along with a post. `showing.show` sends and records it.
import ./ranks
import ./state { State }

// A post that's about to be shown. `top_reply` is none unless the resident asked for top replies,
// and some(none) if there isn't one to send.
pub data Pick { id: Text, top_reply: Text?? = none }

pub fn pick(state: State, id: Text, wants_top_reply: Bool) -> Pick {
  if not wants_top_reply { return Pick { id } }
  Pick { id, top_reply: some(ranks.ranked(state, id, ranks.top, 1).first()) }
}
