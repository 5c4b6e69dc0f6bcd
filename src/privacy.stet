// Proves that one resident's views, votes and languages make no difference to what another is sent,
// as long as the totals stay the same. Nothing calls this code. A new reply needs a proof here.
import ./correcting
import ./languages { Language, Languages }
import ./queue
import ./receptions
import ./state { Resident, State }
import ./top_replies
import ./versions
import ./views { View }
import ./voting
import ./withdrawing

// A view has its resident's showings of a post, and their vote. The post's counts are left alone.
pub type Secret = view(post_id: Text, view: View?) | last_visit(u32) | languages(Languages)

fn with_secret(state: State, owner: Str, secret: Secret) -> State {
  var other = copy state
  match secret {
    :view(post_id, some(view)) => other.views.put((owner, post_id), view)
    :view(post_id, none) => other.views.remove((owner, post_id))
    :last_visit(number) => other.last_visits.put(owner, number)
    :languages(reads) => if other.residents.get(owner) is some(resident) {
      other.residents.put(owner, Resident { ..resident, reads })
    }
  }

  other
}

// A refusal could give a secret away too, so those are compared as well.
type Outcome<T, E> = replied(T) | refused(E)

fn outcome<T, E>(f: fn() -> T fails E) -> Outcome<T, E> {
  :replied(f() catch failure { return :refused(failure) })
}

pub fn a_shown_post_keeps_secrets(
  state: State,
  owner: Str,
  secret: Secret,
  caller: Str,
  id: Str,
  asked: Language?,
  now: Moment,
) -> ProofOnly<Bool> fails nothing {
  claim result

  if caller == owner { return proof_only(true) }
  other = with_secret(state, owner, secret)
  before = outcome(() => versions.as_shown(state, caller, id, asked, now))
  after = outcome(() => versions.as_shown(other, caller, id, asked, now))
  proof_only(identical(before, after))
}

pub fn a_top_reply_keeps_secrets(
  state: State,
  owner: Str,
  secret: Secret,
  id: Text,
) -> ProofOnly<Bool> fails nothing {
  claim result

  other = with_secret(state, owner, secret)
  before = top_replies.first_reply(state, id)
  after = top_replies.first_reply(other, id)
  proof_only(before == after)
}

pub type Vote = unchanged | cast | taken_back

fn after_voting(state: State, vote: Vote, caller: Str, id: Str) -> State {
  var next = copy state
  match vote {
    :unchanged => {}
    :cast => voting.add_vote(edit next, caller, id)
    :taken_back => voting.remove_vote(edit next, caller, id)
  }

  next
}

pub fn votes_and_receptions_keep_secrets(
  state: State,
  owner: Str,
  secret: Secret,
  vote: Vote,
  caller: Str,
  id: Str,
  now: Moment,
) -> ProofOnly<Bool> fails nothing {
  claim result

  if caller == owner { return proof_only(true) }
  other = with_secret(state, owner, secret)
  before =
    outcome(() => receptions.reception_for(after_voting(state, vote, caller, id), caller, id, now))
  after =
    outcome(() => receptions.reception_for(after_voting(other, vote, caller, id), caller, id, now))
  proof_only(identical(before, after))
}

fn is_accepted<E>(state: State, change: fn(edit State) fails E) -> Bool fails nothing {
  var next = copy state

  // allow(lost-edit): only the answer is wanted
  change(edit next) catch _ { return false }
  true
}

pub fn a_correction_keeps_secrets(
  state: State,
  owner: Str,
  secret: Secret,
  caller: Str,
  id: Str,
  language: Language,
) -> ProofOnly<Bool> fails nothing {
  claim result

  if caller == owner { return proof_only(true) }
  other = with_secret(state, owner, secret)
  before = is_accepted(state, next => correcting.correct_language(edit next, caller, id, language))
  after = is_accepted(other, next => correcting.correct_language(edit next, caller, id, language))
  proof_only(before == after)
}

pub fn a_withdrawal_keeps_secrets(
  state: State,
  owner: Str,
  secret: Secret,
  caller: Str,
  id: Str,
) -> ProofOnly<Bool> fails nothing {
  claim result

  if caller == owner { return proof_only(true) }
  other = with_secret(state, owner, secret)
  before = is_accepted(state, next => withdrawing.remove_translation(edit next, caller, id))
  after = is_accepted(other, next => withdrawing.remove_translation(edit next, caller, id))
  proof_only(before == after)
}

pub fn the_queue_keeps_views_secret(
  state: State,
  owner: Str,
  secret: Secret,
  wanted: queue.Wanted,
) -> ProofOnly<Bool> fails nothing {
  claim result

  // That would change `locked_out`, which is a total. privacy.tests swaps two residents' languages.
  if secret is :languages(_) { return proof_only(true) }
  other = with_secret(state, owner, secret)
  before = outcome(() => queue.queue_page(state, wanted))
  after = outcome(() => queue.queue_page(other, wanted))
  proof_only(identical(before, after))
}
