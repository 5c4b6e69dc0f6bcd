// What one resident has seen of one post, and what that adds to the post's counts. There's a single
// View for both versions, which is why nobody counts twice.
import json { Json }
import server/store
import ./languages { Language, Languages }
import ./visits { Listings }

// Whether a resident has been shown one version of a post, and whether they could read it.
pub type Showing = unseen | unreadable | readable
pub Showing is Json

pub data View {
  post: Text,  // as in the row's key, which the rules that add up views aren't given
  cy: Showing = :unseen,
  en: Showing = :unseen,
  has_voted: Bool = false,
  listings: Listings = Listings {},
  is_own: Bool = false,  // whether the resident wrote the post, which those rules can't see either
} where not (is_own and has_voted)

pub View is store.Row { removed = ["last_listed"] }

pub fn View.showing(self, language: Language) -> Showing {
  match language {
    :cy => @cy
    :en => @en
  }
}

pub fn View.with_showing(self, language: Language, showing: Showing) -> View {
  match language {
    :cy => View { ..self, cy: showing }
    :en => View { ..self, en: showing }
  }
}

pub fn View.after_showing(self, language: Language, reads: Languages) -> View {
  claim result.readers() == if reads.has(language) and not @is_own { 1 } else { @readers() }
  claim result.votes() == @votes() and result.showing(language) is not :unseen

  if reads.has(language) { return @with_showing(language, :readable) }
  if @showing(language) is :unseen { @with_showing(language, :unreadable) } else { self }
}

// The view once its post, which has no translation, is found to have been in `language` all along.
// `can_read` is whether the resident reads that now, since nothing records what they read before.
pub fn View.corrected_to(self, language: Language, can_read: Bool) -> View {
  claim result.showing(language.other()) is :unseen
  claim (result.showing(language) is :unseen) == (@showing(language.other()) is :unseen)
  claim (result.showing(language) is :readable)
    == (@showing(language.other()) is :readable and can_read)
  claim result == View { ..self, cy: result.cy, en: result.en }

  earlier = @showing(language.other())
  moved: Showing = if earlier is :readable and not can_read { :unreadable } else { earlier }
  @with_showing(language.other(), :unseen).with_showing(language, moved)
}

// A vote stands even if its voter later drops the language that they read the post in. An author's
// showings are recorded, but never make them a reader.
pub fn View.is_reader(self) -> Bool {
  not @is_own and (@cy is :readable or @en is :readable or @has_voted)
}

// What this view adds to its post's counts.
pub fn View.readers(self) -> Int {
  claim 0 <= @votes() <= result <= 1
  claim if @cy is not :readable and @en is not :readable and not @has_voted { result == 0 }
  claim if @is_own { result == 0 }

  if @is_reader() { 1 } else { 0 }
}

pub fn View.votes(self) -> Int {
  if @has_voted { 1 } else { 0 }
}
