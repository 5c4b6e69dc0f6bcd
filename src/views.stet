// What one resident has seen of one post, and what that adds to the post's counts. There's a single
// View for both versions, which is why nobody counts twice.
import json { Json }
import ./languages { Language, Languages }

// Whether a resident has been shown one version of a post, and whether they could read it.
pub type Showing = unseen | unreadable | readable
pub Showing is Json

// `post` repeats part of the row's key, since the rule that adds up views is only given their rows.
pub data View { post: Text, cy: Showing = :unseen, en: Showing = :unseen, has_voted: Bool = false }

pub fn View.showing(self, language: Language) -> Showing {
  match language {
    :cy => @cy
    :en => @en
  }
}

fn View.with_showing(self, language: Language, showing: Showing) -> View {
  match language {
    :cy => View { ..self, cy: showing }
    :en => View { ..self, en: showing }
  }
}

pub fn View.after_showing(self, language: Language, reads: Languages) -> View {
  @with_showing(language, if reads.has(language) { :readable } else { :unreadable })
}

pub fn View.is_reader(self) -> Bool { @cy is :readable or @en is :readable or @has_voted }

// What this view adds to its post's counts.
pub fn View.readers(self) -> Int {
  if @is_reader() { 1 } else { 0 }
}

pub fn View.votes(self) -> Int {
  if @has_voted { 1 } else { 0 }
}
