// How far a translator has got in the queue. It's not a position, since translating a post takes it
// out. Nor is it a priority, since those all change when a resident joins. Neither of those changes
// the order within a language, so it has the last post that was sent in each.
import ./languages { Language }

// Within a language, the queue is in descending order of this.
pub data Place { approval: Int, posted: Moment, id: Text }

// A language has none until one of its posts has been sent.
pub data Cursor { cy: Place? = none, en: Place? = none }

pub fn Cursor.last_sent(self, language: Language) -> Place? {
  match language {
    :cy => @cy
    :en => @en
  }
}

pub fn Cursor.moved_to(self, language: Language, place: Place) -> Cursor {
  match language {
    :cy => Cursor { ..self, cy: place }
    :en => Cursor { ..self, en: place }
  }
}

fn place_text(place: Place?) -> Text {
  if place is some(it) { "{it.approval}.{it.posted.micros()}.{it.id}" } else { "" }
}

fn read_place(text: Str) -> Place? {
  [approval, micros, id] = text.split('.').list() else return none
  posted = try Moment.checked_from_micros(try micros.to_int())
  Place { approval: try approval.to_int(), posted, id }
}

pub Cursor is Shown {
  fn text(self) -> Text { "{place_text(@cy)}_{place_text(@en)}" }
}

pub Cursor is FromText {
  misfit = "must be a page's `next`"

  fn read(text: Str) -> Cursor? {
    [cy, en] = text.split('_').list() else return none
    var cursor = Cursor {}
    if not cy.is_empty() { cursor.cy = try read_place(cy) }
    if not en.is_empty() { cursor.en = try read_place(en) }
    cursor
  }
}
