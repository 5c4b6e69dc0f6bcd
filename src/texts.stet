// What the words of a post or a translation may be.
import unicode

// In characters. A translation may need more words than its original.
const longest_post = 4_000
const longest_translation = 8_000

// These are what a request may send. `State.rules` also refuses to save a new text that's blank.
pub type NewPostText = Text
  where fits(it, longest_post) and not is_blank(it), "must be 1 to 4,000 characters"

pub type NewTranslationText = Text
  where fits(it, longest_translation) and not is_blank(it), "must be 1 to 8,000 characters"

// These are what's stored. Older posts and translations may be blank, so they allow it.
pub type PostText = Text where fits(it, longest_post)
pub type TranslationText = Text where fits(it, longest_translation)

fn fits(text: Str, longest: Int) -> Bool {
  not unicode.trim(text).is_empty() and text.char_count() <= longest
}

// Whether the text would show as nothing.
pub fn is_blank(text: Str) -> Bool {
  text.chars.all(c => {
    c.is_space() or unicode.category(c) is :control or unicode.is_default_ignorable(c)
  })
}
