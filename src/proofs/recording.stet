// Why recording an answer's posts one at a time counts each of them once.
part of recording

// `before` and `after` are on either side of recording `shown`. It's then counted just once since
// `start`, even if the answer had it already, and so is every other post that was.
proof fn counts_once(
  start: State,
  before: State,
  after: State,
  resident_id: Str,
  asked: Language?,
  shown: ShownPost,
) {
  require before.residents.row(resident_id) == start.residents.row(resident_id)
  require is_chosen(start, resident_id, asked, shown)
  require is_untouched(start, before, resident_id, shown.id)
    or (language_for(start, resident_id, shown.id, asked) is some(language)
      and is_counted(start, before, resident_id, shown.id, language))
  require is_counted(before, after, resident_id, shown.id, shown.language)
  require every id: Text {
    id == shown.id or is_untouched(before, after, resident_id, id)
  }

  claim is_counted(start, after, resident_id, shown.id, shown.language)
  claim every id: Text {
    every language: Language {
      if id != shown.id and is_counted(start, before, resident_id, id, language) {
        is_counted(start, after, resident_id, id, language)
      }
    }
  }
}
