// The forum's two languages.
import json { Json }

// Welsh and English, by their ISO 639-1 codes.
pub type Language = cy | en
pub Language is Json

pub table Language.other(self) -> Language {
  :cy => :en
  :en => :cy
}

// The languages that one resident reads.
pub type Languages = List<Language>
  where it.size == 1 or (it.size == 2 and it[0] != it[1]), "must list cy, en or both, once each"
