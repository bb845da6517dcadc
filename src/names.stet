// The names of towns and streets, in Basque and Spanish.
import json { Json }
import sql { Row }
import unicode

pub type Wording = Text
  where it.char_count() <= 200 and it.chars.any(c => unicode.is_letter(c) or c.is_digit()),
    "must have a letter or a digit, and at most 200 characters"

pub data Name { eu: Wording, es: Wording }
pub Name is Json

pub Name is Row {
  eu as "name_eu"
  es as "name_es"
}
