// The names of towns and streets, in Basque and Spanish, and when two count as one.
import json { Json }
import sql { Row }
import unicode
import server/row_ids
import ./matching { Sought }
import ./spelling { NameKey, key }

pub type Wording = Text
  where it.char_count() <= 200 and it.chars.any(c => unicode.is_letter(c) or c.is_digit()),
    "must have a letter or a digit, and at most 200 characters"

pub data Name { eu: Wording, es: Wording }
pub Name is Json

pub Name is Row {
  eu as "name_eu"
  es as "name_es"
}

// In a reply, a name is part of the town, street or entrance around it, which has the id.
pub Name is row_ids.Searchable { skip eu, es }

// What's saved beside a street's name, for a query to find it by.
pub data Cores is Row { core_eu: Text, core_es: Text }

pub fn Name.cores(self) -> Cores {
  // Whatever could mean this name has one of them.
  claim every asked: Sought {
    if matching.is_called(self, asked) {
      asked.key.core == result.core_eu or asked.key.core == result.core_es
    }
  }

  Cores { core_eu: key(@eu).core, core_es: key(@es).core }
}

// "Mayor" would make each address on "Calle Mayor" ambiguous. So could "Camino Real" on "Calle
// Camino Real", but those can be two real streets, which the register has to hold.
fn keys_clash(one: NameKey, other: NameKey) -> Bool {
  one.title == other.title and (one.kind == other.kind or one.kind is none or other.kind is none)
}

// True if the two are one name in either language, or across them, even if one leaves out its kind.
pub fn Name.clashes_with(self, other: Name) -> Bool {
  theirs = [key(other.eu), key(other.es)]
  [key(@eu), key(@es)].any(own => theirs.any(rival => keys_clash(own, rival)))
}

// True if a street that a join or a division makes under this name carries on an old street's. It
// does just when the two couldn't stand side by side.
pub fn Name.keeps(self, old_name: Name) -> Bool { old_name.clashes_with(self) }
