// The names of towns and streets, in Basque and Spanish.
import json { Json }
import sql { Row }
import unicode

pub type Wording = Text
  where it.char_count() <= 200 and it.chars.any(c => unicode.is_letter(c) or c.is_digit()),
    "must have a letter or a digit, and at most 200 characters"

pub data Name { eu: Wording, es: Wording }
pub Name is Json

pub Name is Row {
  eu as "name_eu"
  es as "name_es"
}

// What a name says that a street is, in either language.
type Kind = street | avenue | square | promenade | lane | road | passage | slope | quarter

table basque_kind(word: Str) -> Kind? {
  "kalea" or "kale"           => :street
  "etorbidea" or "hiribidea"  => :avenue
  "enparantza"                => :square
  "pasealekua" or "ibilbidea" => :promenade
  "bidea"                     => :lane
  "errepidea"                 => :road
  "zeharkalea"                => :passage
  "aldapa"                    => :slope
  "auzoa"                     => :quarter
  else                        => none
}

table spanish_kind(word: Str) -> Kind? {
  "calle" or "cl"             => :street
  "avenida" or "avda" or "av" => :avenue
  "plaza" or "pza" or "pl"    => :square
  "paseo" or "pº"             => :promenade
  "camino"                    => :lane
  "carretera" or "ctra"       => :road
  "travesia"                  => :passage
  "cuesta"                    => :slope
  "barrio" or "bº"            => :quarter
  else                        => none
}

fn kind_named(word: Str) -> Kind? { basque_kind(word) else spanish_kind(word) }

const particles: List<Text> = ["de", "del", "el", "la", "las", "los"]

// The saved cores were made without these words, and with all others.
pub proof fn leaves_out_what_it_always_has(word: Str) {
  claim (kind_named(word) is not none or particles.has(word))
    == (word is "kalea" | "kale" | "calle" | "cl" | "etorbidea" | "hiribidea" | "avenida" | "avda"
      | "av" | "enparantza" | "plaza" | "pza" | "pl" | "pasealekua" | "ibilbidea" | "paseo" | "pº"
      | "bidea" | "camino" | "errepidea" | "carretera" | "ctra" | "zeharkalea" | "travesia"
      | "aldapa" | "cuesta" | "auzoa" | "barrio" | "bº" | "de" | "del" | "el" | "la" | "las"
      | "los")
}

// What's left of a street's name however it's spelled, as for "C/ Virgen del Camino".
pub type NameKey {
  // "virgen", with no word for any kind. Cores are stored, so a change to them needs a migration,
  // and the server won't start without it (see streets.check_saved_cores).
  pub readonly core: Text,
  kind: Kind?,    // :street
  title: Text,    // "virgen<lane>"
  in_full: Text,  // "<street>virgen<lane>"
}

pub fn key(wording: Str) -> NameKey {
  words = telling_words(wording)
  kind = own_kind(words)
  var core = "", title = "", in_full = ""
  for word in words {
    if kind_named(word) is some(named) {
      in_full.add("<{named.name}>")
      if kind != named { title.add("<{named.name}>") }
    } else {
      core.add(word)
      title.add(word)
      in_full.add(word)
    }
  }

  NameKey { core, kind, title, in_full }
}

// A street has one kind, and any other that its name mentions is just a word in it. The kind comes
// first in Spanish and mostly last in Basque, but "Estación, calle de la" has it last too, and
// "Geltokiko kale zaharra" in the middle.
fn own_kind(words: [Text]) -> Kind? {
  (first, last) = (try words.first(), try words.last())
  if spanish_kind(first) == :street { return :street }
  basque_kind(last)
    else kind_named(first)
    else kind_named(last)
    else words.filter_map(word => kind_named(word)).first()
}

// The words that tell one name from another, with each abbreviation in one piece.
fn telling_words(wording: Str) -> List<Text> {
  var words = List<Text>()
  for word in plain_words(wording) {
    // The dot in P.º doesn't end a word.
    if word == "º" and words.last() is some(start) and kind_named("{start}º") is not none {
      words[words.size - 1].add(word)
    } else {
      words.push(word)
    }
  }

  // A C is short for calle only in front of a name. In "C kalea" and "Calle C" it is the name.
  if words.first() == "c" and words[1..].any(word => kind_named(word) != :street) {
    words[0] = "calle"
  }

  words.filter(word => not particles.has(word))
}

// What's saved beside a street's name, for a query to find it by.
pub data Cores is Row { core_eu: Text, core_es: Text }

pub fn Name.cores(self) -> Cores {
  // Whatever could mean this name has one of them.
  claim every asked: NameKey {
    if is_called(self, asked) { asked.core == result.core_eu or asked.core == result.core_es }
  }

  Cores { core_eu: key(@eu).core, core_es: key(@es).core }
}

// The words in lower case, with no accents or punctuation.
fn plain_words(wording: Str) -> List<Text> {
  var plain = ""
  for c in unicode.nfd(unicode.fold_full(wording)).chars {
    if unicode.is_letter(c) or c.is_digit() {
      plain.push_char(c)
    } else if unicode.category(c) is not :nonspacing_mark {
      plain.push(' ')
    }
  }

  plain.words().map(word => copy word)
}

// People often leave out a street's kind, so "Mayor" could mean "Calle Mayor" or "Plaza Mayor",
// though neither of those could mean the other, and "Camino Real" could mean "Calle Camino Real".
// But nobody writes "Calle Mayor" for "Travesía de la Calle Mayor".
fn NameKey.is_short_for(self, other: NameKey) -> Bool {
  @kind != :street and @in_full == other.title
}

// A search may say which kind a name is, but may not make it another. So Zabala isn't Plaza Zabala
// if it's Zabala kalea in Basque, and Plaza Mayor isn't Travesía de la Plaza Mayor.
fn NameKey.can_take(self, added: Kind?, translation: NameKey) -> Bool {
  added == :street or added == translation.kind or (@kind is none and translation.kind is none)
}

// `translation` is the saved name in its other language.
fn NameKey.could_mean(self, saved: NameKey, translation: NameKey) -> Bool {
  is_same = @kind == saved.kind and @title == saved.title
  adds_kind = saved.is_short_for(self) and saved.can_take(@kind, translation)
  @core == saved.core and (is_same or @is_short_for(saved) or adds_kind)
}

// The same in README.md's terms, for claims.
pub spec fn is_called(name: Name, asked: NameKey) -> Bool {
  is_spelling_of(key(name.eu), key(name.es), asked)
    or is_spelling_of(key(name.es), key(name.eu), asked)
}

// They're one name, or the search leaves out its kind, or adds one that it may.
spec fn is_spelling_of(own: NameKey, translation: NameKey, asked: NameKey) -> Bool {
  own.core == asked.core
    and ((own.kind == asked.kind and own.title == asked.title)
      or (asked.in_full == own.title and asked.kind is not some(:street))
      or (own.in_full == asked.title
        and own.kind is not some(:street)
        and (asked.kind is some(:street)
          or asked.kind == translation.kind
          or (own.kind is none and translation.kind is none))))
}

pub fn Name.answers_to(self, asked: NameKey) -> Bool {
  claim result == is_called(self, asked)

  (eu, es) = (key(@eu), key(@es))
  asked.could_mean(eu, es) or asked.could_mean(es, eu)
}

// "Mayor" would make each address on "Calle Mayor" ambiguous. So could "Camino Real" on "Calle
// Camino Real", but those can be two real streets, which the register has to hold.
fn NameKey.clashes_with(self, other: NameKey) -> Bool {
  @title == other.title and (@kind == other.kind or @kind is none or other.kind is none)
}

// True if the two are one name in either language, or across them, even if one leaves out its kind.
pub fn Name.clashes_with(self, other: Name) -> Bool {
  theirs = [key(other.eu), key(other.es)]
  [key(@eu), key(@es)].any(own => theirs.any(rival => own.clashes_with(rival)))
}

// A request that gives just a name.
pub data Named is Json { name: Name }
