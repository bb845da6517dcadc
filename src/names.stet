// The names of towns and streets, in Basque and Spanish.
import json { Json }
import sql { Row }
import unicode

pub type Wording = Text
  where it.char_count() <= 200 and it.chars.any(c => unicode.is_letter(c) or c.is_digit()),
    "must have a letter or a digit, and at most 200 characters"

pub data Name { eu: Wording, es: Wording }
pub Name is Json

pub Name is Row {
  eu as "name_eu"
  es as "name_es"
}

// What a name says that a street is, in either language.
type Kind = street | avenue | square | promenade | lane | road | passage | slope | quarter

table kind_named(word: Str) -> Kind? {
  "kalea" or "kale" or "calle" or "cl"     => :street
  "etorbidea" or "hiribidea" or "avenida" or "avda" or "av" => :avenue
  "enparantza" or "plaza" or "pza" or "pl" => :square
  "pasealekua" or "ibilbidea" or "paseo" or "pº" => :promenade
  "bidea" or "camino"                      => :lane
  "errepidea" or "carretera" or "ctra"     => :road
  "zeharkalea" or "travesia"               => :passage
  "aldapa" or "cuesta"                     => :slope
  "auzoa" or "barrio" or "bº"              => :quarter
  else                                     => none
}

const particles: List<Text> = ["de", "del", "el", "la", "las", "los"]

// The saved cores were made without these words, and with all others.
pub proof fn leaves_out_what_it_always_has(word: Str) {
  claim (kind_named(word) is not none or particles.has(word))
    == (word is "kalea" | "kale" | "calle" | "cl" | "etorbidea" | "hiribidea" | "avenida" | "avda"
      | "av" | "enparantza" | "plaza" | "pza" | "pl" | "pasealekua" | "ibilbidea" | "paseo" | "pº"
      | "bidea" | "camino" | "errepidea" | "carretera" | "ctra" | "zeharkalea" | "travesia"
      | "aldapa" | "cuesta" | "auzoa" | "barrio" | "bº" | "de" | "del" | "el" | "la" | "las"
      | "los")
}

// What's left of a street's name however it's spelled. "C/ de la Estación" and "calle estacion"
// both have the core "estacion". Cores are stored, so a change to them needs a migration, and
// the server won't start without it (see streets.check_saved_cores).
pub type NameKey { pub readonly core: Text, kinds: Set<Kind> }

pub fn key(wording: Str) -> NameKey {
  var core = "", kinds = Set<Kind>()
  for at, word in plain_words(wording) {
    // Anywhere but at the start, a C is a name or an initial.
    if kind_named(if at == 0 and word == "c" { "calle" } else { word }) is some(kind) {
      kinds.add(kind)
    } else if not particles.has(word) {
      core.add(word)
    }
  }

  NameKey { core, kinds }
}

// What's saved beside a street's name, for a query to find it by.
pub data Cores is Row { core_eu: Text, core_es: Text }

pub fn Name.cores(self) -> Cores {
  // Whatever could mean this name has one of them.
  claim every asked: NameKey {
    if is_called(self, asked) { asked.core == result.core_eu or asked.core == result.core_es }
  }

  Cores { core_eu: key(@eu).core, core_es: key(@es).core }
}

// The words in lower case, with no accents or punctuation.
fn plain_words(wording: Str) -> List<Text> {
  var plain = ""
  for c in unicode.nfd(unicode.fold_full(wording)).chars {
    if unicode.is_letter(c) or c.is_digit() {
      plain.push_char(c)
    } else if unicode.category(c) is not :nonspacing_mark {
      plain.push(' ')
    }
  }

  plain.words().map(word => copy word)
}

// People often leave out a street's kind, so "Mayor" could mean "Calle Mayor" or "Plaza Mayor",
// though neither of those could mean the other.
fn NameKey.could_mean(self, other: NameKey) -> Bool {
  @core == other.core and (@kinds.has_all(other.kinds) or other.kinds.has_all(@kinds))
}

// The same in README.md's terms, for claims.
pub spec fn is_called(name: Name, asked: NameKey) -> Bool {
  is_spelling_of(key(name.eu), asked) or is_spelling_of(key(name.es), asked)
}

// They have one core, and at most one of them names a kind that the other doesn't.
spec fn is_spelling_of(own: NameKey, asked: NameKey) -> Bool {
  own.core == asked.core and not (has_extra_kind(own, asked) and has_extra_kind(asked, own))
}

spec fn has_extra_kind(one: NameKey, other: NameKey) -> Bool {
  any kind: Kind { one.kinds.has(kind) and not other.kinds.has(kind) }
}

pub fn Name.answers_to(self, asked: NameKey) -> Bool {
  claim result == is_called(self, asked)

  asked.could_mean(key(@eu)) or asked.could_mean(key(@es))
}

// True if no search could tell the two apart in one of the languages, or across them.
pub fn Name.clashes_with(self, other: Name) -> Bool {
  theirs = [key(other.eu), key(other.es)]
  theirs.has(key(@eu)) or theirs.has(key(@es))
}

// A request that gives just a name.
pub data Named is Json { name: Name }
