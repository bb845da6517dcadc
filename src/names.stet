// The names of towns and streets, in Basque and Spanish.
import json { Json }
import sql { Row }
import unicode
import server/row_ids

pub type Wording = Text
  where it.char_count() <= 200 and it.chars.any(c => unicode.is_letter(c) or c.is_digit()),
    "must have a letter or a digit, and at most 200 characters"

pub data Name { eu: Wording, es: Wording }
pub Name is Json

pub Name is Row {
  eu as "name_eu"
  es as "name_es"
}

// In a reply, a name is part of the town, street or entrance around it, which has the id.
pub Name is row_ids.Searchable { skip eu, es }

// What a name says that a street is, in either language.
type Kind = street | avenue | square | promenade | lane | road | passage | slope | quarter

table basque_kind(word: Str) -> Kind? {
  "kalea" or "kale"           => :street
  "etorbidea" or "hiribidea"  => :avenue
  "enparantza"                => :square
  "pasealekua" or "ibilbidea" => :promenade
  "bidea"                     => :lane
  "errepidea"                 => :road
  "zeharkalea"                => :passage
  "aldapa"                    => :slope
  "auzoa"                     => :quarter
  else                        => none
}

table spanish_kind(word: Str) -> Kind? {
  "calle" or "cl"             => :street
  "avenida" or "avda" or "av" => :avenue
  "plaza" or "pza" or "pl"    => :square
  "paseo" or "pº"             => :promenade
  "camino"                    => :lane
  "carretera" or "ctra"       => :road
  "travesia"                  => :passage
  "cuesta"                    => :slope
  "barrio" or "bº"            => :quarter
  else                        => none
}

fn kind_named(word: Str) -> Kind? { basque_kind(word) else spanish_kind(word) }

const particles: List<Text> = ["de", "del", "el", "la", "las", "los"]

// The saved cores were made without these words, and with all others.
pub proof fn leaves_out_what_it_always_has(word: Str) {
  claim (kind_named(word) is not none or particles.has(word))
    == (word is "kalea" | "kale" | "calle" | "cl" | "etorbidea" | "hiribidea" | "avenida" | "avda"
      | "av" | "enparantza" | "plaza" | "pza" | "pl" | "pasealekua" | "ibilbidea" | "paseo" | "pº"
      | "bidea" | "camino" | "errepidea" | "carretera" | "ctra" | "zeharkalea" | "travesia"
      | "aldapa" | "cuesta" | "auzoa" | "barrio" | "bº" | "de" | "del" | "el" | "la" | "las"
      | "los")
}

// What's left of a street's name however it's spelled, as for "C/ Virgen del Camino".
pub type NameKey {
  // "virgen", with no word for any kind. Cores are stored, so a change to them needs a migration,
  // and the server won't start without it (see streets.check_saved_cores).
  pub readonly core: Text,
  kind: Kind?,    // :street
  title: Text,    // "virgen<lane>"
  in_full: Text,  // "<street>virgen<lane>"

  // False for "Virgen del Camino", which may be Camino de la Virgen, or may have lost its kind.
  is_kind_in_place: Bool,
}

pub fn key(wording: Str) -> NameKey {
  words = telling_words(wording)
  kind = own_kind(words)
  var core = "", title = "", in_full = ""
  for word in words {
    if kind_named(word) is some(named) {
      in_full.add("<{named.name}>")
      if kind != named { title.add("<{named.name}>") }
    } else {
      run_on(edit core, word)
      run_on(edit title, word)
      run_on(edit in_full, word)
    }
  }

  NameKey { core, kind, title, in_full, is_kind_in_place: has_kind_in_place(words) }
}

// Adds the piece with no gap, unless that would make one number of two.
fn run_on(edit text: Text, piece: Str) {
  if (text.bytes.last(), piece.bytes.first()) is (some('0'..='9'), some('0'..='9')) {
    text.push(' ')
  }

  text.add(piece)
}

fn has_kind_in_place(words: [Text]) -> Bool {
  not words.is_empty()
    and (kind_named(words[0]) is not none or basque_kind(words[words.size - 1]) is not none)
}

// A street has one kind, and any other that its name mentions is just a word in it. The kind comes
// first in Spanish and mostly last in Basque, but "Estación, calle de la" has it last too, and
// "Geltokiko kale zaharra" in the middle.
fn own_kind(words: [Text]) -> Kind? {
  (first, last) = (try words.first(), try words.last())
  if spanish_kind(first) == :street { return :street }
  basque_kind(last)
    else kind_named(first)
    else kind_named(last)
    else words.filter_map(word => kind_named(word)).first()
}

// The words that tell one name from another, with each abbreviation in one piece.
fn telling_words(wording: Str) -> List<Text> {
  plain = unaccented(wording)
  var words = List<Text>()
  for word in unicode.split_where(plain, parts_words).filter(piece => not piece.is_empty()) {
    // The dot in P.º doesn't end a word.
    if word == "º" and words.last() is some(start) and kind_named("{start}º") is not none {
      words[words.size - 1].add(word)
    } else {
      words.push(word)
    }
  }

  if words.first() == "c" and not is_letter_c(gap_after_first_word(plain), words[1..]) {
    words[0] = "calle"
  }

  words.filter(word => not particles.has(word))
}

// A leading C is short for calle, except as in "C kalea", "C-1" or "C plaza".
fn is_letter_c(gap: Str, rest: [Text]) -> Bool {
  rest.all(word => kind_named(word) == :street)
    or hyphens.any(hyphen => gap.starts_with(hyphen))
    or (unicode.trim(gap).is_empty() and rest.any(word => kind_named(word) is not none))
}

const hyphens: List<Text> = ["-", "\u{2010}", "\u{2011}"]

fn gap_after_first_word(plain: Str) -> Str {
  from_word = unicode.split_prefix_where(plain, parts_words).1
  from_gap = unicode.split_prefix_where(from_word, c => not parts_words(c)).1
  unicode.split_prefix_where(from_gap, parts_words).0
}

// What's saved beside a street's name, for a query to find it by.
pub data Cores is Row { core_eu: Text, core_es: Text }

pub fn Name.cores(self) -> Cores {
  // Whatever could mean this name has one of them.
  claim every asked: Sought {
    if is_called(self, asked) {
      asked.key.core == result.core_eu or asked.key.core == result.core_es
    }
  }

  Cores { core_eu: key(@eu).core, core_es: key(@es).core }
}

// The wording in lower case, with no accents.
fn unaccented(wording: Str) -> Text {
  decomposed = unicode.nfd(unicode.fold_full(wording))
  var plain = ""
  for piece in unicode.split_where(decomposed, c => unicode.category(c) is :nonspacing_mark) {
    run_on(edit plain, piece)
  }

  plain
}

fn parts_words(c: Char) -> Bool { not (unicode.is_letter(c) or c.is_digit()) }

// People often leave out a street's kind, so "Mayor" could mean "Calle Mayor" or "Plaza Mayor",
// though neither of those could mean the other, and "Camino Real" could mean "Calle Camino Real".
// But nobody writes "Calle Mayor" for "Travesía de la Calle Mayor".
fn NameKey.is_short_for(self, other: NameKey) -> Bool {
  @kind != :street and @in_full == other.title
}

// A search may say which kind a name is, but may not make it another. So Zabala isn't Plaza Zabala
// if it's Zabala kalea in Basque, and Plaza Mayor isn't Travesía de la Plaza Mayor.
fn NameKey.can_take(self, added: Kind?, translation: NameKey) -> Bool {
  added == :street or added == translation.kind or (@kind is none and translation.kind is none)
}

fn NameKey.is_same(self, other: NameKey) -> Bool { @kind == other.kind and @title == other.title }

// One of a street's names, and how long it had it.
pub data Tenure is Row {
  id: Int,
  street_id: Int,
  name: Name,
  since: Moment,
  next_id: Int?,      // the first name that a rename, a join or a division gave in its place
  ended_at: Moment?,  // when the street ended
}

// A town's changes take turns, so ids are in order even if the servers' clocks disagree.
fn Tenure.saw_arrive(self, later: Tenure) -> Bool {
  if later.id <= @id { return false }
  if @next_id is some(next) { return later.id < next }
  later.since < (@ended_at else return true)
}

fn Tenure.stood_beside(self, other: Tenure) -> Bool {
  @street_id != other.street_id and (@saw_arrive(other) or other.saw_arrive(self))
}

// A name as someone asks for it in one town.
pub type Sought {
  pub readonly key: NameKey,

  // The kinds that it isn't taken to have left out. For "Plaza Mayor" that's travesía, if the town
  // has had Plaza Mayor beside Travesía de la Plaza Mayor.
  ruled_out: Set<Kind?>,
}

// `history` has every name of the town's, past or present, with the same core.
pub fn sought(asked: NameKey, history: [Tenure]) -> Sought {
  claim identical(result.key, asked)
  claim every kind: Kind? {
    result.ruled_out.has(kind) == any longer in history { rules_out(kind, longer, asked, history) }
  }

  namesakes = history.filter(tenure => tenure.name.is_written(asked))
  var ruled_out = Set<Kind?>()
  for at, tenure in history {
    invariant every kind: Kind? {
      ruled_out.has(kind) == any longer in history[..at] { rules_out(kind, longer, asked, history) }
    }

    if namesakes.any(namesake => namesake.stood_beside(tenure)) {
      (eu, es) = (key(tenure.name.eu), key(tenure.name.es))
      if asked.can_be_told_from(eu) { ruled_out.add(eu.kind) }
      if asked.can_be_told_from(es) { ruled_out.add(es.kind) }
    }
  }

  Sought { key: asked, ruled_out }
}

// A search with no kind, or with calle, means the same in every town.
pub fn NameKey.depends_on_town(self) -> Bool { @kind is not none and @kind != :street }

fn NameKey.can_be_told_from(self, longer: NameKey) -> Bool {
  @depends_on_town() and @is_short_for(longer) and longer.kind != :street
}

// The search leaves this kind out of a longer name that has stood beside the one that it asks for.
spec fn rules_out(kind: Kind?, longer: Tenure, asked: NameKey, history: [Tenure]) -> Bool {
  (eu, es) = (key(longer.name.eu), key(longer.name.es))
  (asked.kind is some(own) and own != :street and kind is not some(:street))
    and ((eu.kind == kind and eu.title == asked.in_full)
      or (es.kind == kind and es.title == asked.in_full))
    and any shorter in history {
      shorter.name.is_written(asked) and shorter.stood_beside(longer)
    }
}

// True if this is the very name that's asked for, and not just one that could be meant.
fn Name.is_written(self, asked: NameKey) -> Bool {
  asked.is_surely(key(@eu)) or asked.is_surely(key(@es))
}

fn NameKey.is_surely(self, saved: NameKey) -> Bool {
  @is_same(saved) and (@is_kind_in_place or @in_full == saved.in_full)
}

// `translation` is the saved name in its other language.
fn Sought.could_mean(self, saved: NameKey, translation: NameKey) -> Bool {
  leaves_out_kind =
    not @key.in_full.is_empty() and @key.is_short_for(saved) and not @ruled_out.has(saved.kind)
  adds_kind = saved.is_short_for(@key) and saved.can_take(@key.kind, translation)
  @key.core == saved.core and (@key.is_same(saved) or leaves_out_kind or adds_kind)
}

// The same in README.md's terms, for claims.
pub spec fn is_called(name: Name, asked: Sought) -> Bool {
  is_spelling_of(key(name.eu), key(name.es), asked)
    or is_spelling_of(key(name.es), key(name.eu), asked)
}

// They're one name, or the search leaves out or adds a kind where it may.
spec fn is_spelling_of(own: NameKey, translation: NameKey, wanted: Sought) -> Bool {
  asked = wanted.key
  own.core == asked.core
    and ((own.kind == asked.kind and own.title == asked.title)
      or (asked.in_full == own.title
        and asked.in_full.size > 0
        and asked.kind is not some(:street)
        and not wanted.ruled_out.has(own.kind))
      or (own.in_full == asked.title
        and own.kind is not some(:street)
        and (asked.kind is some(:street)
          or asked.kind == translation.kind
          or (own.kind is none and translation.kind is none))))
}

pub fn Name.answers_to(self, asked: Sought) -> Bool {
  claim result == is_called(self, asked)

  (eu, es) = (key(@eu), key(@es))
  asked.could_mean(eu, es) or asked.could_mean(es, eu)
}

// Whoever asks for a present plaza, as its name was saved, is never sent to a present street of
// another kind, unless that's a calle. The same goes for each kind but calle.
pub proof fn other_kinds_are_not_meant(
  wanted: Tenure,
  other: Tenure,
  asked: NameKey,
  history: [Tenure],
) {
  require history.has(wanted), wanted.next_id is none, wanted.ended_at is none
  require history.has(other), other.next_id is none, other.ended_at is none
  require wanted.id != other.id, wanted.street_id != other.street_id
  require identical(asked, key(wanted.name.eu)) or identical(asked, key(wanted.name.es))
  require asked.kind is not none, asked.kind != :street
  claim if sought(asked, history) returns search and is_called(other.name, search) {
    (eu, es) = (key(other.name.eu).kind, key(other.name.es).kind)
    (eu is none and es is none)
      or (eu == asked.kind or es == asked.kind)
      or (eu == :street or es == :street)
  }
}

// "Mayor" would make each address on "Calle Mayor" ambiguous. So could "Camino Real" on "Calle
// Camino Real", but those can be two real streets, which the register has to hold.
fn NameKey.clashes_with(self, other: NameKey) -> Bool {
  @title == other.title and (@kind == other.kind or @kind is none or other.kind is none)
}

// True if the two are one name in either language, or across them, even if one leaves out its kind.
pub fn Name.clashes_with(self, other: Name) -> Bool {
  theirs = [key(other.eu), key(other.es)]
  [key(@eu), key(@es)].any(own => theirs.any(rival => own.clashes_with(rival)))
}

// A request that gives just a name.
pub data Named is Json { name: Name }
