// Turns each spelling of a street's name into the key that names are compared by.
import unicode

// What a name says that a street is, in either language.
pub type Kind = street | avenue | square | promenade | lane | road | passage | slope | quarter

table basque_kind(word: Str) -> Kind? {
  "kalea" or "kale"           => :street
  "etorbidea" or "hiribidea"  => :avenue
  "enparantza"                => :square
  "pasealekua" or "ibilbidea" => :promenade
  "bidea"                     => :lane
  "errepidea"                 => :road
  "zeharkalea"                => :passage
  "aldapa"                    => :slope
  "auzoa"                     => :quarter
  else                        => none
}

table spanish_kind(word: Str) -> Kind? {
  "calle" or "cl"             => :street
  "avenida" or "avda" or "av" => :avenue
  "plaza" or "pza" or "pl"    => :square
  "paseo" or "pº"             => :promenade
  "camino"                    => :lane
  "carretera" or "ctra"       => :road
  "travesia"                  => :passage
  "cuesta"                    => :slope
  "barrio" or "bº"            => :quarter
  else                        => none
}

fn kind_named(word: Str) -> Kind? { basque_kind(word) else spanish_kind(word) }

const particles: List<Text> = ["de", "del", "el", "la", "las", "los"]

// The saved cores were made without these words, and with all others.
pub proof fn leaves_out_what_it_always_has(word: Str) {
  claim (kind_named(word) is not none or particles.has(word))
    == (word is "kalea" | "kale" | "calle" | "cl" | "etorbidea" | "hiribidea" | "avenida" | "avda"
      | "av" | "enparantza" | "plaza" | "pza" | "pl" | "pasealekua" | "ibilbidea" | "paseo" | "pº"
      | "bidea" | "camino" | "errepidea" | "carretera" | "ctra" | "zeharkalea" | "travesia"
      | "aldapa" | "cuesta" | "auzoa" | "barrio" | "bº" | "de" | "del" | "el" | "la" | "las"
      | "los")
}

// What's left of a street's name however it's spelled, as for "C/ Virgen del Camino".
pub type NameKey {
  // "virgen", with no word for any kind. Cores are stored, so a change to them needs a migration,
  // and the server won't start without it (see streets.check_saved_cores).
  pub readonly core: Text,
  pub readonly kind: Kind?,    // :street
  pub readonly title: Text,    // "virgen<lane>"
  pub readonly in_full: Text,  // "<street>virgen<lane>"

  // False for "Virgen del Camino", which may be Camino de la Virgen, or may have lost its kind.
  pub readonly is_kind_in_place: Bool,
}

// A street has one kind, and any other that its name mentions is just a word in it.
pub fn key(wording: Str) -> NameKey {
  words = telling_words(wording)
  in_place = kind_in_place(words)
  kind = in_place else kind_out_of_place(words)
  var core = "", title = "", in_full = ""
  for word in words {
    if kind_named(word) is some(named) {
      in_full.add("<{named.name}>")
      if kind != named { title.add("<{named.name}>") }
    } else {
      run_on(edit core, word)
      run_on(edit title, word)
      run_on(edit in_full, word)
    }
  }

  NameKey { core, kind, title, in_full, is_kind_in_place: in_place is not none }
}

// Adds the piece with no gap, unless that would make one number of two.
fn run_on(edit text: Text, piece: Str) {
  if (text.bytes.last(), piece.bytes.first()) is (some('0'..='9'), some('0'..='9')) {
    text.push(' ')
  }

  text.add(piece)
}

// A kind's place is first in Spanish, and last or first in Basque. A leading calle beats any other.
fn kind_in_place(words: [Text]) -> Kind? {
  (first, last) = (try words.first(), try words.last())
  if spanish_kind(first) == :street { return :street }
  basque_kind(last) else kind_named(first)
}

// "Estación, calle de la" has its kind last, and "Geltokiko kale zaharra" in the middle.
fn kind_out_of_place(words: [Text]) -> Kind? {
  kind_named(try words.last()) else words.filter_map(word => kind_named(word)).first()
}

// The words that tell one name from another, with each abbreviation in one piece.
fn telling_words(wording: Str) -> List<Text> {
  plain = unaccented(wording)
  var words = List<Text>()
  for word in unicode.split_where(plain, parts_words).filter(piece => not piece.is_empty()) {
    // The dot in P.º doesn't end a word.
    if word == "º" and words.last() is some(start) and kind_named("{start}º") is not none {
      words[words.size - 1].add(word)
    } else {
      words.push(word)
    }
  }

  if words.first() == "c" and not is_letter_c(gap_after_first_word(plain), words[1..]) {
    words[0] = "calle"
  }

  words.filter(word => not particles.has(word))
}

// A leading C is short for calle, except as in "C kalea", "C-1" or "C plaza".
fn is_letter_c(gap: Str, rest: [Text]) -> Bool {
  rest.all(word => kind_named(word) == :street)
    or hyphens.any(hyphen => gap.starts_with(hyphen))
    or (unicode.trim(gap).is_empty() and rest.any(word => kind_named(word) is not none))
}

const hyphens: List<Text> = ["-", "\u{2010}", "\u{2011}"]

fn gap_after_first_word(plain: Str) -> Str {
  from_word = unicode.split_prefix_where(plain, parts_words).1
  from_gap = unicode.split_prefix_where(from_word, c => not parts_words(c)).1
  unicode.split_prefix_where(from_gap, parts_words).0
}

// The wording in lower case, with no accents. An accent or another mark that stands between two
// digits still parts two numbers, so the pieces around each mark are joined by run_on.
fn unaccented(wording: Str) -> Text {
  decomposed = unicode.nfd(unicode.fold_full(wording))
  var plain = ""
  for piece in unicode.split_where(decomposed, c => unicode.category(c) is :nonspacing_mark) {
    run_on(edit plain, piece)
  }

  plain
}

fn parts_words(c: Char) -> Bool { not (unicode.is_letter(c) or c.is_digit()) }
