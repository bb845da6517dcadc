// Which names a search matches, and which clash. spelling.tests has the keys by themselves.

const station = Name { eu: "Geltokiko kalea", es: "Calle de la Estación" }

// Whether a search finds it, in a town that has never had two such names side by side.
fn Name.answers_to(self, wording: Str) -> Bool { matching.sought(key(wording), []).matches(self) }

test "a name is found in either language, however it's spelled" {
  asked = each(
    "Geltokiko kalea",
    "GELTOKIKO",
    "calle Geltokiko",
    "Calle de la Estación",
    "Calle de la Estacio\u{301}n",
    "  c/estacion ",
    "ESTACIÓN",
    "Estación, calle de la",
    "Calle Estación kalea",
  )
  expect station.answers_to(asked)
}

test "another name, or another kind of street, isn't found" {
  asked = each("Plaza de la Estación", "Geltokiko etorbidea", "Estación Vieja", "Esta", "Calle", "")
  expect not station.answers_to(asked)
}

expect name_of(["Calle Campana"]).clashes_with(name_of(["Calle Campaña"]))
expect not Name { eu: "Artekalea", es: "1º de Mayo" }.answers_to("Arte kalea")
expect not Name { eu: "Artekalea", es: "1º de Mayo" }.answers_to("1 de Mayo")
expect Name { eu: "Plaza kalea", es: "Calle de la Plaza" }.answers_to("Plaza")
expect Name { eu: "Zabala", es: "Zabala" }.answers_to("Calle Zabala")

test "a name that mentions two kinds is found wherever its own is written" {
  name = Name { eu: "Santiago bidea kalea", es: "Calle Virgen del Camino" }
  asked = each(
    "Santiago bidea",
    "Calle Santiago bidea",
    "Virgen del Camino, calle",
    "Virgen del Camino kalea",
  )
  expect name.answers_to(asked)
}

expect not Name { eu: "Zeharkalea", es: "Travesía de la Calle Mayor" }.answers_to("Calle Mayor")

expect station.clashes_with(Name { eu: "Tren kalea", es: "calle estacion" })
expect station.clashes_with(Name { eu: "Estacion kalea", es: "Calle del Tren" })
expect not station.clashes_with(Name { eu: "Geltokiko plaza", es: "Plaza de la Estación" })

expect station.cores() == Cores { core_eu: "geltokiko", core_es: "estacion" }

test "every name is found by its own wording" (name: Name) {
  expect name.answers_to(name.eu) and name.answers_to(name.es)
}

// ## Every short name against every other

// `words` are the name without its kind. They may be words for other kinds of street.
data Sample { kind: Text, words: List<Text>, is_basque: Bool }

fn Sample.in_full(self) -> List<Text> {
  if @is_basque { @words + [@kind] } else { [@kind] + @words }
}

fn Sample.text(self) -> Text { @in_full().join(" ") }
fn Sample.is_street(self) -> Bool { @kind is "Calle" | "kalea" }

// As Camino de Santiago is to Calle Camino de Santiago. Calle Mayor is only ever itself.
fn Sample.is_short_for(self, other: Sample) -> Bool {
  @in_full() == other.words and not @is_street()
}

fn samples(is_basque: Bool) -> List<Sample> {
  kinds: List<Text> = if is_basque {
    ["kalea", "bidea", "enparantza"]
  } else {
    ["Calle", "Camino", "Plaza"]
  }

  var all = List<Sample>()
  for kind in kinds {
    words = kinds.filter(other => other != kind) + ["Urki", "Lezo"]
    for first in words {
      all.push(Sample { kind, words: [first], is_basque })
      for second in words.filter(other => other != first) {
        all.push(Sample { kind, words: [first, second], is_basque })
      }
    }
  }

  all
}

fn name_of(words: [Text]) -> Name {
  wording = Wording.of(words.join(" ")) else panic("a sample is short")
  Name { eu: wording, es: wording }
}

test "a name written in full means no other street, unless it leaves out a kind or adds calle" {
  all = samples(each(false, true))
  for own in all {
    name = name_of(own.in_full())
    answered = all.filter(asked => name.answers_to(asked.text()))
    meant = all.filter(asked => {
      own == asked or asked.is_short_for(own) or (own.is_short_for(asked) and asked.is_street())
    })

    expect answered.map(Sample.text) == meant.map(Sample.text)
  }
}

test "a name without its kind could still mean its street, unless that leaves a calle or a kalea" {
  for own in samples(each(false, true)) {
    if own.words.has("Calle") or own.words.has("kalea") { continue }
    expect name_of(own.in_full()).answers_to(own.words.join(" "))
    has_no_kind = own.words.all(word => word is "Urki" | "Lezo")
    expect name_of(own.words).answers_to(own.text()) == (own.is_street() or has_no_kind)
  }
}

// Camino Real and Calle Camino Real may both be real streets, so a town may have them.
test "two names clash exactly when one's search finds the other, unless they have different kinds" {
  all = samples(each(false, true))
  bare: List<Name> = [name_of(["Urki"]), name_of(["Lezo"]), name_of(["Urki", "Lezo"])]
  for own in bare {
    others = bare + all.map(other => name_of(other.in_full()))
    found = others.filter(other => other.answers_to(own.es))
    expect others.filter(other => other.clashes_with(own)) == found
    expect others.filter(other => own.clashes_with(other)) == found
  }

  for own in all {
    expect all.filter(other => name_of(other.in_full()).clashes_with(name_of(own.in_full())))
      == [own]
  }
}

// ## Every kind against every other

// Each kind in Basque and in Spanish. The first is calle.
const kind_words: List<(Text, Text)> = [
  ("kalea", "Calle"),
  ("etorbidea", "Avenida"),
  ("enparantza", "Plaza"),
  ("pasealekua", "Paseo"),
  ("bidea", "Camino"),
  ("errepidea", "Carretera"),
  ("zeharkalea", "Travesía"),
  ("aldapa", "Cuesta"),
  ("auzoa", "Barrio"),
]

fn with_kind(title: Str, kind: Int?, is_basque: Bool) -> Wording {
  (eu, es) = kind_words[kind else return name_of([title]).es]
  name_of([if is_basque { "{title} {eu}" } else { "{es} {title}" }]).es
}

test "a street isn't taken for a kind that it's not, whichever language gives its kind" {
  (is_basque, title) = (each(false, true), each("Zabala", "Plaza Zabala"))
  all = List.filled_by(kind_words.size, i => i)
  for kind in all {
    (own, translation) = (with_kind(title, none, is_basque), with_kind("Urki", kind, not is_basque))
    name = if is_basque {
      Name { eu: own, es: translation }
    } else {
      Name { eu: translation, es: own }
    }

    answered = all.filter(added => name.answers_to(with_kind(title, added, false)))

    // Plaza de la Plaza Zabala is just a spelling of Plaza Zabala.
    expect answered
      == all.filter(added => added == 0 or added == kind or (added == 2 and title != "Zabala"))
  }
}

test "a name with no kind in either language answers to each" {
  name = Name { eu: "Urki", es: "Zabala" }
  asked = with_kind(each("Urki", "Zabala"), each(0..kind_words.size), each(false, true))
  expect name.answers_to(asked)
}

// ## A letter or a number that tells two names apart

test "a street may be called by any letter, even one that's an abbreviation" {
  letters = "ABCDEFGHIJKLMNOPQRSTUVWXYZ".chars.map(letter => "{letter}")
  forms = ["_", "Calle _", "C/ _", "_ kalea", "_, calle"]
  (written, asked) = (each(forms), each(forms))
  for letter in letters {
    name = name_of([written.replace("_", letter)])
    expect letters.filter(other => name.answers_to(asked.replace("_", other))) == [letter]
  }
}

// Whether a search for one finds the other, whether it's offered it, and whether the two clash.
fn likeness(one: Str, other: Str) -> (Bool, Bool, Bool) {
  saved = name_of([copy other])
  (saved.answers_to(one), key(one).core == key(other).core, saved.clashes_with(name_of([copy one])))
}

// The ways to write a name in which `_` is sure to be a letter, and the name without it.
fn lettered_forms(title: Str, eu: Str, es: Str) -> List<Text> {
  var forms: List<Text> = [title, "Calle {title}", "{es} {title}", "{es} _ {title}", "C/ _-{title}"]
  for hyphen in ["-", "- ", "\u{2010}", "\u{2011}"] { forms.push("_{hyphen}{title}") }
  for space in [" ", "  ", "\u{a0}"] {
    forms += ["_{space}{title} {eu}", "«_{space}{eu} ({title})»", "_{space}{title}, {es}"]
  }

  forms
}

test "a C that's a letter tells names apart just as a B does" {
  (eu, es) = each(kind_words)
  forms = lettered_forms(each("1", "Jundiz", "de la Plaza"), eu, es)
  for one in forms {
    for other in forms {
      expect likeness(one.replace("_", "C"), other.replace("_", "c"))
        == likeness(one.replace("_", "B"), other.replace("_", "b"))
    }
  }
}

test "names with the same digits are only alike if they have the same numbers" {
  form = each("Calle _", "_ kalea", "Sector _", "Travesía de la Plaza _", "_")
  gap = each(" ", "-", "/", ". ", " de la ", ", Calle ", " plaza ", "\u{2013}", "\u{34f}")
  cuts = ["1121", "1|121", "11|21", "112|1", "1|1|21", "1|12|1", "11|2|1", "1|1|2|1"]
  for one in cuts {
    for other in cuts {
      asked = form.replace("_", one.replace("|", gap))
      saved = form.replace("_", other.replace("|", ";{gap}"))
      expect likeness(asked, saved) == (one == other, one == other, one == other)
    }
  }
}

// ## A search that names nothing

test "a search of words such as de and la only matches a name that has no other word" {
  small: List<Text> = ["de", "del", "el", "la", "las", "los"]
  words = small + kind_words.flat_map(((eu, es)) => [eu, es]) + ["Urki", "C", "1"]
  asked = "{each(small)} {each("", "la")}"
  for first in words {
    for second in words {
      expect name_of([first, second]).answers_to(asked) == (small.has(first) and small.has(second))
    }
  }
}
