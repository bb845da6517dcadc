const station = Name { eu: "Geltokiko kalea", es: "Calle de la Estación" }

test "a name is found in either language, however it's spelled" {
  asked = each(
    "Geltokiko kalea",
    "GELTOKIKO",
    "calle Geltokiko",
    "Calle de la Estación",
    "Calle de la Estacio\u{301}n",
    "  c/estacion ",
    "ESTACIÓN",
    "Estación, calle de la",
  )
  expect station.answers_to(key(asked))
}

test "another name, or another kind of street, isn't found" {
  asked = each("Plaza de la Estación", "Geltokiko etorbidea", "Estación Vieja", "Esta", "Calle", "")
  expect not station.answers_to(key(asked))
}

expect key("Iñaki Azkuna") == key("inaki-azkuna")
expect key("Calle A") != key("Calle C") and key("C/ C") == key("Calle C")
expect key("Calle 31 de Agosto") != key("Calle 13 de Agosto")
expect Name { eu: "Plaza kalea", es: "Calle de la Plaza" }.answers_to(key("Plaza"))
expect Name { eu: "Zabala", es: "Zabala" }.answers_to(key("Calle Zabala"))

expect station.clashes_with(Name { eu: "Tren kalea", es: "calle estacion" })
expect station.clashes_with(Name { eu: "Estacion kalea", es: "Calle del Tren" })
expect not station.clashes_with(Name { eu: "Geltokiko plaza", es: "Plaza de la Estación" })

// Databases hold cores like these. If one has to change, so do they, in a migration.
test "a name's core is what it has always been" {
  (wording, core) = each(
    ("Calle de la Estación", "estacion"),
    ("C/ C. Colón", "ccolon"),
    ("Pº 31 de Agosto", "31agosto"),
    ("Iñaki Azkuna-Urreta kalea", "inakiazkunaurreta"),
    ("Plaza kalea", ""),
    ("Geltokiko  kale zaharra", "geltokikozaharra"),
    ("Sta. M.ª y San José, 2ª", "stamªysanjose2ª"),
    ("O'Donnell l·l", "odonnellll"),
    ("ÁÉÍÓÚÜÑÇ àèìòù âêîôû A\u{301}", "aeiouuncaeiouaeioua"),
    ("Straße Œ Ø ﬁ Ω", "strasseœøfiω"),
    ("abcdefghijklmnopqrstuvwxyz 0123456789", "abcdefghijklmnopqrstuvwxyz0123456789"),
    ("a!\"#$%&'()*+,-./:;<=>?@[\\]^_`\{|}~\t\u{a0}de\u{2013}la\u{2019}b", "ab"),
  )

  expect key(wording).core == core
}

expect station.cores() == Cores { core_eu: "geltokiko", core_es: "estacion" }

test "every name is found by its own wording" (name: Name) {
  expect name.answers_to(key(name.eu)) and name.answers_to(key(name.es))
}
