const station = Name { eu: "Geltokiko kalea", es: "Calle de la Estación" }

test "a name is found in either language, however it's spelled" {
  asked = each(
    "Geltokiko kalea",
    "GELTOKIKO",
    "calle Geltokiko",
    "Calle de la Estación",
    "Calle de la Estacio\u{301}n",
    "  c/estacion ",
    "ESTACIÓN",
    "Estación, calle de la",
  )
  expect station.answers_to(key(asked))
}

test "another name, or another kind of street, isn't found" {
  asked = each("Plaza de la Estación", "Geltokiko etorbidea", "Estación Vieja", "Esta", "Calle", "")
  expect not station.answers_to(key(asked))
}

expect key("Iñaki Azkuna") == key("inaki-azkuna")
expect key("Calle A") != key("Calle C") and key("C/ C") == key("Calle C")
expect key("Calle 31 de Agosto") != key("Calle 13 de Agosto")
expect Name { eu: "Plaza kalea", es: "Calle de la Plaza" }.answers_to(key("Plaza"))
expect Name { eu: "Zabala", es: "Zabala" }.answers_to(key("Calle Zabala"))

expect station.clashes_with(Name { eu: "Tren kalea", es: "calle estacion" })
expect station.clashes_with(Name { eu: "Estacion kalea", es: "Calle del Tren" })
expect not station.clashes_with(Name { eu: "Geltokiko plaza", es: "Plaza de la Estación" })

test "every name is found by its own wording" (name: Name) {
  expect name.answers_to(key(name.eu)) and name.answers_to(key(name.es))
}
