import ./names { Wording }

expect key("Iñaki Azkuna") == key("inaki-azkuna")
expect key("Calle A") != key("Calle C") and key("C/ C") == key("Calle C")
expect key("Calle 31 de Agosto") != key("Calle 13 de Agosto")

// If one of these has to change, so do the saved ones, in a migration.
test "a name's core is the one that databases hold" {
  (wording, core) = each(
    ("Calle de la Estación", "estacion"),
    ("C/ C. Colón", "ccolon"),
    ("Pº 31 de Agosto", "31agosto"),
    ("P.º 1.º de Mayo", "1ºmayo"),
    ("C kalea", "c"),
    ("C-1", "c1"),
    ("C 1 kalea", "c1"),
    ("C 1", "1"),
    ("C - 1 kalea", "1"),
    ("Sector 1, Calle 12", "sector1 12"),
    ("Iñaki Azkuna-Urreta kalea", "inakiazkunaurreta"),
    ("Plaza kalea", ""),
    ("Geltokiko  kale zaharra", "geltokikozaharra"),
    ("Sta. M.ª y San José, 2ª", "stamªysanjose2ª"),
    ("O'Donnell l·l", "odonnellll"),
    ("ÁÉÍÓÚÜÑÇ àèìòù âêîôû A\u{301}", "aeiouuncaeiouaeioua"),
    ("Straße Œ Ø ﬁ Ω", "strasseœøfiω"),
    ("abcdefghijklmnopqrstuvwxyz 0123456789", "abcdefghijklmnopqrstuvwxyz0123456789"),
    ("a!\"#$%&'()*+,-./:;<=>?@[\\]^_`\{|}~\t\u{a0}de\u{2013}la\u{2019}b", "ab"),
  )

  expect key(wording).core == core
}

test "an abbreviation means its kind, however it's punctuated" {
  mark = each(" ", ".", ". ", "/", "-")
  for (short, kind) in [
    ("C", "Calle"),
    ("Cl", "Calle"),
    ("Av", "Avenida"),
    ("Avda", "Avenida"),
    ("Pl", "Plaza"),
    ("Pza", "Plaza"),
    ("Ctra", "Carretera"),
    ("Pº", "Paseo"),
    ("P{mark}º", "Paseo"),
    ("Bº", "Barrio"),
    ("B{mark}º", "Barrio"),
  ] {
    for title in ["Colón", "de la Estación", "Virgen del Camino", "B", "C", "1º de Mayo"] {
      if short == "C" and (mark == "-" or (mark == " " and title == "Virgen del Camino")) {
        expect key("{short}{mark}{title}").core == "c{key("Calle {title}").core}"
      } else {
        expect key("{short}{mark}{title}") == key("{kind} {title}")
      }
    }
  }
}

fn numbers_in(text: Str) -> List<Str> {
  unicode.split_where(text, c => c is not '0'..='9').filter(digits => not digits.is_empty())
}

test "each spelling that a name is compared by has just its numbers" (wording: Wording) {
  own = key(wording)
  for spelling in [own.core, own.title, own.in_full] {
    expect numbers_in(spelling) == numbers_in(wording)
  }
}
