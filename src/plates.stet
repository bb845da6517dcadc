// The number and suffix on a doorway, as in 7 or 7B.
import sql { Row }

pub type Number = Int where it >= 1
pub type Rank = u64

// The suffixes go A to Z, and then AA, AB and so on. Rank 0 is no suffix.
pub data Suffix { rank: Rank = 0 }

pub Suffix is Shown {
  fn text(self) -> Text {
    var letters = "", left = @rank
    while left > 0 {
      letters.insert(0, "{Char('A' + u8((left - 1) % 26))}")
      left = (left - 1) / 26
    }

    letters
  }
}

pub Suffix is FromText {
  misfit = "must be letters from A to Z"

  fn read(text: Str) -> Suffix? {
    var rank: Rank = 0
    for letter in text.upper_ascii().bytes {
      if letter is not 'A'..='Z' { return none }
      rank = try (try rank.checked_mul(26)).checked_add(u64(letter - 'A') + 1)
    }

    Suffix { rank }
  }
}

pub data Plate is Row { number: Number, suffix: Suffix = Suffix {} }
