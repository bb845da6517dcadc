// Decides which of a town's names a search could mean.
import ./names { Name }
import ./spelling { Kind, NameKey, key }
import ./tenures { Tenure }

// ## Comparing two keys

// People often leave out a street's kind, so "Mayor" could mean "Calle Mayor" or "Plaza Mayor",
// though neither of those could mean the other, and "Camino Real" could mean "Calle Camino Real".
// But nobody writes "Calle Mayor" for "Travesía de la Calle Mayor".
fn is_short_for(shorter: NameKey, longer: NameKey) -> Bool {
  shorter.kind != :street and shorter.in_full == longer.title
}

// A search may say which kind a name is, but may not make it another. So Zabala isn't Plaza Zabala
// if it's Zabala kalea in Basque, and Plaza Mayor isn't Travesía de la Plaza Mayor.
fn can_take_kind(saved: NameKey, added: Kind?, translation: NameKey) -> Bool {
  added == :street or added == translation.kind or (saved.kind is none and translation.kind is none)
}

// It doesn't matter where the kind stands, so this holds of Virgen del Camino and Camino de la
// Virgen.
fn share_kind_and_title(one: NameKey, other: NameKey) -> Bool {
  one.kind == other.kind and one.title == other.title
}

// ## What a search means in its town

// A name as someone asks for it in one town.
pub type Sought {
  pub readonly key: NameKey,

  // The kinds that it isn't taken to have left out. For "Plaza Mayor" that's travesía, if the town
  // has had Plaza Mayor beside Travesía de la Plaza Mayor.
  ruled_out: Set<Kind?>,
}

// `history` has every name of the town's, past or present, with the same core.
pub fn sought(asked: NameKey, history: [Tenure]) -> Sought {
  claim identical(result.key, asked)
  claim every kind: Kind? {
    result.ruled_out.has(kind) == any longer in history { rules_out(kind, longer, asked, history) }
  }

  namesakes = history.filter(tenure => spells_out_either_wording(asked, tenure.name))
  var ruled_out = Set<Kind?>()
  for at, tenure in history {
    invariant every kind: Kind? {
      ruled_out.has(kind) == any longer in history[..at] { rules_out(kind, longer, asked, history) }
    }

    if namesakes.any(namesake => namesake.stood_beside(tenure)) {
      (eu, es) = (key(tenure.name.eu), key(tenure.name.es))
      if can_be_told_from(asked, eu) { ruled_out.add(eu.kind) }
      if can_be_told_from(asked, es) { ruled_out.add(es.kind) }
    }
  }

  Sought { key: asked, ruled_out }
}

// A search with no kind, or with calle, means the same in every town.
pub fn depends_on_town(asked: NameKey) -> Bool { asked.kind is not none and asked.kind != :street }

fn can_be_told_from(asked: NameKey, longer: NameKey) -> Bool {
  depends_on_town(asked) and is_short_for(asked, longer) and longer.kind != :street
}

// The search leaves this kind out of a longer name that has stood beside the one that it asks for.
spec fn rules_out(kind: Kind?, longer: Tenure, asked: NameKey, history: [Tenure]) -> Bool {
  (eu, es) = (key(longer.name.eu), key(longer.name.es))
  (asked.kind is some(own) and own != :street and kind is not some(:street))
    and ((eu.kind == kind and eu.title == asked.in_full)
      or (es.kind == kind and es.title == asked.in_full))
    and any shorter in history {
      spells_out_either_wording(asked, shorter.name) and shorter.stood_beside(longer)
    }
}

// True if it's the very name that's asked for, and not just one that could be meant.
fn spells_out_either_wording(asked: NameKey, name: Name) -> Bool {
  spells_out(asked, key(name.eu)) or spells_out(asked, key(name.es))
}

// A search whose kind is out of place may have left out its real one. So it only spells out a name
// that has the same words in the same order.
fn spells_out(asked: NameKey, saved: NameKey) -> Bool {
  share_kind_and_title(asked, saved) and (asked.is_kind_in_place or asked.in_full == saved.in_full)
}

// ## Matching a saved name

// `translation` is the saved name in its other language.
fn Sought.could_mean(self, saved: NameKey, translation: NameKey) -> Bool {
  leaves_out_kind =
    not @key.in_full.is_empty() and is_short_for(@key, saved) and not @ruled_out.has(saved.kind)
  adds_kind = is_short_for(saved, @key) and can_take_kind(saved, @key.kind, translation)
  @key.core == saved.core and (share_kind_and_title(@key, saved) or leaves_out_kind or adds_kind)
}

// The same in README.md's terms, for claims.
pub spec fn is_called(name: Name, asked: Sought) -> Bool {
  is_spelling_of(key(name.eu), key(name.es), asked)
    or is_spelling_of(key(name.es), key(name.eu), asked)
}

// They're one name, or the search leaves out or adds a kind where it may.
spec fn is_spelling_of(own: NameKey, translation: NameKey, wanted: Sought) -> Bool {
  asked = wanted.key
  own.core == asked.core
    and ((own.kind == asked.kind and own.title == asked.title)
      or (asked.in_full == own.title
        and asked.in_full.size > 0
        and asked.kind is not some(:street)
        and not wanted.ruled_out.has(own.kind))
      or (own.in_full == asked.title
        and own.kind is not some(:street)
        and (asked.kind is some(:street)
          or asked.kind == translation.kind
          or (own.kind is none and translation.kind is none))))
}

pub fn Sought.matches(self, name: Name) -> Bool {
  claim result == is_called(name, self)

  (eu, es) = (key(name.eu), key(name.es))
  @could_mean(eu, es) or @could_mean(es, eu)
}

// Whoever asks for a present plaza, as its name was saved, is never sent to a present street of
// another kind, unless that's a calle. The same goes for each kind but calle.
pub proof fn other_kinds_are_not_meant(
  wanted: Tenure,
  other: Tenure,
  asked: NameKey,
  history: [Tenure],
) {
  require history.has(wanted), wanted.next_id is none, wanted.ended_at is none
  require history.has(other), other.next_id is none, other.ended_at is none
  require wanted.id != other.id, wanted.street_id != other.street_id
  require identical(asked, key(wanted.name.eu)) or identical(asked, key(wanted.name.es))
  require asked.kind is not none, asked.kind != :street
  claim if sought(asked, history) returns search and is_called(other.name, search) {
    (eu, es) = (key(other.name.eu).kind, key(other.name.es).kind)
    (eu is none and es is none)
      or (eu == asked.kind or es == asked.kind)
      or (eu == :street or es == :street)
  }
}
