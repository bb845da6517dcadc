# Notes

## Rules that must always hold
1. No two current entrances on a street share a number and suffix.
2. A clerk changes only their own town.
3. Adding one entrance never renumbers its neighbors.
4. An address that two doorways held in the period asked for, or ever if none is given, is reported as
   ambiguous.
5. A doorway keeps its id for good, and every address that it ever had still leads to it, whatever date
   is given.
6. Odd numbers are on the left and even ones on the right, and they never go down along a side. That goes
   for every past day's list too, and no change or correction puts a doorway on the wrong side in one.
7. A doorway's addresses follow one another in time, and no two doorways hold one plate of a street on the
   same day, except the day when it passes between them.
8. A correction alters one day of one doorway, and a refused one alters nothing. Rules 6 and 7 outrank it.
9. Once a mistyped correction is put right, every answer is as if only the right day had been sent.
10. Names that differ in a number, or in a C that's a letter, are never taken for one another. A number
    is written in digits.

## Other rules

### Searches
- An address is a name and a plate that a doorway had together. "Something like" one is the same number,
  with any suffix and at any time, on a street that has had the name, leaving aside every word for a kind.
- A present address gets no preference. Once a number has passed to another doorway under the same name, a
  search without `on` is ambiguous for good, even if the first doorway has closed.
- An `on` may be in the future, when each present address counts as still held. An empty one gets 400.

### Names
- A street has one kind, and any other in its name is part of the name. So Calle de la Virgen isn't Calle
  Virgen del Camino, and a search with calle or kalea never leaves out a further kind. A name whose only word
  for a kind is out of place, such as Virgen del Camino, has that kind.
- Two current streets of a town can't have the same name, in either language, however it's spelled. A
  name with no kind counts as each kind, so Mayor can't stand beside Calle Mayor or Plaza Mayor. But two
  that only came to share a name through an upgrade both stay, and a rename of either has to give it up.
- A town has only had a shorter name beside a longer one if one language spelled it out, so Nagusia
  enparantza / Mayor doesn't count as "Plaza Mayor". If a search's kind is out of place, the words also have
  to be in its order. So "Virgen del Camino" could still mean Plaza Virgen del Camino, even where that has
  stood beside Camino de la Virgen.
- A C that isn't a name's first word is always a letter. For one that is, each language's wording is read
  by itself, any of Unicode's spaces is a space, and a hyphen is -, U+2010 or U+2011, but not a longer dash.

### Plates
- A plate that a clerk gives has to suit its side, be free, and keep the numbers in order. A moved or
  reopened entrance keeps its plate if that still does so on the same street, and is otherwise numbered as new.
- Letters go in the order that doorways were added, so 3B may stand before 3A. A doorway before number
  1 is 1A. After Z comes AA. A renumbering keeps level doorways in the order of their plates.
- A street that a join or a division makes keeps the used plates of one that it was made from if its first
  name and that one's last would be refused as the same name. No other name or street passes any on. So if
  Larga is renamed Nueva, and a half of Nueva is then called Larga, a new doorway there can get an old Larga
  address, which makes that ambiguous.

### Days
- These don't count as changes to a street, and neither date it nor take back a day: setting its length,
  changing an apartment, a correction, and reopening elsewhere an entrance that closed on it. Nor do a rename
  to the same name and a move to the same place and plate, though their day has to be in sequence. A
  renumbering counts even if every doorway keeps its plate.
- Numbering, used plates and the rules on names, such as whether two were had at once, go by the order in
  which changes were entered, whatever their days.
- The servers' clocks only decide the order in three cases:
  - whether a name came before a street ended with no successor;
  - under which time of a name a doorway was entered, if its first address began and ended on the day when
    the name came back;
  - in what was saved before changes had days, whether a doorway was added before a closing, or before its
    empty street was renamed. If the clocks disagreed across a midnight, such an address may be dated a day
    from when it was saved, so that it follows the one before.
- A correction goes by the street that the doorway was added to, as it was then. If that has had a name
  twice, the time in which the doorway was entered counts. A reversal counts even if the street was empty, or
  if it undid an earlier one. Another holder of the plate counts even if it opened and closed on one day.

### Streets, entrances and apartments
- A join or a division ends the old streets, and makes new ones with new ids, which may keep an old
  name. `successor_ids` leads to them. A doorway right at the cut goes to the second half.
- A street can't be ended while it has an open entrance, or shortened past one. A closed entrance keeps its
  last address, and isn't renamed or renumbered with its street. No entrance can move to another town.
- An apartment's label is unique among its entrance's open ones, ignoring case. An old label isn't an old
  address, so it isn't kept or searched. Closing an apartment is final, and it isn't current while its
  entrance is closed, though it can still be relabeled.
- A street has at most 5,000 open entrances and 1,000 km, a join 100 streets, a name 200 characters, and
  each part of an apartment's label 40. A clerk can give a number up to 999,999, and a suffix up to
  CRPXNLSKVLJFHG. The register's own numbering goes on past both.

### Requests
- A null `effective` is as if it were left out, and there's no year 0000. Closing an entrance or ending a
  street may have an empty body. Any other has to be JSON, with no field but `effective`.
- A bad `effective` is refused first. `out_of_sequence` comes after the refusals of something that's
  missing, in another town, ended, closed or already open, and before those of a name, a place or a plate.
  A join checks its streets in turn. But if it's only due to a corrected day, it comes last.
- A correction's refusals come in this order: 400, 404, another town, `before_name`, `before_reversal`,
  `after_last_day`, `number_taken` and `out_of_order`.

### The office and the server
- The office appoints clerks, and can't change addresses itself. A clerk has one town and one token.
  Once the office has replaced a token or removed a clerk, no change that was sent with it is saved.
- The server won't start, and exits with 1, if a saved street name is filed under a spelling that it
  wouldn't search by. So a change to how names are compared needs a migration of `street_name`.
