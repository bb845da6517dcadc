# Notes

## Open questions
- **Is a Roman numeral a number?** For now no, since C-1 has to be C1. So "Sector I, Calle II" and "Sector II,
  Calle I" are still one name. The alternative is to keep apart any two words made of I, V and X.

## Rules that must always hold
1. No two current entrances on a street share a number and suffix.
2. A clerk changes only their own town.
3. Adding one entrance never renumbers its neighbors.
4. An address that two doorways held in the period asked for, or ever if none is given, is reported as
   ambiguous.
5. A doorway keeps its id for good, and every address that it ever had still leads to it, whatever date
   is given.
6. Odd numbers are on the left and even ones on the right, and they never go down along a side. That goes
   for every past day's list too, and no change or correction puts a doorway on the wrong side in one.
7. A doorway's addresses follow one another in time, and no two doorways hold one plate of a street on the
   same day, except the day when it passes between them.
8. A correction alters one day of one doorway, and a refused one alters nothing. Rules 6 and 7 outrank it.
9. Once a mistyped correction is put right, every answer is as if only the right day had been sent.
10. Names that differ in a number, or in a C that's a letter, are never taken for one another.

## Other rules
- An address is a name and a number that a doorway had together. A street's old name with a number from
  another time is only something like one.
- Left and right are as seen walking from the street's start.
- A present address gets no preference in a search. Once a number has passed to another doorway under
  the same name, a search without `on` is ambiguous for good, even if the first doorway has closed.
- Numbering, used plates and the rules on names go by the order in which changes were entered, whatever
  their days.
- Setting a street's length and changing an apartment have no day, and don't count as a street's changes.
- A renumbering counts as a change even if every doorway keeps its plate. A rename to the same name and a
  move to the same place and plate don't: their day has to be in sequence on the street, but it isn't saved.
- Reopening an entrance on another street doesn't count for the one where it closed. It only has to follow
  its own closing, and the new street's changes.
- There's no year 0000. An empty `on` gets 400, and a null `effective` is as if it were left out.
- A bad `effective` is refused first. `out_of_sequence` comes after the refusals of something that's
  missing, in another town, ended, closed or already open, and before those of a name, a place or a plate.
  A join checks its streets in turn. But if it's only due to a corrected day, it comes last.
- A correction neither dates its street nor takes back the day of any change to it.
- A correction's refusals come in this order: 400, 404, another town, `before_name`, `before_reversal`,
  `after_last_day`, `number_taken` and `out_of_order`.
- `before_reversal` goes by the street that the doorway was added to. A reversal counts even if the street
  was empty, or if it undid an earlier one.
- If a street has had a name twice, `before_name` goes by the time in which the doorway was entered. The
  servers' clocks only decide that if its first address began and ended on the day when the name came back.
- A doorway can't be dated back past another that had its plate, even one that opened and closed on one day.
- Closing an entrance or ending a street may have an empty body. Any other has to be JSON, with no field
  but `effective`.
- An `on` may be in the future, when each present address counts as still held.
- In what was saved before changes had days, the servers' clocks say whether a doorway was added before a
  closing, or before its empty street was renamed. If they disagreed across a midnight, an address may be
  dated a day from when it was saved, so that it follows the one before.
- A street has one kind, such as calle or plaza, and any other in its name is part of the name. So Calle
  de la Virgen isn't Calle Virgen del Camino. A search with calle or kalea never leaves out a further kind.
- A name whose only word for a kind is out of place, such as Virgen del Camino, has that kind. But a
  search for it could still mean Plaza Virgen del Camino, even where that has stood beside Camino de la
  Virgen. For such a search, only a name with the words in the same order counts as the shorter one.
- A town that only had Nagusia enparantza / Mayor hasn't had "Plaza Mayor", since neither language says so.
  That search matches both it and Travesía de la Plaza Mayor.
- Whether two names were had at once goes by the order of the town's changes. Only a street that ended
  with no successor is placed by the servers' clocks.
- A C that isn't a name's first word is always a letter. For one that is, each language's wording is read
  by itself, any of Unicode's spaces is a space, and a hyphen is -, U+2010 or U+2011, but not a longer dash.
- "Something like" an address is the same number, with any suffix and at any time, on a street that has
  had the name, leaving aside every word for a kind of street.
- Letters go in the order that doorways were added, so 3B may stand before 3A. A doorway before number
  1 is 1A. After Z comes AA.
- A new doorway is never given a plate that its street has had before or keeps, unless the clerk asks for
  it. A plate that a clerk gives has to suit its side, be free, and keep the numbers in order.
- A street that a join or a division makes has an old street's name if the two would be refused as the
  same name. That's settled when it's made, so a later rename neither gains nor loses it any plates. A
  street that wasn't made from the old one keeps nothing of it, whatever its name.
- Only an old street's last name passes its plates on. If Larga is renamed Nueva, and a half of Nueva is
  then called Larga, a new doorway there can get an old Larga address.
- Doorways may be level, and a renumbering keeps them in the order of their plates.
- A join or a division ends the old streets, and makes new ones with new ids, which may keep an old
  name. `successor_ids` leads to them. A doorway right at the cut goes to the second half.
- A closed entrance keeps its last address, and isn't renamed or renumbered with its street.
- A moved or reopened entrance keeps its plate if that still fits on the same street, and is otherwise
  numbered as a new one. It can't move to another town.
- A street can't be ended while it has an open entrance, or shortened past one.
- Two current streets of a town can't have the same name, in either language, however it's spelled. A
  name with no kind counts as each kind, so Mayor can't stand beside Calle Mayor or Plaza Mayor. But two
  that only came to share a name through an upgrade both stay, and a rename of either has to give it up.
- An apartment's label is unique among its entrance's open ones, ignoring case. An old label isn't an old
  address, so it isn't kept or searched. Closing an apartment is final, and it isn't current while its
  entrance is closed.
- The server won't start, and exits with 1, if a saved street name is filed under a spelling that it
  wouldn't search by. So a change to how names are compared needs a migration of `street_name`.
- The office appoints clerks, and can't change addresses itself. A clerk has one town and one token.
  Once the office has replaced a token or removed a clerk, no change that was sent with it is saved.
- A street has at most 5,000 open entrances and 1,000 km, a join 100 streets, a name 200 characters,
  each part of an apartment's label 40, and a number that a clerk gives is at most 999,999.
