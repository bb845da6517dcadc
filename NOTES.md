# Notes

## Open questions
- **Has a town had "Plaza Mayor" if it only had a street saved as Nagusia enparantza / Mayor?** For now no,
  since neither language says Plaza Mayor. So that search matches both it and Travesía de la Plaza Mayor.
  The alternative is to lend a name the kind that it has in the other language.
- **Does a street keep the plates of one that only had its name earlier?** Say Larga is renamed Nueva, and
  a half of Nueva is then called Larga. For now no, since only an old street's last name counts, so a new
  doorway there can get an old Larga address. The alternative is to count each name that it has had.

## Rules that must always hold
1. No two current entrances on a street share a number and suffix.
2. A clerk changes only their own town.
3. Adding one entrance never renumbers its neighbors.
4. An old address that could mean two doorways is always reported as ambiguous.
5. A doorway keeps its id for good, and every address that it ever had still leads to it.
6. Odd numbers are on the left and even ones on the right, and they never go down along a side.

## Other rules
- An address is a name and a number that a doorway had together. A street's old name with a number from
  another time is only something like one.
- Left and right are as seen walking from the street's start.
- A present address gets no preference in a search. Once a number has passed to another doorway under
  the same name, it's ambiguous for good, even if the first doorway has closed.
- A street has one kind, such as calle or plaza, and any other in its name is part of the name. So Calle
  de la Virgen isn't Calle Virgen del Camino. A search with calle or kalea never leaves out a further kind.
- A name whose only word for a kind is out of place, such as Virgen del Camino, has that kind. But a
  search for it could still mean Plaza Virgen del Camino, even where that has stood beside Camino de la
  Virgen. For such a search, only a name with the words in the same order counts as the shorter one.
- Whether two names were had at once goes by the order of the town's changes. Only a street that ended
  with no successor is placed by the servers' clocks.
- A C in front of a name means calle, so "C. Colón" is Calle Colón. Anywhere else it's a letter.
- "Something like" an address is the same number, with any suffix and at any time, on a street that has
  had the name, leaving aside every word for a kind of street.
- Letters go in the order that doorways were added, so 3B may stand before 3A. A doorway before number
  1 is 1A. After Z comes AA.
- A new doorway is never given a plate that its street has had before or keeps, unless the clerk asks for
  it. A plate that a clerk gives has to suit its side, be free, and keep the numbers in order.
- A street that a join or a division makes has an old street's name if the two would be refused as the
  same name. That's settled when it's made, so a later rename neither gains nor loses it any plates. A
  street that wasn't made from the old one keeps nothing of it, whatever its name.
- Doorways may be level. A new one goes after those that are there, and a renumbering keeps their order.
- A join or a division ends the old streets, and makes new ones with new ids, which may keep an old
  name. `successor_ids` leads to them. A doorway right at the cut goes to the second half.
- A closed entrance keeps its last address, and isn't renamed or renumbered with its street.
- A moved or reopened entrance keeps its plate if that still fits on the same street, and is otherwise
  numbered as a new one. It can't move to another town.
- A street can't be ended while it has an open entrance, or shortened past one.
- Two current streets of a town can't have the same name, in either language, however it's spelled. A
  name with no kind counts as each kind, so Mayor can't stand beside Calle Mayor or Plaza Mayor.
- An apartment's label is unique among its entrance's open ones, ignoring case. An old label isn't an old
  address, so it isn't kept or searched. Closing an apartment is final, and it isn't current while its
  entrance is closed.
- The server won't start, and exits with 1, if a saved street name is filed under a spelling that it
  wouldn't search by. So a change to how names are compared needs a migration of `street_name`.
- The office appoints clerks, and can't change addresses itself. A clerk has one town and one token.
  Once the office has replaced a token or removed a clerk, no change that was sent with it is saved.
- A street has at most 5,000 open entrances and 1,000 km, a join 100 streets, a name 200 characters,
  each part of an apartment's label 40, and a number that a clerk gives is at most 999,999.
