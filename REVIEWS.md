# Reviews

## 2027-01-07, at 290f83c

A second review, of what the one below left out. Three bugs were found: two in how names are compared, and a
small one in numbering. The earlier bug and gaps are still open. These went right:

- **Upgrading.** Three older builds (d1dfcef, 24fc602 and 57171e4) each saved 60 random histories, with the
  times spread over months or years for the two that had no days. After the upgrade every address and
  apartment was there, each address led to its doorway on its day, and rules 6 and 7 held.
- **Losing the database.** Its connections were cut about 3,000 times in 60 runs of random changes.
  With retries under an `Idempotency-Key`, the data matched a run with no cuts. Five replies
  were 500s. The three that were read said that the change may have been done.
- **Twelve clerks at once,** on two copies of the server, sent 5,760 changes to one town. Rules 6 and 7 held,
  and searches meanwhile always named the right doorway. One key sent eight times at once added one doorway.
- **A whole region:** 250 towns, 20,000 streets and 500,000 addresses. The upgrade took 11 s, and no request
  took half a second, including a join of 100 streets and 50 rounds of dividing and rejoining it.
- Apartments through a closing, a reopening and a division, and names of 200 unusual characters.

In each bug below, every street is 10,000 cm long, and each case starts in a new town.

### Bug: a street whose Basque name begins with the letter C is taken for another street

1. Add C-1 kalea / Calle C-1, with a doorway on the left at 1,000, which is number 1.
2. Search for "Calle 1" number 1.
3. Add 1 kalea / Calle 1.

**The right answer:** step 2 is `not_found`, and step 3 succeeds. This C is part of the name, which has its
own kalea, and the Spanish says so too. With B-1 kalea / Calle B-1, the two streets are told apart. NOTES.md
only makes a C mean calle "in front of a name".

**What it did:** step 2 was `found`, at Calle C-1 number 1. Step 3 got 409 `name_taken`, so the town can't
hold both. In the other order, C-1 is refused, and "C-1 kalea" 1 is `found` on Calle 1. The same happens to
these, and to neither of them with a B:

| The town has | This is `found` there, and refused as a new street |
|-|-|
| C kalea (Jundiz) / Calle C (Jundiz) | Jundiz kalea / Calle Jundiz |
| C plaza / Plaza C | Plaza kalea / Calle de la Plaza |

It outlasts a rename. Rename C-1 to Olmo kalea / Calle Olmo, and then add Calle 1 with a number 1. "Calle 1" 1
is `ambiguous`, though only one doorway has ever had it.

### Bug: two names with different numbers in them count as one

1. Add 1. sektorea, 12. kalea / Sector 1, Calle 12, with a number 1.
2. Search for "Sector 11, Calle 2" number 1.
3. Add 11. sektorea, 2. kalea / Sector 11, Calle 2.

**The right answer:** step 2 is `not_found`, and step 3 succeeds. It's another street in another sector, and
the names differ in more than case, accents or punctuation.

**What it did:** step 2 was `found`, at Sector 1, Calle 12, and step 3 got 409 `name_taken`. Calle 1-12 and
Calle 11-2 are confused in the same way.

### Small bug: a new doorway can be numbered ahead of one that it's level with

1. On the left, add A at 3,000 with the number 5, and B at 2,000 with the number 3 and the suffix B.
2. Add C on the left at 2,000, with no number. It gets 3A.
3. Renumber the street.

**The right answer:** B 1, C 3, A 5. NOTES.md says of level doorways that "a new one goes after those that
are there, and a renumbering keeps their order".

**What it did:** C 1, B 3, A 5. The street's list still has B first, so it reads 3, 1, 5.

### For the owner to decide

README.md says that accents and words such as "de la" don't matter. That was tried, and could hurt a user.

1. **Ñ counts as N, though it's a letter of its own in both languages.** In a town with Calle Campana,
   "Calle Campaña" 1 is `found` there, and that street is refused as `name_taken`. Calle del Caño and Calle
   El Cano are one name too. It does help those who can't type an ñ.

## 2027-01-07, at ba9d8e8

One bug was found. The server was run on Postgres, and sent:

- 300 random histories of 70 dated changes, with corrections among them. Each correction's reply and
  effect, rules 6 and 7, and samples of dated searches and past lists agreed with a separate checker.
- Odd days, periods, bodies, ids, paging, suffixes and apartment labels, and about 20 sets of similar names.
- No token, a replaced one, the office's and another town's; repeats with an `Idempotency-Key`; 100 races
  between a correction and an earlier rename; and a restart.
- A street of 5,000 doorways, renumbered ten times. No change took a second, and nothing got a 500.

Upgrading older data, and losing the database in the middle of a change, weren't tried.

### Bug: a doorway that's dated back past a reversed renumbering lands on the wrong side of the street

1. Kale Nagusia / Calle Mayor is 10,000 cm long, with A, B and C on the left at 1,000, 3,000 and 5,000.
2. Renumber it with `{"reversed": true, "effective": "1995-06-01"}`. C, B and A are now on the right, at
   5,000, 7,000 and 9,000.
3. Add D on the right at 8,000. It's 4A, between B and A, and 10 m from each.
4. `PUT /entrances/D/first_day` with `{"first_day": "1980-01-01"}`.
5. `GET /streets/:id/entrances?on=1990-01-01`.

**The right answer:** in 1990 the street was counted from its other end, so D stood on the left at 2,000,
between A and B. NOTES.md says that left and right are as seen from the street's start, and that rule 6
outranks a correction. An even number between 1 and 3 on the left breaks that rule, so step 4 should get
409. If it's to be accepted, the list still mustn't put D where it never stood.

**What it did:** step 4 got 200. The list has A 1, B 3 and C 5 on the left at 1,000, 3,000 and 5,000, and
D 4A **on the right at 8,000**: across the road from its neighbors, and 70 m from A. The list on 1996-01-01
has it between them again. Nothing says that one list is measured from both ends.

It also refuses a day because of doorways across the road. After step 2, add E on the left at 500, which
gets 7. Correcting it to 1980-01-01 gets 409 `out_of_order`, "numbers would have gone down along the side
then", though no other doorway has ever stood on E's side of the road.

### For the owner to decide

README.md or NOTES.md names each of these gaps. Each was tried, and could hurt a user. Unless it says
otherwise, the street is the one in step 1.

1. **A mistyped correction blocks the street's past for good.** Correct B to 2024-05-20, and then to
   2004-05-20, or to null. A rename effective 2010-01-01 gets `out_of_sequence`, though no address has a day
   after 2004. This follows the ticket's words, but the ticket is also meant to mend a mistyped year.
2. **A new block can't be dated once an older rename has been entered.** Rename the street effective
   1979-01-01. Correcting B to 2004-05-20 gets `after_last_day`, and the new name's number 3 on 1990 is still
   `found` at B. That's the wrong answer that the ticket begins with.
3. **An old doorway that's noticed late may stay missing from earlier lists.** Add doorways at 7,000, 2,000
   and 2,500, and renumber effective 1995-06-01. A doorway at 4,000 is then 7A, and correcting it to 1980
   gets `out_of_order`. And after a rename that only alters the spelling, such as by a space, a doorway that's
   added gets `before_name` for any day before that rename.
4. **No other mistyped year can be mended.** Close A effective 2021-01-01 in place of 2001-01-01. That day is
   final, and a rename effective 2005-01-01 gets `out_of_sequence`.
5. **Two spellings of a name hide an ambiguous address.** Artekalea has 1 and 3. Close 1, rename the street
   Arte kalea, and renumber it. "Artekalea" 1 and "Arte kalea" 1 are each `found`, at different doorways,
   though SPEC.md says that an address which could mean two is always ambiguous.
6. **A sure answer can be on another street.** In a town that only has Travesía de la Plaza Mayor, "Plaza
   Mayor" 2 is `found` there, so a plaza that hasn't been entered yet leads to the wrong doorway.
7. **A new doorway can make an old address ambiguous.** Rename Larga to Nueva, divide it, and call the empty
   half Larga. Its first doorway gets Larga 1, which another had, and a search for that is now `ambiguous`.
