# Notes

## Open questions
- **Is a street's old name with a number from another time an "old address"?** Decided: no. An
  address is a name and a number that a doorway had together. If nobody ever had the one that was
  asked for, such mixtures are offered as candidates, and never as the answer.
- **Which side is odd?** Decided: the left, walking from the street's start, as is usual in Spain.
- **Who may read the register?** Decided: anyone, since it holds no people. Only clerks change it.

## Rules that must always hold
1. No two current entrances on a street share a number and suffix.
2. A clerk changes only their own town.
3. Adding one entrance never renumbers its neighbors.
4. An old address that could mean two doorways is always reported as ambiguous.
5. A doorway keeps its id for good, and every address that it ever had still leads to it.
6. Odd numbers are on the left and even ones on the right, and they never go down along a side.
