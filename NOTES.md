# Notes

## Open questions about the spec
- **Must a subject number have three digits before its point?** We assume Dewey's three. `92` is
  refused, since it might mean 092 or 920.
- **May a collection or a subject's three digits be cut short on a box label?** We assume not.
  `J 6` would be shorter than `J 612`, but a packer could read it as 006. A label is the shortest
  beginning of a box's first call number that keeps those two parts whole.
- **Do an author's titles share one mark?** We assume that each title gets its own. So a new title
  that belongs between two books with the same mark is refused, and the librarian writes its mark.

## Rules that must always hold
1. Digits in subject numbers and author marks sort as decimal fractions, and volumes as whole
   numbers.
2. Sorting a list never loses or repeats a book.
3. The moves put a box in order, and no fewer moves would.
4. A new mark falls strictly between its alphabetical neighbors, and is no other title's mark.
5. Coining a mark never renumbers a book.
6. Each distinct call number fits exactly one box label, and each book fits its own box's.
7. A box label can't be cut shorter and still tell its box from the one before.
