# Notes

## Open questions about the spec
- **Must a subject number have three digits before its point?** We assume Dewey's three. `92` is
  refused, since it might mean 092 or 920.
- **May a collection, a subject's three digits or a volume be cut short on a box label?** We assume
  not. `J 6` would be shorter than `J 612`, but a packer could read it as 006. A label is the
  shortest beginning of a box's first call number that keeps those three parts whole.
- **Do an author's titles share one mark?** We assume that each title gets its own. So a new title
  that belongs between two books with the same mark is refused, and the librarian writes its mark.
- **Which mark does a new copy get, if its title's volumes have different ones?** We assume the
  lowest. So with M4 v.1 and M5 v.2, a second copy of volume 2 becomes M4 v.2, apart from the first.
- **Should a marked book with no Latin name hold up coining?** We assume not. One with no author or
  title, or with a name such as Мули or Þór, is passed over, so a new mark may be on its wrong side.
- **Does "A is for Africa" file under A?** We can't tell that A from an article, so it files under I.
- **Are "Lions: A Life" and "Lions - A Life" one title?** We assume not, as with C and C++, so each
  gets its own mark.
- **May marks grow long?** We assume so. Titles that are coined one run at a time, always at the same
  end of a gap, gain a digit for every three or so. Coining them in one run keeps them short.
- **Are `[Box 1]` and `[box 1]` two boxes?** We assume so. `[Unnamed box]` is allowed too, though it
  prints just like the box with no heading.

## Rules that must always hold
1. Digits in subject numbers and author marks sort as decimal fractions, and volumes as whole
   numbers.
2. Sorting a list never loses or repeats a book.
3. The moves put a box in order, and no fewer moves would.
4. A new mark falls strictly between its alphabetical neighbors, and is no other title's mark.
5. Coining a mark never renumbers a book.
6. Each distinct call number fits exactly one box label, and each book fits its own box's.
7. A box label can't be cut shorter and still tell its box from the one before.

## Other rules that a user would notice
Call numbers and lists:
- Case and zeros that add no value don't count: `j 599.630 m420 v.02` is `J 599.63 M42 v.2`. Sorted
  lists, moves and spines keep the list's own spelling.
- Books with no collection come first, and then the collections alphabetically. A book with no volume
  comes before the volumes that share its mark.
- Books with the same call number are copies. Sorting keeps their order, and any order of them is right.
- A list is UTF-8, with no control characters but tabs, and no Unicode line or paragraph separators.
- No two boxes may have the same name. Books above the first heading are in an unnamed box.
- In an author, a title or a box's name, invisible characters don't count. Nor does the kind of space
  or apostrophe, or whether an accent was typed apart from its letter.
- A line that begins with `[` has to be a heading, with nothing after the matching `]`.
- Lines may end with CR LF, and a list may begin with a byte order mark. Every command, including
  `coin`, ends its lines with LF and prints no such mark.
- A command stops at one mistake, and then prints nothing but the message.

Boxes:
- `sort --per-box` names its boxes Box 1, Box 2 and so on. It closes a box early to keep copies
  together, and refuses a call number with more copies than a box holds.
- `ranges` takes the boxes in the order listed, and refuses any that overlap or share a call number.
  An empty box gets no range.

Marks:
- A title's neighbors are the books with the same collection and subject number, in any box.
- Books file by the author up to any comma, then the rest of the author, then the title. A book with
  no author files under its title. Filing goes word by word, and ignores case, accents, punctuation
  and a title's opening "A", "An" or "The".
- An apostrophe of any kind joins two parts of a word, and other punctuation separates words.
- A title's article has no accent, and a space comes right after it. "A-Z", "A - Z", "A. A. Milne" and
  "À la carte" all file under A.
- A new book with the same author and title as another is a volume or a copy, and shares its mark,
  or the lowest if the title has several. Here the title's accents and punctuation count, but its
  case and spacing don't.
- A new book needs a title, and has to file under a letter from A to Z. A marked book that doesn't
  file under one is nobody's neighbor, but its mark is never given out.
- A new mark is the letter that the book files under, and at least one digit. If its neighbors leave
  no room for such a mark, the list is refused, and the message names them.
- A new mark follows a simplified Library of Congress Cutter table if that fits, and otherwise stays
  close to it.
