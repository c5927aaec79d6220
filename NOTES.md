# Notes

## Rules that must always hold
1. Digits in subject numbers and author marks sort as decimal fractions, and volumes as whole
   numbers.
2. Sorting a list never loses or repeats a book. That goes for a book's line that has a `|`, even if it's in
   brackets.
3. The moves put a box in order, and no fewer moves would.
4. A new mark falls strictly between its alphabetical neighbors, and is no other title's mark in its
   collection and subject. That goes for a borrowed mark too, and whatever accents or capitals their
   names have.
5. Coining a mark never renumbers a book.
6. Each distinct call number fits exactly one box label, and each book fits its own box's.
7. A new or shifted border can't be cut shorter and still tell its box from the one before. With
   `--labels`, a border that still divides the books rightly stays as written.
8. With `--labels`, `sort`, `moves` and `ranges` describe one repacking. It loses and repeats no
   book, and rule 6 holds of its labels.
9. A repacking leaves no box overfull, and no allowed packing changes fewer labels. If every box has
   room, no label changes.
10. Following a repacking's moves gives each box the books that `sort` prints for it, in order.
11. A list in which no new book has a mark to borrow is coined just as if marks were never lent.
12. Volumes and copies of one title share its mark, in whichever of the ways below it's typed.

## Other rules that a user would notice
Call numbers and lists:
- Case and zeros that add no value don't count: `j 599.630 m420 v.02` is `J 599.63 M42 v.2`. Sorted
  lists, moves and spines keep the list's own spelling.
- A subject number has three digits before its point. `92` is refused, since it might mean 092 or 920.
- Books with no collection come first, and then the collections alphabetically. A book with no volume
  comes before the volumes that share its mark.
- Books with the same call number are copies. Sorting keeps their order, and any order of them is right.
- A list is UTF-8, with no control characters but tabs, and no Unicode line or paragraph separators.
- No two boxes may have the same name, but case counts, so `[Box 1]` and `[box 1]` are two boxes.
- Books above the first heading are in an unnamed box. `[Unnamed box]` is allowed too, though it
  prints just like that one.
- In an author, a title or a box's name, invisible characters don't count. Nor does the kind of space
  or apostrophe, or whether an accent was typed apart from its letter.
- A line that begins with `[` has to be a heading, with nothing after the matching `]`.
- Lines may end with CR LF, and a list may begin with a byte order mark. Every command, including
  `coin`, ends its lines with LF and prints no such mark.
- A command stops at one mistake, and then prints nothing but the message.

Boxes:
- Without `--labels`, `sort --per-box` names its boxes Box 1, Box 2 and so on, and closes a box early
  to keep copies together.
- `--per-box` refuses a call number with more copies than a box holds.
- Without `--labels`, `ranges` takes the boxes in the order listed, and refuses any that overlap or
  share a call number. An empty box gets no range.
- A border never cuts short a collection, a subject's three digits or a volume. A packer could read
  `J 6` as 006.

Labels that are on the boxes (`--labels`):
- LABELS is text of the same kind as a list. A box's name ends at its line's last colon, and has to
  be one that a heading could have. Names match as they do in a list.
- Blank lines, extra spaces, and a border's case and idle zeros don't count. The words around the
  borders are in lower case, as `ranges` prints them.
- A line that isn't a label is refused, and so are a repeated name, and ranges that leave a gap,
  overlap, run backward or don't cover every call number. The first may be `from 000`, since nothing
  comes before that. A file with only spares, or no labels, covers nothing.
- `from 600, before 600` runs backward. A box that's meant to hold nothing is labeled `empty`.
- A border that stays as written keeps its case and idle zeros, so `before j 599.630` is printed again
  just like that.
- Books above the first heading count as listed under `Unnamed box`, along with any under that heading.
- A heading that LABELS lacks is a pile to put away. A labeled box that the list lacks has no books yet.
- With `--per-box`, borders may shift and spares may be used. Boxes keep their names and order, none
  is added, copies share a box, and a box whose label changes is never left empty.
- Of those packings, the one chosen changes the fewest labels, then takes the fewest books out of the
  labeled boxes that they're listed in, and then has the most books in the first box, the second, and
  so on. If there is none, the refusal gives the least number of boxes that would do.
- A spare sits on the border between its neighbors. If it's used, that border stays on whichever side
  of it still divides the books rightly.
- `sort` prints every labeled box under its heading, and no piles. `moves` prints the books to take
  out, then each box's moves, and then the labels that change.

Marks:
- Each title gets its own mark, even by the same author. A new title that belongs between two books
  with the same mark is refused, and the librarian writes its mark.
- A title's neighbors are the books with the same collection and subject number, in any box.
- Books file by the author up to any comma, then the rest of the author, then the title. A book with
  no author files under its title. Filing goes word by word, and ignores case, accents, punctuation
  and a title's opening "A", "An" or "The".
- Ties and tone marks are accents, in any script. Vowel signs and viramas aren't, and й and が are
  letters of their own.
- The Turkish I, İ, ı and i are one letter, even in telling titles apart. A letter whose capital is two
  letters files as those, so ß is ss and ᾳ is αι.
- An apostrophe of any kind joins two parts of a word, and other punctuation separates words.
- A title's article has no accent, and a space comes right after it. "A-Z", "A - Z", "A. A. Milne" and
  "À la carte" all file under A. "A is for Africa" files under I.
- A new book with the same author and title as another is a volume or a copy, and shares its mark,
  or the lowest if the title has several. So with M4 v.1 and M5 v.2, a second copy of volume 2 becomes
  M4 v.2. Here the title's accents and punctuation count, but its case and spacing don't, so
  "Lions: A Life" and "Lions - A Life" are two titles.
- In a title, the double quotes `"` `“` `”` `„` `«` `»` are one sign, and `…` is `...`. The hyphen, the
  minus sign and the dashes from U+2010 to U+2015 are one sign too, and so is any run of them, such as
  `--`. In a box's name, they all differ.
- A space beside punctuation never makes a second title, but it can change where one files, as in
  "L' Afrique" or "A -Z". A title then files at the earliest of its spellings in its collection and
  subject, even a new volume's, leaving out any that file under no letter.
- A new book needs a title, and has to file under a letter from A to Z. A marked book that doesn't
  file under one, such as Мули or Þór, doesn't hold up coining. It's nobody's neighbor, so a new mark
  may be on its wrong side, but its own mark is never given out.
- A new mark is the letter that the book files under, and at least one digit. If its neighbors leave
  no room for such a mark, the list is refused, and the message names them.
- A new mark that isn't borrowed follows a simplified Library of Congress Cutter table if that fits,
  and otherwise stays close to it.
- Marks may grow long. Titles that are coined one run at a time, always at the same end of a gap, gain
  a digit for every three or so. Coining them in one run keeps them short.

Borrowed marks:
- A new title whose author has no marked book in its collection and subject borrows the author's mark
  from any other, wherever it's listed. It's printed as any new mark is, and no volume comes with it.
- Two authors are the same if they file the same, so `O' Brien` and `O'Brien` are two. A book with no
  author neither borrows nor lends.
- Only marks that the list had before the run are lent, and only those that are the letter that the
  author files under and at least one digit, not counting idle zeros. Of those, the lowest is lent.
- If that mark is on the wrong side of a neighbor in the new subject, or is another title's there, the
  book is coined a mark as usual. The author's higher marks aren't tried.
- Titles borrow in alphabetical order, each only if rule 4 then holds with the marked books and the
  titles that have borrowed so far. So of two that can't both borrow, the one that files first does.
  The rest are coined around them, so borrowing never gets a list refused.
- Volumes and copies share their title's mark, borrowed or not. `| | Milk` files just as
  `| Milk | Milk` does, so it counts as a copy of that book. It's enough that one of the title's
  spellings in the subject files as the author does.
