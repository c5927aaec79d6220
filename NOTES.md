# Notes

## Rules that must always hold
1. Digits in subject numbers and author marks sort as decimal fractions, and volumes as whole
   numbers.
2. Sorting or repacking a list never loses or repeats a book. That goes for a book's line that has a
   `|`, even if it's in brackets.
3. Following the moves gives each box the books that `sort` prints for it, in order, and no fewer moves
   would. With `--labels`, `sort`, `moves` and `ranges` describe one repacking.
4. A new mark, borrowed or not, falls strictly between its alphabetical neighbors, whatever accents or
   capitals their names have. It's no other title's mark in its collection and subject.
5. Volumes and copies of one title share its mark, borrowed or not, however the title is typed.
6. Coining a mark never renumbers a book.
7. Each distinct call number fits exactly one box label, and each book fits its own box's. That holds
   after a repacking too.
8. A new or shifted border can't be cut shorter and still tell its box from the one before. With
   `--labels`, a border that still divides the books rightly stays as written, case and zeros included.
9. A repacking leaves no box overfull, and no allowed packing changes fewer labels. If every box has
   room, no label changes.

## Other rules that a user would notice
Call numbers and lists:
- Case and idle zeros, which add no value, don't count in a call number or a border:
  `j 599.630 m420 v.02` is `J 599.63 M42 v.2`. Sorted lists, moves and spines keep the list's spelling.
- A subject number such as `92` is refused, since it might mean 092 or 920.
- Books with no collection come first, and then the collections alphabetically. A book with no volume
  comes before the volumes that share its mark.
- Books with the same call number are copies. Sorting keeps their order, and any order of them is right.
- A list or LABELS is UTF-8, with no control characters but tabs, and no Unicode line or paragraph
  separators. Its lines may end with CR LF, and it may begin with a byte order mark. Every command
  ends its lines with LF, and prints no such mark.
- In an author, a title or a box's name, invisible characters don't count. Nor does the kind of space
  or apostrophe, or whether an accent was typed apart from its letter.
- A command stops at one mistake, and then prints nothing but the message.

Boxes:
- A line that begins with `[` has to be a heading, with nothing after the matching `]`.
- No two headings, and no two labels, may have the same name. Case counts in a name, and so does the
  kind of quote, dash or ellipsis.
- Books above the first heading are in a box that prints as `Unnamed box`. A heading may have that name
  too, and with `--labels` the two are one box.
- `--per-box` refuses a call number with more copies than a box holds.
- Without `--labels`, `sort --per-box` names its boxes Box 1, Box 2 and so on, and only closes a box
  early to keep copies together.
- Without `--labels`, `ranges` takes the boxes in the order listed, and refuses any that overlap or
  share a call number. An empty box is labeled `empty`.

Labels that are on the boxes (`--labels`):
- A box's name ends at its line's last colon, and has to be one that a heading could have.
- Blank lines and extra spaces don't count. The words around the borders are in lower case.
- A line that isn't a label is refused, and so are ranges that leave a gap, overlap, don't cover every
  call number, or run backward, as `from 600, before 600` does. The first may be `from 000`, since
  nothing comes before that. A file with only spares, or no labels, covers nothing.
- A labeled box that the list lacks has no books yet.
- In an allowed packing, boxes keep their names and order, none is added, and a box whose label changes
  isn't left empty.
- If packings tie on labels changed and on books taken out of labeled boxes, the one chosen has the most
  books in the first box, then in the second, and so on.
- A spare sits on the border between its neighbors. If it's used, that border stays on whichever side
  of it still divides the books rightly.
- `sort` prints every labeled box under its heading, and no piles. `moves` prints the books to take
  out, then each box's moves, and then the labels that change.

Filing:
- Books file by the author up to any comma, then the rest of the author, then the title. A book with
  no author files under its title. Filing goes word by word, and ignores case, accents, punctuation
  and a title's opening "A", "An" or "The".
- An apostrophe of any kind joins two parts of a word, and other punctuation separates words.
- Two authors are the same if they file the same, so `O' Brien` and `O'Brien` are two.
- Ties and tone marks are accents, in any script. Vowel signs and viramas aren't, and й and が are
  letters of their own.
- The Turkish I, İ, ı and i are one letter, even in telling titles apart. A letter whose capital is two
  letters files as those, so ß is ss and ᾳ is αι.
- A title's article has no accent, and a space comes right after it. "A-Z", "A - Z", "A. A. Milne" and
  "À la carte" all file under A. "A is for Africa" files under I.

Volumes and copies:
- A new book with the same author and title as another in its collection and subject is a volume or a
  copy. If the title has several marks it gets the lowest, so with M4 v.1 and M5 v.2, a second copy of
  volume 2 becomes M4 v.2.
- In a title, the double quotes `"` `“` `”` `„` `«` `»` are one sign, and `…` is `...`. The hyphen, the
  minus sign and the dashes from U+2010 to U+2015 are one sign too, and so is any run of them.
- A title files at the earliest of its spellings in its collection and subject, even a new volume's,
  leaving out any that file under no letter.
- `| | Milk` files just as `| Milk | Milk` does, so it counts as a copy of that book. It's enough that
  one of the title's spellings in the subject files as the author does.

Marks:
- A title's neighbors are the books with the same collection and subject number, in any box.
- A marked book that files under no letter from A to Z, such as Мули or Þór, doesn't hold up coining. A
  new mark may be on its wrong side, but its own mark is never given out.
- A new mark is the letter that the book files under, and at least one digit. If its neighbors leave no
  room for one, as when they share a mark, the list is refused and the message names them.
- A new mark that isn't borrowed follows a simplified Library of Congress Cutter table if that fits,
  and otherwise stays close to it.
- Marks may grow long. Titles that are coined one run at a time, always at the same end of a gap, gain
  a digit for every three or so. Coining them in one run keeps them short.

Borrowed marks:
- Only marks that the list had before the run are lent, and only those that are the letter that the
  author files under and at least one digit, not counting idle zeros. If the lowest doesn't fit, the
  higher ones aren't tried.
- A borrowed mark is printed as any new mark is, and no volume comes with it.
- A book with no author neither borrows nor lends.
- Titles borrow in alphabetical order, each only if rule 4 then holds with the marked books and the
  titles that have borrowed so far. The rest are coined around them, so borrowing never gets a list
  refused.
