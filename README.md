# bookbox

Call numbers for a library that keeps its books in traveling boxes. It sorts a packing list, finds
the fewest books to move in a misordered box, coins author marks for new titles, and prints labels
for spines and for boxes. Given the labels that are on the boxes, it puts gifts and strays away.

Build it with `stet build -o tmp/bookbox`.

## The packing list

Each book has a line: `call number | author | title`. The author and title are only needed for
coining marks. A name in brackets begins a box. This is example.txt:

    [Box 1]
    J 599.63 M42 v.10 | Mbiti, Joy | Camels of the North
    J 398.2 A23 | Abdi, Hawa | Tales from the Well
    J 599.63 M42 v.2 | Mbiti, Joy | Camels of the North
    J 599.63 ? | Muli, Ann | A Calf Called Dust

    [Box 2]
    J 599.63 M43 | Mwangi, Grace | Hippos
    J 636.295 K56 | Kimani, Peter | Caring for Camels

    [Box 3]
    J 916.762 O34 | Odhiambo, Tom | Maps of Kenya

A call number has a collection (letters, optional), a subject number (three digits and any
decimals), an author mark (a letter and any digits) and a volume (optional). M419 comes before M42,
and v.2 before v.10.

A box's name can't begin with a call number, marked or with `?`, and a `|`. So a book's line in
brackets, such as `[599.63 M42 | Mwangi | Camels]`, is refused, while `[Box 1 | Camel A]` is a heading.
But `[599.63 M42]` could be a box's name, so **a book in brackets that has no `|` is taken for a
heading,** with no warning. So is one whose call number is mistyped.

## Commands

Each command reads a file, or standard input, and prints its answer. None changes a file.

**coin** prints the list with a mark in place of each `?`. Muli comes between Mbiti's M42 and
Mwangi's M43. The other commands need every book to have its mark.

    $ tmp/bookbox coin example.txt > tmp/marked.txt
    $ grep Muli tmp/marked.txt
    J 599.63 M425 | Muli, Ann | A Calf Called Dust

If a new book's author has no marked book in its collection and subject, it borrows the author's
lowest mark from elsewhere in the list. But if that mark is another title's there, or would put the
book out of alphabetical order, one is coined as usual. NOTES.md has the details.

    $ echo 'J 398.2 ? | Mbiti, Joy | Hare and Hyena' | cat example.txt - | tmp/bookbox coin | grep Hare
    J 398.2 M42 | Mbiti, Joy | Hare and Hyena

Volumes and copies share their title's mark. Case doesn't count, and nor do spaces beside punctuation
or the signs that word processors swap, so `L' Afrique — “Lions”` is `L'afrique--"lions"`. Accents
and other punctuation do make a second title.

**moves** lists the fewest books to move in each box. Make the moves in the order given.

    $ tmp/bookbox moves tmp/marked.txt
    Box 1: move 1 of 4 books
      put J 599.63 M42 v.10 (line 2) right after J 599.63 M42 v.2 (line 4)
    Box 2: in order
    Box 3: in order

**ranges** prints a label for each box. Each begins where the one before it ends, so a book that's
bought later also fits exactly one.

    $ tmp/bookbox ranges tmp/marked.txt
    Box 1: before J 599.63 M43
    Box 2: from J 599.63 M43, before J 916
    Box 3: from J 916

**sort** prints the list with each box in order. With `--per-box N`, it sorts all the books together
into new boxes of at most N, which also mends boxes whose ranges overlap.

    $ tmp/bookbox sort --per-box 4 tmp/marked.txt | tmp/bookbox ranges
    Box 1: before J 599.63 M43
    Box 2: from J 599.63 M43

**spines** draws a label for each book.

    $ grep Mbiti tmp/marked.txt | tmp/bookbox sort | tmp/bookbox spines
    +-----------+-----------+
    | J         | J         |
    | 599.63    | 599.63    |
    | M42       | M42       |
    | v.2       | v.10      |
    +-----------+-----------+

The exit code is 1 if the list or the labels are refused, and the message names the line that's at
fault, if one is. It's 2 for a bad command line or input that can't be read, and 3 if the output
couldn't be written.

## Keeping the labels that are on the boxes

`sort`, `moves` and `ranges` take `--labels LABELS`, a file such as `ranges` prints. Every book then
goes to the box whose label it fits. A heading that has no label, such as `[Gifts]`, is a pile to put
away, and a line such as `Box 9: empty` is a spare box.

With `--per-box N` too, no box holds more than N. Borders shift and spares are used so as to change
the fewest labels, and then to take the fewest books out of their boxes. If the books can't fit, the
message says how many boxes they need.

    $ tmp/bookbox ranges tmp/marked.txt > tmp/labels.txt
    $ printf '[Gifts]\nJ 100 A2\n' | cat tmp/marked.txt - > tmp/gifts.txt
    $ tmp/bookbox moves --labels tmp/labels.txt --per-box 4 tmp/gifts.txt
    Box 1: take out 1 of 4 books
      take J 599.63 M425 (line 5) for Box 2
    Box 1: move 2 of 4 books
      put J 100 A2 (line 14) from Gifts first
      put J 599.63 M42 v.10 (line 2) right after J 599.63 M42 v.2 (line 4)
    Box 2: move 1 of 3 books
      put J 599.63 M425 (line 5) from Box 1 first
    Box 3: in order
    Box 1: new label: before J 599.63 M425
    Box 2: new label: from J 599.63 M425, before J 916

Given the same options, `sort` prints the list after those moves, and `ranges` prints the next LABELS.
Save those under new names, since the shell would empty a file before it was read.

When a box is too full, time and memory grow with the books times the boxes. 10,000 books in 250
boxes take a tenth of a second, and 100,000 in 2,500 take 6 seconds and 2 GB.

## What's proved, and what's tested

These are proved for every input, within the limits listed after them. The numbers are those of the
rules in NOTES.md.

- **Order (1).** Call numbers compare part by part, with subject and mark digits as decimal fractions
  of any length and volumes as whole numbers.
- **Sorting (2).** Without `--labels`, `sort` loses, repeats and changes no book's line. Each box's
  books are in order, and copies keep the order that they had. With `--per-box`, all the books are in
  order, no box is empty or too full, and copies share a box. The list is then refused exactly when a
  call number has more copies than a box holds. That new boxes are as full as they can be is only
  tested.
- **Books in brackets (2).** `sort`, `moves`, `ranges` and `spines` never read a list in which a line
  begins with `[`, a call number and `|`. That `coin` refuses it too, and LABELS such a name, is only
  tested.
- **Moves (3).** Making the planned moves, one after another, puts the box in order, and no shorter
  list of moves does.
- **New marks (4).** A new title's mark, borrowed or not, is strictly between the marks of its
  alphabetical neighbors, old or new, in its collection and subject. No other title there has that
  mark. Only books that file under a letter from A to Z count as neighbors. New volumes and copies
  share their title's mark, the lowest if it has several. A list is only refused if a new book has no
  title, no letter to file under, or no room for a mark of that letter. Which mark is coined, of
  those that fit, is only tested, and that includes its letter.
- **One title, one place (12).** Given which spellings are one title, and where each would file alone,
  the title files at the earliest in its collection and subject, and the rules above take its books as
  one. The exception is a title with no author that counts as a copy of one with an author, as
  NOTES.md describes, which files with that one.
- **Borrowed marks (4, 11).** A new book whose author has no marked book in its collection and
  subject gets the author's lowest mark in the list. Only marks with the author's letter and a digit
  other than 0 count. The one exception is where that mark would break the rules for new marks, given
  the marked books and the titles that file earlier and have borrowed. That the other books borrow
  nothing, and are coined as usual, is only tested.
- **No renumbering (5).** `coin` prints every line, in its place. A line changes exactly when it's a
  book that has no mark, and then only by getting its new mark in place of the first `?`.
- **Ranges (6).** Without `--labels`, `ranges` succeeds exactly when each box's books all come before
  those of the next box that has any. Each book then fits its own box's label, which is printed
  beside that box's name. If there are any books, every possible call number fits exactly one label.
- **Shortest labels (7).** Without `--labels`, the border between two boxes is a beginning of the
  second one's first call number. Cut any shorter, it would let in a book of the box before. The
  collection, the subject's three digits and the volume are never cut short.
- **Repacking (8).** With `--labels`, each call number fits exactly one label, both before and after
  the repacking. The boxes keep their names and order, and each book goes to the one whose label it
  fits. `sort` loses, repeats and changes no book's line, and prints them all in order, with copies
  as they were listed. That the three commands describe the same repacking is only tested.
- **Fewest new labels (9).** With `--labels` and `--per-box`, no box is overfull, and none whose
  label changes is empty. No other packing that keeps those rules changes fewer labels, and a list is
  only refused if there's no such packing. If every box has room, no label changes. The number in
  "needs 5 boxes" is only tested.
- **Ties and borders (7).** Of the packings that change the fewest labels, the search picks the one
  that takes the fewest books out, and then has the fullest first boxes. A border that still divides
  the books rightly is kept, and any other is as short as it can be. That the search is told rightly
  which box each book is listed in, and that the commands use these choices, is only tested.
- **A repacking's moves (10).** Given the books that stay in a box and those that arrive, its plan
  moves every arriving book, and puts no book after one that has yet to arrive. It leaves the box in
  order, with copies as they were listed, and no shorter plan does. (The proof treats an arriving
  book as lying in the box until it's moved.) Finding which books leave and arrive is only tested,
  and so is that following the printed moves gives what `sort` prints.

The proofs leave out these jobs, which are only tested:

- **Reading.** What a call number or a label is read as, and which lists and labels can't be read.
  What's said above about refusals is about those that can.
- **Headings.** Which box a book is listed under, as it's read and as it's printed. To the proofs, a
  book is any line that isn't blank and doesn't begin with `[`. That no book hides behind a stray line
  break is only tested.
- **Filing.** Alphabetical order itself, and which spellings are one title or one author.
- **Printing.** The text of range labels, including their borders, and of moves, spines and messages.
- **The command line.** That each command and option runs the right code, and the exit codes.

The proofs cover runs that finish, and don't rule out a crash.

The tests generate whole lists. They compare what `sort` prints with a plain version, follow the
printed moves and compare their number with a search, check every new mark and each refusal for lack
of room, and read printed range labels back and cut them shorter. Others type each name in two
ways, and expect it to file the same. They try every letter in both cases, every accent in Unicode's
blocks of them, and titles with any spaces beside their signs. Borrowing is compared with a model that
writes the borrowed marks in, and then coins each subject alone. With `--labels`, all three commands
are compared with a model that tries every packing. One script takes 150,000 books through every
command and offers their marks to as many more, and another repacks 10,000 in 250 labeled boxes.
