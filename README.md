# bookbox

Call numbers for a library that keeps its books in traveling boxes. It sorts a packing list, finds
the fewest books to move in a misordered box, coins author marks for new titles, and prints labels
for spines and for boxes. Given the labels that are on the boxes, it puts gifts and strays away.

Build it with `stet build -o tmp/bookbox`.

## The packing list

Each book has a line: `call number | author | title`. The author and title are only needed for
coining marks. A name in brackets begins a box. This is example.txt:

    [Box 1]
    J 599.63 M42 v.10 | Mbiti, Joy | Camels of the North
    J 398.2 A23 | Abdi, Hawa | Tales from the Well
    J 599.63 M42 v.2 | Mbiti, Joy | Camels of the North
    J 599.63 ? | Muli, Ann | A Calf Called Dust

    [Box 2]
    J 599.63 M43 | Mwangi, Grace | Hippos
    J 636.295 K56 | Kimani, Peter | Caring for Camels

    [Box 3]
    J 916.762 O34 | Odhiambo, Tom | Maps of Kenya

A call number has a collection (letters, optional), a subject number (three digits and any
decimals), an author mark (a letter and any digits) and a volume (optional). M419 comes before M42,
and v.2 before v.10.

## Commands

Each command reads a file, or standard input, and prints its answer. None changes a file.

**coin** prints the list with a mark in place of each `?`. Muli comes between Mbiti's M42 and
Mwangi's M43. The other commands need every book to have its mark.

    $ tmp/bookbox coin example.txt > tmp/marked.txt
    $ grep Muli tmp/marked.txt
    J 599.63 M425 | Muli, Ann | A Calf Called Dust

If a new book's author has no marked book in its collection and subject, it borrows the author's
lowest mark from elsewhere in the list. But if that mark is another title's there, or would put the
book out of alphabetical order, one is coined as usual. NOTES.md has the details.

    $ echo 'J 398.2 ? | Mbiti, Joy | Hare and Hyena' | cat example.txt - | tmp/bookbox coin | grep Hare
    J 398.2 M42 | Mbiti, Joy | Hare and Hyena

**moves** lists the fewest books to move in each box. Make the moves in the order given.

    $ tmp/bookbox moves tmp/marked.txt
    Box 1: move 1 of 4 books
      put J 599.63 M42 v.10 (line 2) right after J 599.63 M42 v.2 (line 4)
    Box 2: in order
    Box 3: in order

**ranges** prints a label for each box. Each begins where the one before it ends, so a book that's
bought later also fits exactly one.

    $ tmp/bookbox ranges tmp/marked.txt
    Box 1: before J 599.63 M43
    Box 2: from J 599.63 M43, before J 916
    Box 3: from J 916

**sort** prints the list with each box in order. With `--per-box N`, it sorts all the books together
into new boxes of at most N, which also mends boxes whose ranges overlap.

    $ tmp/bookbox sort --per-box 4 tmp/marked.txt | tmp/bookbox ranges
    Box 1: before J 599.63 M43
    Box 2: from J 599.63 M43

**spines** draws a label for each book.

    $ grep Mbiti tmp/marked.txt | tmp/bookbox sort | tmp/bookbox spines
    +-----------+-----------+
    | J         | J         |
    | 599.63    | 599.63    |
    | M42       | M42       |
    | v.2       | v.10      |
    +-----------+-----------+

The exit code is 1 if the list or the labels are refused, and the message names the line that's at
fault, if one is. It's 2 for a bad command line or input that can't be read, and 3 if the output
couldn't be written.

## Keeping the labels that are on the boxes

`sort`, `moves` and `ranges` take `--labels LABELS`, a file such as `ranges` prints. Every book then
goes to the box whose label it fits. A heading that has no label, such as `[Gifts]`, is a pile to put
away, and a line such as `Box 9: empty` is a spare box.

With `--per-box N` too, no box holds more than N. Borders shift and spares are used so as to change
the fewest labels, and then to take the fewest books out of their boxes. If the books can't fit, the
message says how many boxes they need.

    $ tmp/bookbox ranges tmp/marked.txt > tmp/labels.txt
    $ printf '[Gifts]\nJ 100 A2\n' | cat tmp/marked.txt - > tmp/gifts.txt
    $ tmp/bookbox moves --labels tmp/labels.txt --per-box 4 tmp/gifts.txt
    Box 1: take out 1 of 4 books
      take J 599.63 M425 (line 5) for Box 2
    Box 1: move 2 of 4 books
      put J 100 A2 (line 14) from Gifts first
      put J 599.63 M42 v.10 (line 2) right after J 599.63 M42 v.2 (line 4)
    Box 2: move 1 of 3 books
      put J 599.63 M425 (line 5) from Box 1 first
    Box 3: in order
    Box 1: new label: before J 599.63 M425
    Box 2: new label: from J 599.63 M425, before J 916

Given the same options, `sort` prints the list after those moves, and `ranges` prints the next LABELS.
Save those under new names, since the shell would empty a file before it was read.

When a box is too full, time and memory grow with the books times the boxes. 10,000 books in 250
boxes take a tenth of a second, and 100,000 in 2,500 take 6 seconds and 2 GB.

## What's proved, and what's tested

These are proved, for every input. The numbers are those of the rules in NOTES.md.

- **Order (1).** Call numbers compare part by part, with subject and mark digits as decimal fractions
  of any length and volumes as whole numbers.
- **Sorting (2).** Without `--labels`, `sort` prints just the book lines that it read, each as many
  times, from the text that comes in to the text that goes out. Each box's books are in order, and
  copies keep the order that they had. With `--per-box`, all the books are in order, no box is empty
  or too full, copies share a box, and a list that can be read is refused exactly when a call number
  has more copies than a box holds. Where the headings fall, as they're read and printed, is only
  tested, and so is that new boxes are as full as they can be.
- **Moves (3).** Making the planned moves, one after another, puts the box in order, and no shorter
  list of moves does. Turning the plan into printed instructions is only tested.
- **New marks (4).** A new title's mark is strictly between the marks of its alphabetical neighbors,
  old or new, in its collection and subject. Only books that file under a letter from A to Z count
  as neighbors, but no other title there has that mark, even one with no name. New volumes and
  copies share their title's mark, the lowest if it has several. A list that can be read is only
  refused if a new book has no title, no letter to file under, or no room for a mark of that letter.
  The proofs take each book's filing name as given, so alphabetical order itself, and which
  spellings are one title, are only tested. Unless a mark is borrowed, so is which of those that
  fit is chosen, including its letter.
- **Borrowed marks (4).** All of that holds of borrowed marks too. A new book whose author has no
  marked book in its collection and subject gets the lowest of the author's marks that has the
  author's letter and a digit. The only exception is a mark that would break the rules above, given
  the marked books and the titles before it that have borrowed. Which spellings are one author is
  only tested, and so is that the other books are coined as usual, borrowing nothing (11).
- **No renumbering (5).** `coin` prints every line, in its place. A line changes exactly when it's a
  book that has no mark, and then only by getting its new mark in place of the first `?`.
- **Ranges (6).** Given no `--labels` and a list that can be read, `ranges` succeeds exactly when
  each box's books all come before those of the next box that has any. Then every possible call
  number fits exactly one label, each book fits its own box's, and each label is printed beside its
  own box.
- **Shortest labels (7).** Without `--labels`, each label but the first starts at a beginning of its
  box's first call number, and the label before it ends there. Cut any shorter, with the collection,
  the subject's three digits and the volume kept whole, that beginning would let in a book of the
  box before. Its text is a beginning of the call number's text. The "from" and "before" around it
  are only tested.
- **Repacking (8).** Each call number fits exactly one of the labels that were read, and exactly one
  of those after the repacking, which name the same boxes in the same order. `sort` prints just the
  book lines that were read, each as many times and all in order, with copies as they were listed.
  Each book is in the box whose label it fits. Reading and printing a label's words are only tested,
  and so are the headings, and that the three commands are given the same labels.
- **Fewest new labels (9).** No box is overfull, and none whose label changes is empty. No other
  labels that keep those rules change fewer, and a list that can be read is only refused if there
  are none. If every box has room, no label changes. The number in "needs 5 boxes" is only tested.
- **Ties and borders (7).** These are proved of two steps of a repacking. The search breaks ties by
  the fewest books taken out, and then by the fullest first boxes. The step after it keeps a border
  that still has the right books before it, and makes any other as short as it can be. That the
  commands print what those steps chose is only tested, and so is which box a book is listed in.
- **A repacking's moves (10).** A box's plan moves every arriving book, and puts no book after one
  that has yet to arrive. It leaves the box in order with copies as they were listed, and no shorter
  plan does. The proof imagines each arriving book lying in the box, at its place in the list, until
  it's moved. Which books are taken out and arrive, and so that following the printed moves gives
  what `sort` prints, is only tested.

Every proof starts from what a call number's text is read as. That reading is only tested, and so
are which lists can't be read, the spine labels, the messages, the command line and the exit codes.
To the proofs, a book is any line that isn't blank and doesn't begin with `[`. That a book can't
pass for a heading, or hide behind a stray line break, is only tested.

The proofs cover runs that finish, and don't rule out a panic. Indexes, arithmetic and the
functions' `require` lines are checked at run time, wherever the compiler hasn't proved them.

The tests generate whole lists. They compare what `sort` prints with a plain version, follow the
printed moves and compare their number with a search, check every new mark and each refusal for lack
of room, and read printed range labels back and cut them shorter. Others type each name in two
ways, and expect it to file the same. Borrowing is compared with a model that writes the borrowed
marks in, and then coins each subject alone. With `--labels`, all three commands are compared with a
model that tries every packing. One script takes 150,000 books through every command and offers their
marks to as many more, and another repacks 10,000 in 250 labeled boxes.
