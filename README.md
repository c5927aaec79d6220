# bookbox

bookbox is a command for a library that keeps its books in traveling boxes, in call number order. It
gives each new title an author mark, sorts the packing list, finds the fewest books to move in a
misordered box, and prints labels for spines and for boxes. Given the labels that are already on the
boxes, it also says where to put gifts and strays.

Build it with `stet build -o tmp/bookbox`. The examples below run in order, from this folder.

## The packing list

Each book has a line: `call number | author | title`. The author and title are only needed for
coining marks. A name in brackets begins a box. This is example.txt:

    [Box 1]
    J 599.63 M42 v.10 | Mbiti, Joy | Camels of the North
    J 398.2 A23 | Abdi, Hawa | Tales from the Well
    J 599.63 M42 v.2 | Mbiti, Joy | Camels of the North
    J 599.63 ? | Muli, Ann | A Calf Called Dust

    [Box 2]
    J 599.63 M43 | Mwangi, Grace | Hippos
    J 636.295 K56 | Kimani, Peter | Caring for Camels

    [Box 3]
    J 916.762 O34 | Odhiambo, Tom | Maps of Kenya

A call number has a collection (letters, optional), a subject number (three digits and any
decimals), an author mark (a letter and any digits) and a volume (optional). M419 comes before M42,
and v.2 before v.10.

## Commands

Each command reads a file, or standard input, and prints its answer. None changes a file. The usual
job is to run `coin` for the new books, `moves` to put the boxes in order, and `ranges` to label them.

**coin** prints the list with a mark in place of each `?`. Muli comes between Mbiti's M42 and
Mwangi's M43. The other commands need every book to have its mark.

    $ tmp/bookbox coin example.txt > tmp/marked.txt
    $ grep Muli tmp/marked.txt
    J 599.63 M425 | Muli, Ann | A Calf Called Dust

If a new book's author has no marked book in its collection and subject, it borrows the author's
lowest mark from elsewhere in the list. But if that mark is another title's there, or would put the
book out of alphabetical order, one is coined as usual. Here `awk 1` joins a line to the list.

    $ echo 'J 398.2 ? | Mbiti, Joy | Hare and Hyena' | awk 1 example.txt - | tmp/bookbox coin | grep Hare
    J 398.2 M42 | Mbiti, Joy | Hare and Hyena

Volumes and copies share their title's mark. Case doesn't count, and nor do spaces beside punctuation
or the signs that word processors swap, so `L' Afrique — “Lions”` is `L'afrique--"lions"`. Accents
and other punctuation do make a second title.

**moves** lists the fewest books to move in each box. Make the moves in the order given.

    $ tmp/bookbox moves tmp/marked.txt
    Box 1: move 1 of 4 books
      put J 599.63 M42 v.10 (line 2) right after J 599.63 M42 v.2 (line 4)
    Box 2: in order
    Box 3: in order

**ranges** prints a label for each box. Each begins where the one before it ends, so a book that's
bought later also fits exactly one. The border between two boxes is as short as it can be, but a
collection, a subject's three digits and a volume are never cut.

    $ tmp/bookbox ranges tmp/marked.txt
    Box 1: before J 599.63 M43
    Box 2: from J 599.63 M43, before J 916
    Box 3: from J 916

**sort** prints the list with each box in order. With `--per-box N`, it sorts all the books together
into new boxes of at most N, which also mends boxes whose ranges overlap.

    $ tmp/bookbox sort --per-box 4 tmp/marked.txt | tmp/bookbox ranges
    Box 1: before J 599.63 M43
    Box 2: from J 599.63 M43

**spines** draws a label for each book.

    $ grep Mbiti tmp/marked.txt | tmp/bookbox sort | tmp/bookbox spines
    +-----------+-----------+
    | J         | J         |
    | 599.63    | 599.63    |
    | M42       | M42       |
    | v.2       | v.10      |
    +-----------+-----------+

The exit code is 1 if the list or the labels are refused, and the message names the line that's at
fault, if one is. It's 2 for a bad command line or input that can't be read, and 3 if the output
couldn't be written.

## Keeping the labels that are on the boxes

`sort`, `moves` and `ranges` take `--labels LABELS`, a file such as `ranges` prints. Every book then
goes to the box whose label it fits. A heading that has no label, such as `[Gifts]`, is a pile to put
away, and a line such as `Box 9: empty` is a spare box.

With `--per-box N` too, no box holds more than N. Borders shift and spares are used so as to change
the fewest labels, and then to take the fewest books out of their boxes. If the books can't fit, the
message says how many boxes they need.

    $ tmp/bookbox ranges tmp/marked.txt > tmp/labels.txt
    $ printf '[Gifts]\nJ 100 A2\n' | awk 1 tmp/marked.txt - > tmp/gifts.txt
    $ tmp/bookbox moves --labels tmp/labels.txt --per-box 4 tmp/gifts.txt
    Box 1: take out 1 of 4 books
      take J 599.63 M425 (line 5) for Box 2
    Box 1: move 2 of 4 books
      put J 100 A2 (line 14) from Gifts first
      put J 599.63 M42 v.10 (line 2) right after J 599.63 M42 v.2 (line 4)
    Box 2: move 1 of 3 books
      put J 599.63 M425 (line 5) from Box 1 first
    Box 3: in order
    Box 1: new label: before J 599.63 M425
    Box 2: new label: from J 599.63 M425, before J 916

Given the same options, `sort` prints the list after those moves, and `ranges` prints the next LABELS.
Save those under new names, since the shell would empty a file before it was read.

## Limits

Most of these give no warning.

- Joining lists with `cat` hides a book or a heading if the first file has no final line break, since
  two lines then run together. Use `awk 1 first.txt second.txt`, which ends every line.
- A box's name can't begin with a call number and a `|`, so `[599.63 M42 | Mwangi | Camels]` is
  refused. But a book in brackets is taken for a heading if it has no `|`, or if its call number is
  mistyped.
- For a book with no author, leave that field blank, as in `637 ? | | Milk`. A dash there doesn't mean
  "no author". It's an author who files under no letter.
- Numbers in titles file digit by digit, so Reader 10 comes before Reader 2.
- Everything after the second `|` is the title, so a note there makes a second title.
- A new volume's spelling can move a marked title ahead of its neighbor, as `L' Eau` moves `L'Eau`
  ahead of `Labor`. Later marks there may then be out of order, so it's best to type a new volume just
  as the first was typed.
- A heading that LABELS lacks, or spells in another case, is a pile, so all its books are moved.
- When a labeled box is too full, time and memory grow with the books times the boxes. 10,000 books in
  250 boxes take a tenth of a second, and 100,000 in 2,500 take 6 seconds and 2 GB.

NOTES.md has the finer rules.

## What's proved, and what's tested

These are proved for every list that can be read. The proofs don't rule out a crash.

- Digits in subject numbers and author marks sort as decimal fractions, and volumes as whole numbers.
- `sort` puts the books in order, and never loses, repeats or changes a book's line. With `--per-box`,
  no box is too full, and copies share a box.
- The moves that are planned for a box put it in order, and no fewer would.
- `coin` gives every new book a mark, and changes nothing else in any line. It only refuses a book that
  has no title, no letter to file under, or no room for a mark of that letter.
- A new title's mark, borrowed or not, is strictly between the marks of its alphabetical neighbors,
  and no other title in its collection and subject has it. Only books that file under a letter from A
  to Z count as neighbors. New volumes and copies share their title's mark.
- A new book that has a mark to borrow gets it, unless it clashes with a marked book or with a title
  that borrowed first.
- Each book fits its own box's label. If there are any books, every possible call number fits exactly
  one label. Without `--labels`, no border could be cut shorter.
- With `--labels`, no other way to fit the books in those boxes changes fewer labels. A way only counts
  if every box that it relabels gets a book.

These are only tested, many of them on generated lists and against plain models:

- How a list and LABELS are read, and which heading each book is read and printed under.
- Alphabetical order itself, and which spellings are one title or one author.
- Which mark is coined, of those that fit, and that new boxes are as full as they can be.
- With `--labels`, which books leave and arrive in each box, how ties are settled, where a shifted
  border is cut, and that the three commands agree.
- The wording of moves, labels, spines and messages, the exit codes, and that each command and option
  runs the right code.

`stet prove` checks the proofs. `stet test --scripts` runs the tests, which include lists of 150,000
books and more.
