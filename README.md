# bookbox

Call numbers for a library that keeps its books in traveling boxes. It sorts a packing list, finds
the fewest books to move in a misordered box, coins author marks for new titles, and prints labels
for spines and for boxes.

Build it with `stet build -o tmp/bookbox`.

## The packing list

Each book has a line: `call number | author | title`. The author and title are only needed for
coining marks. A name in brackets begins a box. This is example.txt:

    [Box 1]
    J 599.63 M42 v.10 | Mbiti, Joy | Camels of the North
    J 398.2 A23 | Abdi, Hawa | Tales from the Well
    J 599.63 M42 v.2 | Mbiti, Joy | Camels of the North
    J 599.63 ? | Muli, Ann | A Calf Called Dust

    [Box 2]
    J 599.63 M43 | Mwangi, Grace | Hippos
    J 636.295 K56 | Kimani, Peter | Caring for Camels

    [Box 3]
    J 916.762 O34 | Odhiambo, Tom | Maps of Kenya

A call number has a collection (letters, optional), a subject number (three digits and any
decimals), an author mark (a letter and any digits) and a volume (optional). M419 comes before M42,
and v.2 before v.10.

## Commands

Each command reads a file, or standard input, and prints its answer. None changes a file.

**coin** prints the list with a mark in place of each `?`. Muli comes between Mbiti's M42 and
Mwangi's M43. The other commands need every book to have its mark.

    $ tmp/bookbox coin example.txt > tmp/marked.txt
    $ grep Muli tmp/marked.txt
    J 599.63 M425 | Muli, Ann | A Calf Called Dust

**moves** lists the fewest books to move in each box. Make the moves in the order given.

    $ tmp/bookbox moves tmp/marked.txt
    Box 1: move 1 of 4 books
      put J 599.63 M42 v.10 (line 2) right after J 599.63 M42 v.2 (line 4)
    Box 2: in order
    Box 3: in order

**ranges** prints a label for each box. Each begins where the one before it ends, so a book that's
bought later also fits exactly one.

    $ tmp/bookbox ranges tmp/marked.txt
    Box 1: before J 599.63 M43
    Box 2: from J 599.63 M43, before J 916
    Box 3: from J 916

**sort** prints the list with each box in order. With `--per-box N`, it sorts all the books together
into new boxes of at most N, which also mends boxes whose ranges overlap.

    $ tmp/bookbox sort --per-box 4 tmp/marked.txt | tmp/bookbox ranges
    Box 1: before J 599.63 M43
    Box 2: from J 599.63 M43

**spines** draws a label for each book.

    $ grep Mbiti tmp/marked.txt | tmp/bookbox sort | tmp/bookbox spines
    +-----------+-----------+
    | J         | J         |
    | 599.63    | 599.63    |
    | M42       | M42       |
    | v.2       | v.10      |
    +-----------+-----------+

The exit code is 1 if the list is refused, and the message names the line. It's 2 for a bad command
line or input that can't be read, and 3 if the output couldn't be written.

## What's proved, and what's tested

These are proved, for every input:

- Call numbers compare part by part, with subject and mark digits as decimal fractions of any length
  and volumes as whole numbers.
- Sorting puts the books in that order, and loses and repeats none. With `--per-box`, no box is empty
  or too full. Keeping copies together, and when it refuses, are only tested.
- The books that `moves` picks to stay are in order, and no larger set of them is. That its
  instructions for the other books put the box in order is only tested.
- Given two neighbors' marks and the marks in use, the new marks are unused, in order and strictly
  between the two. Alphabetical order, finding the neighbors and the marks in use, and putting each
  new mark on the right line are only tested.
- Filling in a mark changes no line that lacks a `?` in its call number.
- `ranges` succeeds exactly when each box's books all come before the next box's. Then every possible
  call number fits exactly one label, and each book fits its own box's.
- Given a box's first book and the last of the box before, the boundary between them is the shortest
  beginning of that first call number that tells them apart, keeping the collection, the subject's
  three digits and the volume whole.

Reading the list and wording the output, including the text of both kinds of label, are only tested.
The tests compare `moves` with a search of every choice, check new marks on generated shelves, read
printed range labels back, and take 150,000 books through every command.
