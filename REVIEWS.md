# Reviews

The three bugs below have been fixed since. So have the first review's cases 3 and 4, except that a `|`
after a title still makes a second one.

## 2027-01-07, of f288ed0

One small bug, in `coin`. None was found in `sort`, `moves`, `ranges` or `spines`.

### Bug: a space beside an apostrophe makes a second title

    916 M4 v.1 | Mbiti, Joy | L'Afrique
    916 ? v.2 | Mbiti, Joy | L' Afrique

- **Right answer:** `916 M4 v.2`. NOTES.md says that a volume shares its title's mark, and that in
  telling titles apart, "case and spacing" don't count. `Lions :A Life` does match `Lions: A Life`.
- **What `coin` did:** it printed `916 M35 v.2` and exited 0, so volume 2 is shelved before volume 1,
  under another mark.
- `Rock'n'Roll` beside `Rock 'n' Roll` is split too (M45), and so is `A -Z of Camels` beside
  `A-Z of Camels` (M45).

### For the owner to decide

Each of these follows NOTES.md, but could hurt a user. All but the last give no warning.

1. **One high borrowed mark can cost the other authors theirs.** Say that Maina has M9, Mbiti M42 and
   Muli M85, and each gets a first book in 398. Maina keeps M9, and the others get M92 and M95, though
   two of the three could have kept their marks. This is NOTES.md's second open question.
2. **An author can get a new mark though one of theirs would fit.** Mbiti has M4 and M7 elsewhere, and
   the new book comes after Maina's M5. It gets M55. This is the first open question.
3. **Titles that look alike get different marks.** Volume 2 is parted from volume 1 if one has `"Lion"`
   and the other `“Lion”`, or `...` and `…`, or a plain hyphen and a no-break one. A word processor
   makes such changes unasked. A `|` after the title, with or without a note, does the same.
4. **A book's line that's wholly in brackets is lost.** `[599.63 M42 | Mwangi | Camels]` is read as an
   empty box, so `sort --per-box` and `sort --labels` leave it out.
5. **A second copy can be parted from the first.** With `M4 v.1` and `M5 v.2`, a new copy of volume 2
   becomes `M4 v.2`.
6. **A new mark can be on the wrong side of a book with no Latin name.** Beside `599 M2 | Мванги`
   (Mwangi), or a bare `599 M2`, Mbiti gets M35.
7. **A book with no author can borrow,** though the ticket says that it doesn't. With
   `636 M6 | Milk | Goats` and a new `637 ? | Milk | Milk`, a new `637 ? | | Milk` gets M6 too.
8. **`ranges` can print labels that `--labels` refuses.** With books above the first heading and a
   heading `[Unnamed box]`, it prints that name twice.

### What was tried

- 6,000 random repackings against a separate model that tries every packing, with spares, piles,
  copies and oddly spelled borders. Their printed moves were followed, and their output fed back in.
  16,000 random lists were checked against the rules for coining, borrowing and refusing. All agreed.
- Names with accents, African and Turkish letters, ligatures, articles and apostrophes. Byte order
  marks, CR LF, no-break spaces, empty lists, the same list twice, and the largest volume and
  `--per-box`. LABELS that was cut short, a link or a pipe, and commands piped into themselves.
- `coin` on 100,000 to 300,000 books that crowd one subject, author or title, a 2 MB title and a mark
  of 200,000 digits; `moves` on 100,000 boxes; and one gift to 50,000 books in 1,250 full boxes. None
  took over 1.5 seconds. The last took 650 MB, in line with README.md.

## 2027-01-07, second review, of ea95700

The code is as it was for the review above, so what that lists still stands. This one found two more
small bugs, both in how `coin` reads rare characters. None was found in the other commands.

### Bug 1: some accents count in filing, and put a book in the wrong place

Library of Congress records spell Russian names with a tie over two letters, as in T︠S︡vetaeva and
Zami︠a︡tin. The tie is two combining accents, U+FE20 and U+FE21, and comes along when a name is pasted.

    printf '891 T8 | Turgenev, Ivan | Mumu\n891 ? | T\ufe20S\ufe21vetaeva, Marina | Poems\n' | tmp/main coin

- **Right answer:** a mark below T8, since Tsvetaeva comes before Turgenev (rule 4), and NOTES.md says
  that filing ignores accents. Plain `Tsvetaeva` gets T78, and so does the same tie typed as U+0361.
- **What `coin` did:** it gave T99 and exited 0, so the book is shelved after Turgenev.
- She also counts as another author. Beside `891 T82 v.1 | Tsvetaeva, Marina | Poems`, volume 2 gets
  T99, and so does a book in 398 that should borrow T82.
- Tone marks such as U+1DC4 do the same: volume 2 by `O᷄kara` gets O99 beside `Okara`'s O4. So does any
  accent in U+1AB0 to U+1ACE, U+1DC0 to U+1DFF or U+FE20 to U+FE2F.

### Bug 2: case counts for some letters

    398 K4 v.1 | Kuku | Kaɽa
    398 ? v.2 | Kuku | KAⱤA

- **Right answer:** `398 K4 v.2`. Ɽ (U+2C64) is the capital of ɽ (U+027D), and NOTES.md says that case
  counts neither in filing nor in telling titles apart.
- **What `coin` did:** it printed `398 K85 v.2` and exited 0.
- Authors are split too. `KAⱤA, ANN` gets K39 in a new subject, and doesn't borrow `Kaɽa, Ann`'s K4.
- 625 capitals don't match their small letters. Few are in everyday use, but Ɽ, Ɑ and Ɪ are in African
  alphabets, and Coptic and Cherokee are affected. Ɓ, Ɗ, Ɛ, Ŋ and Ɔ are fine.

### For the owner to decide

None of these is plainly against NOTES.md, but each could hurt a user. All but the last give no warning.

1. **Joining lists can hide a book or a heading.** README.md joins lists with `cat`. If the first has
   no line break at its end, `916 O34 | Odhiambo, Tom | Maps100 A2 | Adan, Ali | Africa` is read as one
   book, and Adan's gets no move or spine label. With `Maps[Gifts]`, the gifts count as already in the
   last box.
2. **A box that LABELS has lost is emptied.** If the file is cut short after `Box 2: from 600`, it's
   still valid. `[Box 3]` is then a pile, and all its books go to Box 2. Likewise `[box 1]` is a pile
   beside the label `Box 1`, so `moves` moves every book in it.
3. **A dash for "no author" stops a book being a neighbor.** Beside `599 C2 | - | Camels`, Cable gets
   C33, on the wrong side. With the author left blank, Cable gets C15.
4. **Numbers in titles file digit by digit.** With one author's Reader 1, 2 and 9 at M4, M5 and M6,
   Reader 10 gets M45.
5. **A volume is parted from one that's listed with no title.** Beside `599 M42 v.1 | Mbiti, Joy`, a new
   `599 ? v.2 | Mbiti, Joy | Camels` gets M46.
6. **Two Turkish titles can get one call number.** One author's `Sınır` (border) and `Sinir` (nerve)
   count as copies. NOTES.md doesn't say that ı and i are one letter in a title.
7. **A new volume can be refused though its mark is known.** Beside `599 O5 v.1 | | 101 Camels`, a new
   `599 ? v.2 | | 101 Camels` gets the whole list refused, since it files under no letter.

### What was tried

- Unicode 14 up to U+1FFFF, through `coin`: each letter against its other case, each character against
  its decomposed form, and the accents, signs and invisible characters inside an author's name.
- 1,000 libraries over six repackings each, with books lost and given, and each run's `sort` and
  `ranges` fed to the next. They had collections named `FROM`, `before` and `v`, borders at `000 A` and
  `v.0`, and box names that look like labels. Order, fit, the new labels in `moves` and the text of
  `spines` all agreed with a separate check.
- 32,000 randomly damaged lists and labels. Each gave an answer or a one-line refusal, and none crashed.
- The command line: repeated and misspelled options, odd file names, a folder, closed input and output,
  and a full disk. The exit codes were as README.md says.
- `coin` on 100,000 new titles among as many marks that have no names, or that are all borrowed;
  300,000 reversed books through `moves`, `spines` and `--per-box 1`; and a first packing of 10,000
  books into 300 spares. Each took under a second. A contrived subject of 12,000 books whose marks
  alternate between M1 and M2 took 2.7 seconds, and got marks of 1,000 digits.
