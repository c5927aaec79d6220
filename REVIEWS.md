# Reviews

## 2027-01-07, of f288ed0

One small bug, in `coin`. None was found in `sort`, `moves`, `ranges` or `spines`.

### Bug: a space beside an apostrophe makes a second title

    916 M4 v.1 | Mbiti, Joy | L'Afrique
    916 ? v.2 | Mbiti, Joy | L' Afrique

- **Right answer:** `916 M4 v.2`. NOTES.md says that a volume shares its title's mark, and that in
  telling titles apart, "case and spacing" don't count. `Lions :A Life` does match `Lions: A Life`.
- **What `coin` did:** it printed `916 M35 v.2` and exited 0, so volume 2 is shelved before volume 1,
  under another mark.
- `Rock'n'Roll` beside `Rock 'n' Roll` is split too (M45), and so is `A -Z of Camels` beside
  `A-Z of Camels` (M45).

### For the owner to decide

Each of these follows NOTES.md, but could hurt a user. All but the last give no warning.

1. **One high borrowed mark can cost the other authors theirs.** Say that Maina has M9, Mbiti M42 and
   Muli M85, and each gets a first book in 398. Maina keeps M9, and the others get M92 and M95, though
   two of the three could have kept their marks. This is NOTES.md's second open question.
2. **An author can get a new mark though one of theirs would fit.** Mbiti has M4 and M7 elsewhere, and
   the new book comes after Maina's M5. It gets M55. This is the first open question.
3. **Titles that look alike get different marks.** Volume 2 is parted from volume 1 if one has `"Lion"`
   and the other `“Lion”`, or `...` and `…`, or a plain hyphen and a no-break one. A word processor
   makes such changes unasked. A `|` after the title, with or without a note, does the same.
4. **A book's line that's wholly in brackets is lost.** `[599.63 M42 | Mwangi | Camels]` is read as an
   empty box, so `sort --per-box` and `sort --labels` leave it out.
5. **A second copy can be parted from the first.** With `M4 v.1` and `M5 v.2`, a new copy of volume 2
   becomes `M4 v.2`.
6. **A new mark can be on the wrong side of a book with no Latin name.** Beside `599 M2 | Мванги`
   (Mwangi), or a bare `599 M2`, Mbiti gets M35.
7. **A book with no author can borrow,** though the ticket says that it doesn't. With
   `636 M6 | Milk | Goats` and a new `637 ? | Milk | Milk`, a new `637 ? | | Milk` gets M6 too.
8. **`ranges` can print labels that `--labels` refuses.** With books above the first heading and a
   heading `[Unnamed box]`, it prints that name twice.

### What was tried

- 6,000 random repackings against a separate model that tries every packing, with spares, piles,
  copies and oddly spelled borders. Their printed moves were followed, and their output fed back in.
  16,000 random lists were checked against the rules for coining, borrowing and refusing. All agreed.
- Names with accents, African and Turkish letters, ligatures, articles and apostrophes. Byte order
  marks, CR LF, no-break spaces, empty lists, the same list twice, and the largest volume and
  `--per-box`. LABELS that was cut short, a link or a pipe, and commands piped into themselves.
- `coin` on 100,000 to 300,000 books that crowd one subject, author or title, a 2 MB title and a mark
  of 200,000 digits; `moves` on 100,000 boxes; and one gift to 50,000 books in 1,250 full boxes. None
  took over 1.5 seconds. The last took 650 MB, in line with README.md.
