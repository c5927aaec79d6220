// These tests run the real main on a simulated machine.
import server/scenarios { CommandResult, run_command, start_command, write_file }

fn with_tool(scene: fn()) {
  scenarios.run(main, autostart: false, files: [("list", "200 B2\n100 A1\n")], scene)
}

fn printed(lines: [Str]) -> CommandResult { CommandResult { stdout: lines.join("\n") + "\n" } }

fn refused(message: Str) -> CommandResult {
  CommandResult { exit_code: 1, stderr: "bookbox: {message}\n" }
}

test "sort orders each box, and keeps each line as it was written" with scenarios {
  input = """
    [Box 1]
    J 599.7 A1
    j 599.630 M42 v.10 | Mwangi | Camels, first copy
    J 599.63 M5
    J 599.63 M42 v.10|Mwangi|Camels, another copy
    J 599.63 M42 v.2
    [Box 2]
    REF 030 W6
    910 B3
    """
  with_tool(() => {
    expect run_command("sort", input: input) == printed([
      "[Box 1]",
      "J 599.63 M42 v.2",
      "j 599.630 M42 v.10 | Mwangi | Camels, first copy",
      "J 599.63 M42 v.10|Mwangi|Camels, another copy",
      "J 599.63 M5",
      "J 599.7 A1",
      "",
      "[Box 2]",
      "910 B3",
      "REF 030 W6",
    ])
  })
}

test "sort takes a list from Windows, with loose books and an empty box" with scenarios {
  lines = [
    "\u{feff}J 100 A2",
    "910 B3",
    "[ Red ]",
    "J 599.63 M42 v.10",
    "j 599.630 m420 | Mbiti, Joy | Zebra copy",
    "J 599.63 M42 v.2",
    "J 599.63 M42 | Mbiti, Joy | Ant copy",
    "J 599.63 M419",
    "[Spare]",
  ]
  with_tool(() => {
    expect run_command("sort", input: lines.join("\r\n")) == printed([
      "910 B3",
      "J 100 A2",
      "",
      "[Red]",
      "J 599.63 M419",
      "j 599.630 m420 | Mbiti, Joy | Zebra copy",
      "J 599.63 M42 | Mbiti, Joy | Ant copy",
      "J 599.63 M42 v.2",
      "J 599.63 M42 v.10",
      "",
      "[Spare]",
    ])
  })
}

test "sort --per-box fills new boxes, and keeps copies together" with scenarios {
  input = "[Red]\n300 C3\n200 B2\n[Blue]\n100 A1\n200 B20\n400 D4"
  with_tool(() => {
    expect run_command("sort --per-box 2", input: input) == printed([
      "[Box 1]", "100 A1", "", "[Box 2]", "200 B2", "200 B20", "", "[Box 3]", "300 C3", "400 D4",
    ])
    expect run_command("sort --per-box 1", input: input)
      == refused("line 6: 200 B2 has more copies than fit in a box of 1")
    expect run_command("sort --per-box 0", input: input).exit_code == 2
  })
}

test "sort --per-box closes a box early rather than part copies" with scenarios {
  with_tool(() => {
    write_file("list.txt", "[Red]\n700 D4\n300 C30\n100 A1\n[Blue]\nREF 030 W6\n200 B2\n300 C3\n")
    expect run_command("sort --per-box 3 list.txt") == printed([
      "[Box 1]", "100 A1", "200 B2", "", "[Box 2]", "300 C30", "300 C3", "700 D4", "", "[Box 3]",
      "REF 030 W6",
    ])
  })
}

test "a book's line that begins and ends with brackets isn't taken for a heading" with scenarios {
  input = "[Red]\n100 A1\n[599.63] M42 | Mwangi | Camels [large print]"
  with_tool(() => {
    expect run_command("sort --per-box 5", input: input)
      == refused("line 3: expected a box's name in brackets, as in [Box 1]")
  })
}

test "every command refuses a book's line that's wholly in brackets" with scenarios {
  command = each(
    "sort",
    "sort --per-box 5",
    "moves",
    "moves --labels labels.txt",
    "coin",
    "spines",
    "ranges",
  )
  marked = "[Box 1]\n599 A2 | Abdi, Hawa | Goats\n[599.63 M42 | Mwangi | Camels]\n600 B2\n"
  new = "599 A2 | Abdi, Hawa | Goats\n[J 599.63 ? v.2 | Mwangi | Camels [large print]]\n"
  reason = "this looks like a book, and a box's name can't begin with a call number and a |"
  with_tool(() => {
    write_file("labels.txt", "Box 1: all call numbers\n")
    expect run_command(command, input: marked) == refused("line 3: {reason}")
    expect run_command(command, input: new) == refused("line 2: {reason}")
  })
}

test "a heading may have a bar or be a call number" with scenarios {
  input = "[Box 1 | Camel A]\n100 A2\n[599.63 M42]\n599.63 M42\n[Box 100 A]\n700 C3\n"
  with_tool(() => {
    expect run_command("ranges", input: input) == printed([
      "Box 1 | Camel A: before 599",
      "599.63 M42: from 599, before 700",
      "Box 100 A: from 700",
    ])
  })
}

test "a line separator can't hide a book in the title before it" with scenarios {
  with_tool(() => {
    expect run_command("spines", input: "599 M4 | Muli | Ants\u{2028}100 A1 | Ali | Bees")
      == refused("line 1: the line has a line or paragraph separator in it")
  })
}

test "moves says where each stray book goes" with scenarios {
  input = """
    [Box 1]
    599.7 A1
    599.63 M420 v.2 | Mwangi | Camels
    599.63 M42 v.10
    599.63 M5
    020 Z9
    [Box 2]
    910 B3
    """
  with_tool(() => {
    expect run_command("moves", input: input) == printed([
      "Box 1: move 2 of 5 books",
      "  put 020 Z9 (line 6) first",
      "  put 599.7 A1 (line 2) right after 599.63 M5 (line 5)",
      "Box 2: in order",
    ])
  })
}

test "moves reports on loose books and on an empty box" with scenarios {
  input = "100 A1\n[Red]\n900 Z1\n300 C3\n400 D4\n500 E5\n200 B2\n950 Z2\n[Spare]\n"
  with_tool(() => {
    expect run_command("moves", input: input) == printed([
      "Unnamed box: in order",
      "Red: move 2 of 6 books",
      "  put 200 B2 (line 7) first",
      "  put 900 Z1 (line 3) right after 500 E5 (line 6)",
      "Spare: in order",
    ])
  })
}

// Runs `coin`, and compares all that it prints. In `list`, ?=M42 stands for a ? that has to become
// M42.
fn expect_coined(list: Str) {
  input = list.lines().map(line => match line.cut_text("?=") {
    (before, some(marked)) => "{before}?{marked[marked.find_or_end(' ')..]}"
    (_, none) => "{line}"
  })

  with_tool(() => {
    expect run_command("coin", input: input.join("\n")) == printed(list.replace("?=", "").lines())
  })
}

test "coin changes only the ? that stands for a mark" with scenarios {
  expect_coined("""
    [Box?]
    j 599.630 M420 | Mbiti | Why?

    J 599.63  ?=M425 v.2|Muli|Who?
    J 599.63 M43 | Mwangi
    """)
}

test "the other commands refuse a book that has no mark" with scenarios {
  input =
    "[Box?]\nj 599.630 M420 | Mbiti | Why?\n\nJ 599.63  ? v.2|Muli|Who?\nJ 599.63 M43 | Mwangi"
  with_tool(() => {
    expect run_command(each("sort", "moves", "spines", "ranges"), input: input)
      == refused("line 4: the book has no author mark yet, so run the coin command first")
  })
}

test "coin gives an author's first book in a subject the mark that the author has elsewhere"
    with scenarios {
  expect_coined("""
    J 599.63 M42 | Mbiti, Joy | Camels of the North
    J 398.2 A23 | Abdi, Hawa | Tales from the Well
    J 398.2 ?=M42 | Mbiti, Joy | Hare and Hyena
    J 398.2 O34 | Odhiambo, Tom | Lake Stories
    """)
}

test "coin borrows from any collection and box, however the author and the mark are spelled"
    with scenarios {
  expect_coined("""
    [Gifts]
    J 599.63 ?=M42 | MBÍTI,Joy | Young Camels

    [Box 1]
    599.63 m420 v.3 | Mbiti, Joy | Camels of the North
    """)
}

test "coin borrows the lowest of an author's marks" with scenarios {
  expect_coined("""
    510 M5 | Mbiti, Joy | Counting
    520 M42 | Mbiti, Joy | Stars
    530 M419 | Mbiti, Joy | Light
    540 ?=M419 | Mbiti, Joy | Salt
    """)
}

test "coin borrows no mark that has the wrong letter or no digit" with scenarios {
  expect_coined("""
    510 K5 | Mbiti, Joy | Counting
    520 M | Mbiti, Joy | Stars
    530 M0 | Mbiti, Joy | Light
    540 M7 | Mbiti, Joy | Salt
    550 ?=M7 | Mbiti, Joy | Rocks
    510 A | Abdi, Hawa | Adding
    560 ?=A23 | Abdi, Hawa | Fossils
    """)
}

test "coin lends nothing to another author with the surname, or to or from a book with no author"
    with scenarios {
  expect_coined("""
    599.63 M42 | Mbiti, Joy | Camels of the North
    398.2 ?=M35 | Mbiti, John | Proverbs
    916 M2 | | Maps
    912 ?=M37 | | Maps
    913 ?=M37 | Maps | Old Roads
    636 M6 | Milk | Goats
    637 ?=M55 | | Milk
    """)
}

test "coin gives volumes and copies their title's mark, borrowed or not" with scenarios {
  expect_coined("""
    599.63 M42 | Mbiti, Joy | Camels of the North
    398.2 M6 v.1 | Mbiti, Joy | Hare and Hyena
    398.2 ?=M6 v.2 | Mbiti, Joy | Hare and Hyena
    823 ?=M42 v.1 | Mbiti, Joy | The Long Walk
    823 ?=M42 v.2 | Mbiti, Joy | The Long Walk
    823 ?=M42 v.2 | Mbiti, Joy | The Long Walk
    """)
}

test "coin doesn't lend a mark that it has just coined" with scenarios {
  expect_coined("""
    J 599.63 M42 | Mbiti, Joy | Camels of the North
    J 599.63 ?=M425 | Muli, Ann | A Calf Called Dust
    J 599.63 M43 | Mwangi, Grace | Hippos
    J 636.295 ?=M85 | Muli, Ann | Milking
    J 916.762 ?=M43 | Mwangi, Grace | Rivers of Kenya
    J 916.762 ?=M42 | Mbiti, Joy | Northern Roads
    """)
}

test "coin keeps volumes together, whatever signs a word processor swapped" with scenarios {
  expect_coined("""
    916 M4 v.1 | Mbiti, Joy | The "Lion" King
    916 ?=M4 v.2 | Mbiti, Joy | The “Lion” King
    823 K5 v.1 | Kimani, Peter | Wait...
    823 ?=K5 v.2 | Kimani, Peter | Wait…
    599 O3 v.1 | Odhiambo, Tom | Well-Known Camels
    599 ?=O3 v.2 | Odhiambo, Tom | Well\u{2011}Known Camels
    920 A7 v.1 | Abdi, Hawa | Lions -- A Life
    920 ?=A7 v.2 | Abdi, Hawa | Lions—A Life
    840 D6 v.1 | Diop, Awa | Le « Lion »
    840 ?=D6 v.2 | Diop, Awa | Le "Lion"
    """)
}

test "coin tells titles apart by their other signs, and files them word by word" with scenarios {
  expect_coined("""
    005 K5 | Kimani, Peter | C
    005 ?=K56 | Kimani, Peter | C++
    920 A7 | Abdi, Hawa | Lions: A Life
    920 ?=A23 | Abdi, Hawa | Lions - A Life
    305 M4 | Muli, Ann | Girls Can Build
    305 ?=M35 | Muli, Ann | Girls' Book
    """)
}

test "coin ignores a tie or a tone mark in an author's name" with scenarios {
  expect_coined("""
    891 T8 | Turgenev, Ivan | Mumu
    891 ?=T78 | T\u{fe20}S\u{fe21}vetaeva, Marina | Poems
    896 O4 v.1 | Okara, Gabriel | The Voice
    896 ?=O4 v.2 | O\u{1dc4}kara, Gabriel | The Voice
    398 ?=O4 | O\u{1dc4}kara, Gabriel | River Tales
    """)
}

test "coin matches a rare capital with its small letter" with scenarios {
  expect_coined("""
    398 K4 v.1 | Kuku | Kaɽa
    398 ?=K4 v.2 | Kuku | KAⱤA
    636 K7 | Kaɽa, Ann | Goats
    599 ?=K7 | KAⱤA, ANN | Camels
    """)
}

test "coin keeps volumes together, whatever spaces are beside their punctuation" with scenarios {
  expect_coined("""
    916 M4 v.1 | Mbiti, Joy | L'Afrique
    916 ?=M4 v.2 | Mbiti, Joy | L' Afrique
    781 K5 v.1 | Kimani, Peter | Rock 'n' Roll
    781 ?=K5 v.2 | Kimani, Peter | Rock'n'Roll
    599 O3 v.1 | Odhiambo, Tom | A-Z of Camels
    599 ?=O3 v.2 | Odhiambo, Tom | A -Z of Camels
    551 ?=A23 v.1 | Abdi, Hawa | L'Eau
    551 ?=A23 v.2 | Abdi, Hawa | L' Eau
    """)
}

test "a space beside an apostrophe makes a second author, but not a second title" with scenarios {
  expect_coined("""
    916 M5 | Mbiti, Joy | Labor
    916 ?=M35 v.1 | Mbiti, Joy | L'Eau
    916 ?=M35 v.2 | Mbiti, Joy | L' Eau
    823 O4 | O'Brien, Pat | Rain
    823 ?=O23 | O' Brien, Pat | Rain
    637 M6 | Milk | Milk
    637 ?=M6 | | Milk
    """)
}

test "coin refuses a title that belongs between two books with one mark" with scenarios {
  input = """
    599 M4 | Mbiti, Joy | Ants
    599 M4 | Mbiti, Joy | Zebras
    599 ? | Mbiti, Joy | Lions
    """
  with_tool(() => {
    expect run_command("coin", input: input)
      == refused("line 3: no mark that begins with M fits after M4 (line 1) and before M4 (line 2)")
  })
}

test "spines draws each call number as the list spells it" with scenarios {
  input =
    "[One]\nJ 599.63 M42 v.2 | Mwangi\n636.29508967 K50\n[Spare]\n[Two]\n" + "910 B3\n".repeat(7)
  with_tool(() => {
    expect run_command("spines", input: input) == printed([
      "One",
      "+-----------+--------------+",
      "| J         | 636.29508967 |",
      "| 599.63    | K50          |",
      "| M42       |              |",
      "| v.2       |              |",
      "+-----------+--------------+",
      "",
      "Two",
      "+-----------+-----------+-----------+-----------+-----------+-----------+",
      "| 910       | 910       | 910       | 910       | 910       | 910       |",
      "| B3        | B3        | B3        | B3        | B3        | B3        |",
      "+-----------+-----------+-----------+-----------+-----------+-----------+",
      "+-----------+",
      "| 910       |",
      "| B3        |",
      "+-----------+",
    ])
  })
}

test "spines keeps a call number's case and idle zeros" with scenarios {
  input =
    "[Red]\nj 599.630 m42 v.02 | Mbiti, Joy | Camels\n636.2950896 K5\n[Spare]\n[Blue]\n910 B3\n"
  with_tool(() => {
    expect run_command("spines", input: input) == printed([
      "Red",
      "+-----------+-------------+",
      "| j         | 636.2950896 |",
      "| 599.630   | K5          |",
      "| m42       |             |",
      "| v.02      |             |",
      "+-----------+-------------+",
      "",
      "Blue",
      "+-----------+",
      "| 910       |",
      "| B3        |",
      "+-----------+",
    ])
  })
}

test "ranges labels each box that has books" with scenarios {
  input = "[One]\nJ 599.5 K3\n020 A1\n[Spare]\n[Two]\nJ 636 B2\nJ 599.63 M42\n[Three]\nREF 030 W6"
  with_tool(() => {
    expect run_command("ranges", input: input) == printed([
      "One: before J 599.6",
      "Spare: empty",
      "Two: from J 599.6, before REF",
      "Three: from REF",
    ])
    expect run_command("ranges list") == printed(["Unnamed box: all call numbers"])
  })
}

test "ranges cuts each border short, and passes over spares at either end" with scenarios {
  input = """
    [Spare 1]
    [A]
    910 B3
    [B]
    J 599.5 K3
    J 020 A1
    [Spare 2]
    [C]
    J 599.638 M419
    [D]
    J 599.638 M425 v.2
    [E]
    J 599.638 M425 v.10
    [Spare 3]
    """
  with_tool(() => {
    expect run_command("ranges", input: input) == printed([
      "Spare 1: empty",
      "A: before J",
      "B: from J, before J 599.6",
      "Spare 2: empty",
      "C: from J 599.6, before J 599.638 M42",
      "D: from J 599.638 M42, before J 599.638 M425 v.10",
      "E: from J 599.638 M425 v.10",
      "Spare 3: empty",
    ])
  })
}

test "ranges refuses boxes that overlap or share a call number" with scenarios {
  first = each("200 B2", "300 C30")
  with_tool(() => {
    expect run_command("ranges", input: "[One]\n300 C3\n100 A1\n[Two]\n400 D4\n{first}") == refused(
      "line 6: no label can tell One from Two, since {first} (line 6) doesn't come after 300 C3 (line 2)"
    )
  })
}

fn run_labeled(command: Str, labels: Str, list: Str) -> CommandResult {
  write_file("labels.txt", labels)
  run_command("{command} --labels labels.txt", input: list)
}

test "sort --labels puts strays and gifts in the boxes whose labels they fit" with scenarios {
  labels = """
    Camel 1: left: before J 599.63 M43
    Spare: empty

    Camel 2: from J 599.63 M43, before J 916
    Camel 3: from J 916
    """
  list = """
    [Camel 2]
    J 636.295 K56 | Kimani, Peter | Caring for Camels
    J 599.63 M42 v.10 | Mbiti, Joy | Camels of the North
    J 599.63 M43 | Mwangi, Grace | Hippos
    [Camel 1: left]
    J 398.2 A23 | Abdi, Hawa | Tales from the Well
    J 599.63 M42 v.2 | Mbiti, Joy | Camels of the North
    [Gifts]
    J 916 A1 | Adan, Ali | Africa
    J 599.63 M425 | Muli, Ann | A Calf Called Dust
    """
  with_tool(() => {
    expect run_labeled("sort", labels, list) == printed([
      "[Camel 1: left]",
      "J 398.2 A23 | Abdi, Hawa | Tales from the Well",
      "J 599.63 M42 v.2 | Mbiti, Joy | Camels of the North",
      "J 599.63 M42 v.10 | Mbiti, Joy | Camels of the North",
      "J 599.63 M425 | Muli, Ann | A Calf Called Dust",
      "",
      "[Spare]",
      "",
      "[Camel 2]",
      "J 599.63 M43 | Mwangi, Grace | Hippos",
      "J 636.295 K56 | Kimani, Peter | Caring for Camels",
      "",
      "[Camel 3]",
      "J 916 A1 | Adan, Ali | Africa",
    ])
    expect run_labeled("ranges", labels, list) == printed(labels.replace("\n\n", "\n").lines())
  })
}

test "moves --labels takes out the strays, and then puts each box in order" with scenarios {
  labels = "Box 1: before 600\nBox 2: from 600, before J\nBox 3: from J\n"
  list = """
    700 B3
    [Box 1]
    510 C4
    520 D5
    910 E6
    530 F7
    300 A2
    [Box 2]
    610 G8
    540 H9
    [Box 3]
    J 100 K2
    J 200 L3
    """
  with_tool(() => {
    expect run_labeled("moves", labels, list) == printed([
      "Box 1: take out 1 of 5 books",
      "  take 910 E6 (line 5) for Box 2",
      "Box 2: take out 1 of 2 books",
      "  take 540 H9 (line 10) for Box 1",
      "Box 1: move 2 of 5 books",
      "  put 300 A2 (line 7) first",
      "  put 540 H9 (line 10) from Box 2 right after 530 F7 (line 6)",
      "Box 2: move 2 of 3 books",
      "  put 700 B3 (line 1) from Unnamed box right after 610 G8 (line 9)",
      "  put 910 E6 (line 5) from Box 1 right after 700 B3 (line 1)",
      "Box 3: in order",
    ])
  })
}

test "headings match labels as a reader sees them, and loose books are in Unnamed box"
    with scenarios {
  labels = "Unnamed box: before 600\nJo's box: from 600\n"
  list = "200 B2\n[Jo’s  box]\n100 A1\n700 C3\n[Unnamed box]\n300 D4\n[jo's box]\n800 E5"
  with_tool(() => {
    expect run_labeled("moves", labels, list) == printed([
      "Jo's box: take out 1 of 2 books",
      "  take 100 A1 (line 3) for Unnamed box",
      "Unnamed box: move 1 of 3 books",
      "  put 100 A1 (line 3) from Jo's box first",
      "Jo's box: move 1 of 2 books",
      "  put 800 E5 (line 8) from jo's box right after 700 C3 (line 4)",
    ])
    expect run_labeled("sort", labels, list) == printed([
      "[Unnamed box]", "100 A1", "200 B2", "300 D4", "", "[Jo's box]", "700 C3", "800 E5",
    ])
  })
}

test "moves --labels --per-box ends with the labels that change" with scenarios {
  list = "[Box 1]\n500 B3\n510 C4\n599 M4\n[Box 2]\n636 K5\n[Gifts]\n398 A2\n"
  with_tool(() => {
    expect run_labeled("moves --per-box 3", "Box 1: before 600\nBox 2: from 600\n", list)
      == printed([
        "Box 1: take out 1 of 3 books",
        "  take 599 M4 (line 4) for Box 2",
        "Box 1: move 1 of 3 books",
        "  put 398 A2 (line 8) from Gifts first",
        "Box 2: move 1 of 2 books",
        "  put 599 M4 (line 4) from Box 1 first",
        "Box 1: new label: before 599",
        "Box 2: new label: from 599",
      ])
  })
}

test "a shifted border keeps copies together, and the others stay as written" with scenarios {
  labels = "Z: before 100\nA: from 100, before 300.55\nB: from 300.55, before 600\nC: from 600\n"
  list = "[Z]\n050 A1\n[A]\n100 A1\n150 A1\n200 A1\n[B]\n400 B2\n599.63 M42\n599.63 M42\n"
    + "[C]\n700 C3\n[Gifts]\n599.63 M4\n"
  with_tool(() => {
    expect run_labeled("ranges --per-box 3", labels, list) == printed([
      "Z: before 100",
      "A: from 100, before 300.55",
      "B: from 300.55, before 599.63 M42",
      "C: from 599.63 M42",
    ])
  })
}

test "a full box passes on a gift before a book of its own" with scenarios {
  labels = "A: before 300\nB: from 300, before 600\nC: from 600\n"
  list = "[A]\n100 A1\n[B]\n400 B2\n500 B3\n[C]\n700 C3\n[Gifts]\n350 G4\n"
  with_tool(() => {
    expect run_labeled("ranges --per-box 2", labels, list)
      == printed(["A: before 400", "B: from 400, before 600", "C: from 600"])
  })
}

test "the first spare takes what a full box can't" with scenarios {
  labels = "A: before 600\nSpare 1: empty\nSpare 2: empty\nB: from 600\n"
  list = "[A]\n100 A1\n[B]\n700 C3\n800 C4\n900 C5\n[Gifts]\n200 G1\n510 G2 v.2\n510 G2 v.10\n"
  with_tool(() => {
    expect run_labeled("ranges --per-box 3", labels, list) == printed([
      "A: before 510 G2 v.10",
      "Spare 1: from 510 G2 v.10, before 600",
      "Spare 2: empty",
      "B: from 600",
    ])
  })
}

test "books that can't fit the labeled boxes are refused" with scenarios {
  command = each("sort", "moves", "ranges")
  labels = "A: before 600\nB: from 600\n"
  list = "[A]\n100 A1\n200 B2\n200 B2\n[B]\n700 C3\n"
  with_tool(() => {
    expect run_labeled("{command} --per-box 2", labels, list)
      == refused("the list needs 3 boxes, and the labels name 2")
    expect run_labeled("{command} --per-box 1", labels, list)
      == refused("line 4: 200 B2 has more copies than fit in a box of 1")
    expect run_labeled("{command} --per-box 0", labels, list).exit_code == 2
  })
}

test "moves and ranges only take --per-box with --labels" with scenarios {
  with_tool(() => {
    expect run_command(
      "{each("moves", "ranges")} {each("list ", "")}--per-box 2",
      input: "100 A1\n",
    ) == CommandResult { exit_code: 2, stderr: "bookbox: --per-box needs --labels (see --help)\n" }
  })
}

test "a mistake in the labels names their file and line" with scenarios {
  command = each("sort", "moves", "ranges")
  with_tool(() => {
    expect run_labeled(command, "A: before 599.6\nB: from 599.63\n", "[A]\n100 A1\n[B]\n700 C3\n")
      == refused("labels.txt: line 2: there's a gap before this range, which no label covers")
    expect run_labeled(command, "A: all call numbers", "[A]\n100")
      == refused("line 2: expected an author mark of a letter and digits, as in M42")
  })
}

test "labels that can't be read exit with 2" with scenarios {
  with_tool(() => {
    expect run_command("sort list --labels x")
      == CommandResult { exit_code: 2, stderr: "bookbox: \"x\": no such file or folder\n" }
    write_file("x", [0xff])
    expect run_command("sort list --labels x").exit_code == 2
  })
}

test "the list comes from a file or from standard input" with scenarios {
  with_tool(() => {
    expect run_command("sort list") == printed(["100 A1", "200 B2"])
    expect run_command("sort -", input: "300 C3") == printed(["300 C3"])
    expect run_command("sort") == CommandResult {}
  })
}

test "each kind of failure has its exit code" with scenarios {
  with_tool(() => {
    expect run_command("sort", input: "100 A1\n200")
      == refused("line 2: expected an author mark of a letter and digits, as in M42")
    expect run_command("sort x")
      == CommandResult { exit_code: 2, stderr: "bookbox: \"x\": no such file or folder\n" }
    expect run_command("sort", input: [0xff])
      == CommandResult { exit_code: 2, stderr: "bookbox: the list isn't UTF-8 text\n" }
    expect run_command("shuffle").exit_code == 2
  })
}

test "a reader that goes away ends the tool with 141" with scenarios {
  with_tool(() => {
    process = start_command("sort list")
    process.close_output()
    expect process.wait_for_exit(1m) == 141
  })
}
