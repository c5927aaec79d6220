// Finds which books in a subject are one title, and where that title files. Its spellings may file
// in different places, as L'Afrique and L' Afrique do, and then it files at the earliest.
part of coining

// Returns each of a subject's books with the name that it files by.
fn file_books(subject: [Entry]) -> List<FiledBook> {
  claim entries_of(result) == subject and are_named(result)

  cards = subject.map(book => filing.card_of(book.author, book.title))
  prove cards == subject.map(card_of)
  earliest = earliest_names(cards)
  namesakes = namesake_names(cards, earliest)
  books = List.filled_by(subject.size, at => FiledBook {
    entry: subject[at],
    name: namesakes.get(cards[at].title) else earliest.get(cards[at].title),
  })

  prove entries_of(books) == subject
  books
}

fn earliest_names(cards: [Card]) -> Map<Title, Name> {
  claim every title: Title { result.get(title) == earliest_name(title, cards) }

  var earliest = Map<Title, Name>()
  for at, card in cards {
    invariant every title: Title { earliest.get(title) == earliest_name(title, cards[..at]) }

    if card.name() is some(name) { keep_earlier(edit earliest, card.title, name) }
  }

  earliest
}

// `| | Milk` is a copy of `| Milk | Milk`, so it has to file wherever that does.
fn namesake_names(cards: [Card], earliest: Map<Title, Name>) -> Map<Title, Name> {
  proved require every title: Title { earliest.get(title) == earliest_name(title, cards) }
  claim every card in cards { result.get(card.title) == namesake_name(card.title, cards) }

  var names = Map<Title, Name>()
  if cards.all(card => card.title.author is not none) { return names }

  for at, card in cards {
    invariant every title: Title {
      names.get(title) == earliest_of(cards[..at].map(done => namesake_for(title, done, cards)))
    }

    if earliest.get(card.by_namesake()) is some(name) {
      keep_earlier(edit names, card.without_author(), name)
    }
  }

  names
}

fn keep_earlier(edit names: Map<Title, Name>, title: Title, take name: Name) {
  if names.get(title) is some(other) and other <= name { return }
  names[title] = name
}
