// Finds which books in a subject are one title, and where that title files. Its spellings may file
// in different places, as L'Afrique and L' Afrique do, and then it files at the earliest.
part of coining

// Returns the name that each of a subject's books files by, or none if it files under no letter.
fn names_in(subject: [Entry]) -> List<Name?> {
  claim are_names_for(result, subject)

  cards = subject.map(book => filing.card_of(book.author, book.title))
  earliest = earliest_names(cards)
  cards.map(card => earliest.get(card.title))
}

fn earliest_names(cards: [Card]) -> Map<Title, Name> {
  claim every title: Title { result.get(title) == earliest_name(title, cards) }

  var earliest = Map<Title, Name>()
  for card in cards {
    name = card.name() else continue
    if earliest.get(card.title) is some(other) and other <= name { continue }
    earliest[card.title] = name
  }

  earliest
}
