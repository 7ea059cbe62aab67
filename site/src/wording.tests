import ./rules/book { Entry }

test "every role has a name" (style: Style) { expect role_names(style).size == style.role_count }

test "each style's sentence names the right gesture for each role" {
  expect Style.all.map(style => sentence(Entry { style, order: book.usual_order }.rule(), :bagshot))
    == [
      "Bids with every ear scratch.",
      "Bids with the gesture right after an ear scratch.",
      "Bids with the second gesture after an ear scratch.",
      "Bids with every second ear scratch. The others are decoys.",
      "Arms with an ear scratch, then bids with the next cough.",
      "Bids with every ear scratch, except right after a cough.",
      "Arms with an ear scratch, then bids with the next cough, unless a watch check cancels it first.",
      "Bids with every ear scratch, or while masked, with every watch check instead. Each cough puts the mask on or takes it off.",
    ]
}

test "the key has every word that can be penciled" (signal: Signal, rule: Rule) {
  expect signal == :fidget or note_key.any(entry => entry.0 == note(signal, rule))
}
