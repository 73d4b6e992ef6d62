import /src/design { Design, Name }

// The longest name there can be.
pub fn long_name(number: Int) -> Name { "😀".repeat(57) + number.zero_pad(3) }

// A deck with one of each card, in the design's order.
pub fn card_names(design: Design) -> List<Text> { design.cards.map(card => Text(card.name)) }
