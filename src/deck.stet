// A list of names or stories, in the order that Vi will use them.
import random { Rng }

// Deals its cards in a shuffled order, and then in that order again.
pub type Deck {
  cards: Frozen<List<Text>>,  // so that it costs little to try a remark on a copy of the evening
  dealt: Size = 0,
}

pub fn Deck.new(take cards: List<Text>, edit rng: Rng) -> Deck {
  rng.shuffle(edit cards)
  Deck { cards: Frozen.of(cards) }
}

pub fn Deck.deal(edit self) -> Text {
  @dealt += 1
  @cards[(@dealt - 1) % @cards.size]
}

// How many times every card has been dealt.
pub fn Deck.round(self) -> Int { @dealt / @cards.size }
