// What "elder", "little" and "twin" say about a relative's age.
import ./playing { last_reply }
import ./rambling { relatives }

test "an elder daughter needn't be older than her mother" {
  relative = each("elder daughter", "twin son", "little old grandmother")
  expect last_reply("that is Edna's {relative}").starts_with("Oh, that's ")
}

test "no word for an age makes a relative impossible" {
  word = each("elder", "older", "big", "younger", "little", "baby", "twin")
  relative = relatives.words().list()[each(0..relatives.words().count())]
  expect last_reply("Kim is Edna's {word} {relative}").starts_with("Oh, that's Kim, ")
}

test "within a generation, 'elder' compares the two people" {
  relative = each("sister", "half brother", "cousin", "husband", "sister-in-law")
  expect last_reply("Kim is Edna's elder {relative}|Edna is older than Kim")
    .starts_with("No, dear.")
}
