// Tries the choices that a draft leaves open.
import ./draft { Choice, Draft }
import ./sketch { Sketch, Snag }

pub data OutOfPatience {}

// Fitting relatives together can take exponential time, so a search has a budget. Settling a sketch
// spends one unit for each of its people.
pub type Search { patience: Int, pub snags: List<Snag> = [] }

pub fn Search.new(patience: Int) -> Search { Search { patience } }

pub fn Search.spend(edit self, units: Int) {
  if @patience < units { fail OutOfPatience {} }
  @patience -= units
}

// Makes a change and settles the draft. If that snags, it notes why and returns none.
pub fn Search.attempt(edit self, take draft: Draft, change: fn(edit Draft) fails Snag) -> Draft? {
  @spend(draft.sketch.size())
  {
    change(edit draft)
    draft.sketch.settle()
  } catch snag {
    @snags.push_unique(snag)
    return none
  }

  draft
}

fn Search.options(edit self, draft: Draft, choice: Choice) -> List<Draft> {
  var options = List<Draft>()
  for option in 0..draft.option_count(choice) {
    if @attempt(draft, (edit next) => next.choose(choice, option)) is some(next) {
      options.push(next)
    }
  }

  options
}

// Takes the choice that has the fewest options left, so that a dead end is met once, and not again
// for every way of making the choices that have nothing to do with it.
fn Search.narrowest(edit self, draft: Draft, choices: [Choice]) -> List<Draft> {
  var narrowest = @options(draft, choices[0])
  for choice in choices[1..] {
    if narrowest.size <= 1 { break }
    options = @options(draft, choice)
    if options.size < narrowest.size { narrowest = options }
  }

  narrowest
}

// Returns the next finished sketch that the settled drafts in `waiting` lead to, depth first.
pub fn Search.next(edit self, edit waiting: List<Draft>) -> Sketch? {
  while waiting.pop() is some(draft) {
    choices = draft.choices()
    if choices.is_empty() { return draft.sketch }
    waiting.append(@narrowest(draft, choices).reversed())
  }

  none
}
