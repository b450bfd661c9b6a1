// Tries the choices that a draft leaves open.
import ./draft { Choice, Draft }
import ./sketch { Sketch, Snag }

pub data OutOfPatience {}

// Fitting relatives together can take exponential time, so a search has a budget. Settling a sketch
// spends one unit for each of its people.
pub type Search {
  pub readonly patience: Int,
  pub snags: List<Snag> = [],
  blame: Map<Int, Int> = Map(),  // the dead ends that each source has had a hand in
  dead_ends: Int = 0,
}

pub fn Search.new(patience: Int) -> Search { Search { patience } }

pub fn Search.spend(edit self, units: Int) {
  if @patience < units { fail OutOfPatience {} }
  @patience -= units
}

// Makes a change and settles the draft. If that snags, it notes why and returns none.
pub fn Search.attempt(edit self, take draft: Draft, change: fn(edit Draft) fails Snag) -> Draft? {
  @spend(draft.sketch.size())
  {
    change(edit draft)
    draft.sketch.settle()
  } catch snag {
    @snags.push_unique(snag)
    return none
  }

  draft
}

fn Search.options(edit self, draft: Draft, choice: Choice) -> List<Draft> {
  var options = List<Draft>()
  for option in 0..draft.option_count(choice) {
    if @attempt(draft, (edit next) => next.choose(choice, option)) is some(next) {
      options.push(next)
    }
  }

  options
}

fn Search.blame_for(self, draft: Draft, choice: Choice) -> Int {
  draft.sources(choice).map(source => @blame.get(source) else 0).max() else 0
}

// Takes the choice that has the fewest options left, and of those the most troublesome, so that a
// dead end is met once, and not again for every way of making the choices that don't bear on it.
fn Search.narrowest(edit self, draft: Draft, open: [Choice]) -> List<Draft> {
  choices = open.reversed().sorted_by(choice => -@blame_for(draft, choice))
  var narrowest: List<Draft>? = none
  for choice in choices {
    options = @options(draft, choice)
    if options.is_empty() {
      @dead_ends += 1
      for source in draft.sources(choice) { @blame.increment(source) }
    }

    if options.size <= 1 { return options }
    if narrowest is none or narrowest is some(found) and options.size < found.size {
      narrowest = options
    }
  }

  narrowest else panic("there is a choice to make")
}

// Takes one step, depth first, from the settled drafts in `waiting`.
fn Search.step(edit self, edit waiting: List<Draft>) -> Sketch? {
  draft = try waiting.pop()
  choices = draft.choices()
  if choices.is_empty() { return draft.sketch }
  waiting.append(@narrowest(draft, choices).reversed())
  none
}

// Returns the next finished sketch that `waiting` leads to.
pub fn Search.next(edit self, edit waiting: List<Draft>) -> Sketch? {
  while not waiting.is_empty() {
    if @step(edit waiting) is some(sketch) { return sketch }
  }

  none
}

// Returns any finished sketch. It starts again now and then, to put the choices that have turned
// out to be troublesome first.
pub fn Search.any(edit self, start: [Draft]) -> Sketch? {
  var waiting = copy start, allowance = 4, restart_at = @dead_ends + allowance
  while not waiting.is_empty() {
    if @dead_ends >= restart_at {
      waiting = copy start
      allowance += allowance / 2
      restart_at = @dead_ends + allowance
    }

    if @step(edit waiting) is some(sketch) { return sketch }
  }

  none
}
