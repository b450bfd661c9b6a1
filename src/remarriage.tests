// Which parent a step-relative married.
import random
import ./game { Game }
import ./playing { game_after, last_reply, name_of }
import ./rambling { one_of }

test "a stepmother marries the father, and a stepson's father marries Edna" {
  expect last_reply("Mary is Edna's stepmother") == """
    Oh, that's Mary, looking at the wrong camera. Edna's father was Hector, who wore two hats in winter. Hector also married Mary. Mary once rowed Hector across the estuary to avoid a christening.
    Yes, Hector married twice, but it was perfectly proper, as Araminta was mislaid on a walking tour.
    """
  expect last_reply("Joe is Edna's stepson") == """
    Oh, that's Joe, looking at the wrong camera. Edna married Hector, who wore two hats in winter. Hector married Araminta, and along came Joe. Joe once rowed Hector across the estuary to avoid a christening.
    Yes, Hector married twice, but it was perfectly proper, as Araminta was mislaid on a walking tour.
    """
}

test "a stepmother is taken for the father's wife, until Vi hears otherwise" {
  stepmother = "Rose is Edna's stepmother"
  expect last_reply("Mary is Edna's mother|{stepmother}").contains("Edna's father was ")
  expect last_reply("Mary is Edna's mother|{stepmother}|Rose is Mary's wife|who is Rose's spouse?")
    == "That would be Mary."
}

fn Game.same_sex_marriages(self) -> List<(Id, Id)> {
  tree = @vi.evening.family.tree
  tree.marriages.filter(((a, b)) => tree.people[a].sex is some(sex) and tree.people[b].sex == sex)
}

test "no step-relative alone makes Vi guess at a same-sex marriage" {
  subject = each("that", "Mary", "Tom")
  owner = each("Edna's", "my", "Joe's")
  relative = each("mother", "father", "parent", "son", "sister", "grandmother", "grandchild")
  expect game_after("{subject} is {owner} step{relative}").same_sex_marriages().is_empty()
}

test "an earlier guess gives way, if it's all that calls for a same-sex marriage" {
  said = each(
    "Tom is Edna's stepbrother|Rose is Edna's stepmother",
    "Tom is Edna's uncle|Tom is Edna's stepfather",
    "Joe is Edna's stepbrother|Joe is Tom's stepson|Tom is my stepmother",
    "Kim is Edna's stepparent|Kim is a woman",
    "Joe is Kim's stepson|Kim is a woman",
    "Tom is Edna's stepparent|Tom is called Gladys",
    "Rose is my uncle|Rose is Edna's stepparent|take back 3",
  )
  expect game_after(said).same_sex_marriages().is_empty()
}

test "a stranger's sex isn't picked so as to make a same-sex marriage" {
  said =
    each("that is Edna's spouse", "Tom is Edna's father|that is Edna's stepparent, married to Tom")
  expect game_after(said, each(0..8)).same_sex_marriages().is_empty()
}

test "a statement can still call for a same-sex marriage" {
  said = each(
    "Mary is Edna's stepmother|Mary married Edna's mother",
    "Rose is Edna's wife|Joe is Rose's son|Joe is Edna's stepson",
    "Tom is Edna's father|Mary is Tom's sister|Mary is Edna's stepmother",
  )
  game = game_after(said)
  expect game.same_sex_marriages().size == 1 and game.vi.evening.quotes.size == 3 + said.count("|")
}

// Whether a same-sex marriage could be moved to the other parent of somebody's child, and leave
// every statement true with no more scandal.
fn Game.has_needless_marriage(self) -> Bool {
  (tree, statements) = (@vi.evening.family.tree, @vi.evening.family.statements)
  for couple in @same_sex_marriages() {
    for (stays, goes) in [couple, (couple.1, couple.0)] {
      for person in tree.people {
        parents = person.parents else continue
        if goes != parents.mother and goes != parents.father { continue }
        other = if goes == parents.mother { parents.father } else { parents.mother }
        var moved = copy tree
        moved.marriages.retain(each => each != couple)
        if not moved.are_married(stays, other) { moved.marriages.push((stays, other)) }
        if moved.is_sound()
            and statements.all(statement => facts.is_true(statement, moved))
            and scandal.total(moved) <= scandal.total(tree) {
          return true
        }
      }
    }
  }

  false
}

const step_relatives =
  "stepmother|stepfather|stepparent|stepson|stepchild|stepsister|stepbrother|step-grandmother"

fn step_line(edit rng: random.Rng, game: Game) -> Text {
  subject = one_of("that|that|Tom|Rose|Mary|Joe|Kim|Lee", edit rng)
  owner = one_of("my|Edna's|Edna's|Tom's|Rose's|Kim's", edit rng)
  face = game.vi.evening.pictured[rng.below(game.vi.evening.pictured.size)]
  match rng.below(11) {
    0 => one_of("undo|take back 3|take back 4", edit rng)
    1 => "{one_of("Kim|Lee|Sam|Rose", edit rng)} is a {one_of("man|woman", edit rng)}"
    2..=4 => "{subject} is {owner} {one_of("mother|father|child|sibling|aunt|cousin", edit rng)}"
    5 => "{name_of(game, face)} is called {one_of("Gladys|Walter|Pat", edit rng)}"
    else => "{subject} is {owner} {one_of(step_relatives, edit rng)}"
  }
}

test "in a rambling evening, Vi keeps no same-sex marriage where the other parent would do as well" {
  // The four large seeds were the hardest of 40,000. In each, the search leaves such a marriage,
  // and it's only moved afterwards.
  seed = if each(true, false) { each(0..200) } else { each(16176, 17191, 21226, 26876) }
  var rng = random.new(seed), game = Game(["Ann", "Sam"], seed)
  for _ in 0..6 {
    _ = game.reply(step_line(edit rng, game))
    expect not game.has_needless_marriage()
  }
}
