// What Vi says when she accepts a remark.
import ./evening { Outcome }
import ./facts { Fact }
import ./relation
import ./scandal { Scandal }
import ./teller { Teller, relation_words }
import ./tree { Id, Tree }

// `before` is the tree as it was, and `became` says who its invented people turned out to be.
pub fn tell(
  edit teller: Teller,
  outcome: Outcome,
  before: Tree,
  became: Map<Id, Id>,
) -> List<Text> {
  tree = copy teller.evening.family.tree
  routes = outcome.facts.flat_map(fact => fact.routes(tree) else [])
  var sentences: List<Text> = [recognize(edit teller, outcome, before)]
  sentences.append(teller.trace(routes))
  if routes.last() is some(route) {
    relative = route.people[route.people.size - 2]

    // The people in the room can remember their own stories.
    if not [relative, outcome.subject].any(id => teller.evening.is_in_the_room(id)) {
      sentences.push(teller.story(outcome.subject, relative))
    }

    if consequence(edit teller, outcome, before) is some(sentence) { sentences.push(sentence) }
  } else if not before.has(outcome.subject) {
    sentences.push("Now somebody must tell me whose {teller.name(outcome.subject)} was.")
  }

  known = scandal.scandals(before).map(each => each.renamed(became))
  fresh =
    scandal.scandals(tree).map(each => each.renamed(Map())).filter(each => not known.has(each))
  confessions = fresh.map(each => "Yes, {teller.admit(each)}, but {teller.excuse(each)}.")
  [sentences.join(" "), confessions.join(" ")].filter(paragraph => not paragraph.is_empty())
}

fn recognize(edit teller: Teller, outcome: Outcome, before: Tree) -> Text {
  name = teller.name(outcome.subject)
  if not outcome.facts.has(:pictured(outcome.subject)) { return "Quite right." }
  if before.has(outcome.subject) { return "Why, that's {name}." }
  "Oh, that's {name}, {teller.pose(outcome.subject)}."
}

// What the remark makes its subject to the nearest person on record whom it didn't mention, if
// that's news.
fn consequence(edit teller: Teller, outcome: Outcome, before: Tree) -> Text? {
  subject = outcome.subject
  mentioned = outcome.facts.flat_map(fact => fact.people())
  route = try relation.nearest(teller.evening.family.tree, subject, id => {
    not mentioned.has(id) and teller.evening.is_on_record(id)
  })

  now = try relation_words(teller.evening.family.tree, subject, route.end())
  if before.has(subject) and relation_words(before, subject, route.end()) == now { return none }
  "That makes {teller.name(subject)} {teller.possessive(route.end())} {now}."
}
