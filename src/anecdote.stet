// What Vi says when she accepts a remark.
import ./evening { Outcome }
import ./prose { listed }
import ./relation
import ./revision { Revision }
import ./scandal
import ./teller { Teller, relation_words }
import ./tree { Id, Tree }

// `before` is the tree as it was, and `became` says who its invented people turned out to be.
pub fn tell(
  edit teller: Teller,
  outcome: Outcome,
  before: Tree,
  became: Map<Id, Id>,
) -> List<Text> {
  teller.merge(became)
  tree = copy teller.evening.family.tree
  routes = outcome.facts.flat_map(fact => fact.routes(tree) else [])
  var sentences: List<Text> = [recognize(edit teller, outcome, before)]
  sentences.append(correct(edit teller, outcome.revisions))
  sentences.append(teller.trace(routes))
  if routes.last() is some(route) {
    relative = route.people[route.people.size - 2]

    // The people in the room can remember their own stories.
    if not [relative, outcome.subject].any(id => teller.evening.is_in_the_room(id)) {
      sentences.push(teller.story(outcome.subject, relative))
    }

    if consequence(edit teller, outcome, before) is some(sentence) { sentences.push(sentence) }
  } else if teller.evening.asked_about() == outcome.subject {
    sentences.push("Now somebody must tell me whose {teller.name(outcome.subject)} was.")
  }

  known = scandal.scandals(before).map(each => each.renamed(became))
  fresh =
    scandal.scandals(tree).map(each => each.renamed(Map())).filter(each => not known.has(each))
  confessions = fresh.map(each => "Yes, {teller.admit(each)}, but {teller.excuse(each)}.")
  [sentences.join(" "), confessions.join(" ")].filter(paragraph => not paragraph.is_empty())
}

fn recognize(edit teller: Teller, outcome: Outcome, before: Tree) -> Text {
  is_familiar = before.has(outcome.subject)
    or (teller.evening.cast.has_name(outcome.subject)
      and not outcome.new_names.has(outcome.subject))
  name = teller.name(outcome.subject)
  if not outcome.facts.has(:pictured(outcome.subject)) { return "Quite right." }
  if is_familiar { return "Why, that's {name}, whom we've met already." }
  "Oh, that's {name}, {teller.pose(outcome.subject)}."
}

fn correct(edit teller: Teller, revisions: [Revision]) -> List<Text> {
  var sentences = List<Text>(), forgotten = List<Text>(), guesses = List<Text>()
  for revision in revisions {
    match revision {
      :same_person(old_name, id) =>
        sentences.push("When I said {old_name} I meant {teller.name(id)}, of course.")
      :forgotten(name) => forgotten.push(name)
      :other_parents(id) => {
        parents = teller.evening.family.tree.parents(id)
        whose = if parents.is_empty() {
          "anybody's guess"
        } else {
          "really {teller.names(parents)}"
        }

        guesses.push("{teller.possessive(id)} parents were {whose}")
      }
      :never_married(a, b) => guesses.push("{teller.name(a)} never married {teller.name(b)}")
    }
  }

  if not guesses.is_empty() {
    sentences.push("I guessed wrong before: {guesses.join("; ")}.")
  }

  if not forgotten.is_empty() {
    sentences.push("Forget {listed(forgotten)}; I was thinking of another family.")
  }

  sentences
}

// What the remark makes its subject to the nearest person on record whom it didn't mention, if
// that's news.
fn consequence(edit teller: Teller, outcome: Outcome, before: Tree) -> Text? {
  subject = outcome.subject
  mentioned = outcome.facts.flat_map(fact => fact.people())
  route = try relation.nearest(teller.evening.family.tree, subject, id => {
    not mentioned.has(id) and teller.evening.is_on_record(id)
  })

  now = try relation_words(teller.evening.family.tree, subject, route.end())
  if before.has(subject) and relation_words(before, subject, route.end()) == now { return none }
  "That makes {teller.name(subject)} {teller.possessive(route.end())} {now}."
}
