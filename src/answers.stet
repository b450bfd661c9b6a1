// Vi's answers to questions. They take no turn, and never change the tree.
import ./cast { Cast }
import ./evening { edna }
import ./kin
import ./relation
import ./remark { Relative, Someone }
import ./teller { Teller, relation_words }
import ./tree { Id }
import ./words

// The line is about someone whom Vi doesn't know, and this is what she says instead.
pub data Unknown { reply: Text }

pub fn person_meant(teller: Teller, someone: Someone) -> Id {
  teller.evening.identify(someone) else {
    :named(name) = someone else panic("only a name can be unknown")
    fail Unknown { reply: "I don't believe we've had any {name}, dear." }
  }
}

// There's always at least one.
fn people_meant(edit teller: Teller, relative: Relative) -> List<Id> {
  anchor = person_meant(teller, relative.anchor)
  found = kin.relatives(teller.evening.family.tree, anchor, relative.chain).keys()
  if found.is_empty() {
    whose = teller.possessive(anchor)
    fail Unknown { reply: "I've not heard of {whose} {words.spell_chain(relative.chain)}. Yet." }
  }

  found
}

pub fn how_related(edit teller: Teller, first: Relative, second: Relative) -> Text {
  subject = people_meant(edit teller, first)[0]
  anchor = people_meant(edit teller, second)[0]
  tree = copy teller.evening.family.tree
  closest = relation.relations(tree, subject, anchor).first() else {
    if subject == anchor { return "That's one and the same person, dear." }
    return "{teller.names([subject, anchor])} are no relation that I know of. Yet."
  }

  routes = kin.relatives(tree, anchor, closest).get(subject) else panic("a relation holds")
  verdict = state(edit teller, subject, anchor) else panic("they're related")
  ([verdict] + teller.trace(routes)).join(" ")
}

fn state(edit teller: Teller, subject: Id, anchor: Id) -> Text? {
  what = try relation_words(teller.evening.family.tree, subject, anchor)
  "{teller.name(subject)} is {teller.possessive(anchor)} {what}."
}

// In "is Tom Mary Jane's son?", only the names that Vi knows can show where the first one ends.
fn tell_apart(cast: Cast, first: Someone, second: Someone) -> (Someone, Someone) {
  (:named(one), :named(other)) = (first, second) else return (first, second)
  parts = "{one} {other}".words().list()
  for at in reverse 1..=one.words().count() {
    (left, right) = (parts[..at].join(" "), parts[at..].join(" "))
    if cast.find(left) is not none and cast.find(right) is not none {
      return (:named(left), :named(right))
    }
  }

  (first, second)
}

pub fn is_it(edit teller: Teller, someone: Someone, relative: Relative) -> Text {
  (first, second) = tell_apart(teller.evening.cast, someone, relative.anchor)
  subject = Relative { anchor: first }
  owner = Relative { anchor: if second is :subject { first } else { second } }
  (id, anchor) = (people_meant(edit teller, subject)[0], people_meant(edit teller, owner)[0])
  is_so = kin.relatives(teller.evening.family.tree, anchor, relative.chain).has(id)
  "{if is_so { "Yes." } else { "Not as I have it." }} {how_related(edit teller, subject, owner)}"
}

pub fn who_is(edit teller: Teller, relative: Relative) -> Text {
  people = people_meant(edit teller, relative)
  if not relative.chain.is_empty() { return "That would be {teller.names(people)}." }

  id = people[0]
  var anchors: List<Id> = [teller.evening.speaker(), edna]
  nearest =
    relation.nearest(teller.evening.family.tree, id, other => teller.evening.is_on_record(other))
  if nearest is some(route) { anchors.insert(0, route.end()) }
  sentences = Set.of(anchors).keys().filter_map(anchor => state(edit teller, id, anchor))
  if sentences.is_empty() {
    "Nobody has told me yet whose {teller.name(id)} was."
  } else {
    sentences.join(" ")
  }
}

// A line for each marriage, with parents before their children.
pub fn whole_tree(edit teller: Teller) -> List<Text> {
  tree = copy teller.evening.family.tree
  var rows: List<Text> = ["Here is the tree. A star means that you have only my word for them."]
  for (a, b) in tree.marriages.sorted_by(
    ((a, b)) => max(tree.people[a].born, tree.people[b].born)
  ) {
    couple = "{marked(edit teller, a)} = {marked(edit teller, b)}"
    children = kin.next_people(tree, [a], :child).filter(child => tree.is_parent(b, child))
    names = children.map(child => marked(edit teller, child))
    rows.push(if names.is_empty() { "  {couple}" } else { "  {couple}: {names.join(", ")}" })
  }

  loose = teller.evening.pictured.filter(id => not tree.has_relatives(id))
  if not loose.is_empty() { rows.push("  Not yet placed: {teller.names(loose)}") }
  rows
}

fn marked(edit teller: Teller, id: Id) -> Text {
  if teller.evening.is_on_record(id) { teller.name(id) } else { "{teller.name(id)}*" }
}
