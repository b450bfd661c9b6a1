// The long caption that goes under the picture.
import ./evening { edna }
import ./facts { Fact }
import ./prose { listed }
import ./relation
import ./scandal
import ./teller { Teller, relation_words }
import ./tree { Id }

pub fn caption(edit teller: Teller) -> List<Text> {
  var row = teller.evening.pictured.filter(id => id != edna)
  row.insert(row.size / 2, edna)
  entries = row.map(id => pictured_entry(edit teller, id))
  opening = if row.size == 1 { "Pictured, all alone" } else { "From left to right" }

  var paragraphs: List<Text> = [
    "WHO ELSE IS PICTURED",
    "{opening}: {listed(entries, "; ", "; and ")}.",
  ]
  absent = absentees(teller, row).map(id => absent_entry(edit teller, id))
  if not absent.is_empty() {
    paragraphs.push("Not pictured: {listed(absent, "; ", "; and ")}.")
  }

  paragraphs.push(apology(edit teller))
  players = copy teller.evening.players
  paragraphs.push("Set down by Great-aunt Vi, with interruptions from {teller.names(players)}.")
  paragraphs.flat_map(paragraph => ["", paragraph])[1..]
}

fn facts_of(teller: Teller) -> List<Fact> { teller.evening.family.statements.flatten() }

// The people whom someone was said to be related to.
fn anchors_of(teller: Teller, id: Id) -> List<Id> {
  facts_of(teller).filter_map(fact => if fact is :related(subject, anchor, _) and subject == id {
    anchor
  } else {
    none
  })
}

fn tie(edit teller: Teller, id: Id, anchor: Id) -> Text? {
  what = try relation_words(teller.evening.family.tree, id, anchor)
  if id == anchor { "{teller.name(id)}'s own {what}" } else { "{teller.name(anchor)}'s {what}" }
}

fn nearest_tie(edit teller: Teller, id: Id) -> Text? {
  route = try relation.nearest(
    teller.evening.family.tree,
    id,
    other => teller.evening.is_on_record(other),
  )
  tie(edit teller, id, route.end())
}

fn pictured_entry(edit teller: Teller, id: Id) -> Text {
  // Edna and the players are worth a mention wherever one word will do.
  notable = ([edna] + teller.evening.players).filter(other => {
    relation.relations(teller.evening.family.tree, id, other).any(chain => chain.size == 1)
  })

  anchors = Set.of(anchors_of(teller, id) + notable).keys()
  var ties = anchors.filter_map(anchor => tie(edit teller, id, anchor))
  if ties.is_empty() {
    ties.push(nearest_tie(edit teller, id) else "whom nobody has claimed")
  }

  var parts: List<Text> = ["{teller.name(id)} ({teller.pose(id)})"]
  for fact in facts_of(teller) {
    if fact is :born(who, year) and who == id { parts.push_unique("born in {year}") }
    if fact is :aged(who, years) and who == id { parts.push_unique("aged {years}") }
  }

  (parts + [listed(ties)]).join(", ")
}

// Those who were talked about and never pointed out.
fn absentees(teller: Teller, pictured: [Id]) -> List<Id> {
  teller.evening.family.tree.everyone().filter(id => {
    is_remembered = teller.evening.is_on_record(id) or teller.reputation(id) is not none
    is_remembered
      and teller.evening.family.tree.has_relatives(id)
      and not pictured.has(id)
      and not teller.evening.is_in_the_room(id)
  })
}

fn absent_entry(edit teller: Teller, id: Id) -> Text {
  var parts: List<Text> = [teller.name(id)]
  if nearest_tie(edit teller, id) is some(text) { parts.push(text) }
  if teller.reputation(id) is some(story) { parts.push("who {story}") }
  parts.join(", ")
}

fn apology(edit teller: Teller) -> Text {
  admissions = scandal.scandals(teller.evening.family.tree).map(each => "that {teller.admit(each)}")
  if admissions.is_empty() {
    return "There is no scandal in this photograph, whatever you may have heard."
  }

  "The family would be obliged if nobody mentioned {listed(admissions, last_joint: ", or ")}."
}
