// What Vi has to take back when the tree changes under people whom she has spoken of.
import ./cast { Cast }
import ./tree { Id, Tree }

pub type Revision =
  | same_person(old_name: Text, Id)
  | forgotten(Text)
  | other_parents(Id)
  | never_married(Id, Id)

pub data Change { before: Tree, after: Tree, became: Map<Id, Id> }

pub fn Change.now(self, id: Id) -> Id { @became.get(id) else id }

// Whether the invention is still in the tree, and of the same sex.
fn Change.is_recognizable(self, id: Id) -> Bool {
  now = @now(id)
  @after.has(now) and @after.has_relatives(now) and @after.people[now].sex == @before.people[id].sex
}

// Whether the person was merged with another, or can't be found in the new tree as they were.
pub fn Change.disturbs(self, id: Id) -> Bool {
  @before.has_relatives(id)
    and (@became.any((from, to) => id == from or id == to) or not @is_recognizable(id))
}

// For each person who has gone, the nameless one who takes their place, if there is one.
pub type Heirs = Map<Id, Id?>

// `revisions` has the names that were lost. One that's only handed on needs no mention.
pub data Handover { heirs: Heirs = Map(), revisions: List<Revision> = [] }

// Brings the names of Vi's inventions up to date. One who was merged with a nameless person hands
// the name on, and any other who has gone loses it.
pub fn Change.hand_on_names(self, edit cast: Cast, inventions: [Id]) -> Handover {
  var handover = Handover {}
  for id in inventions {
    now = @now(id)
    is_recognizable = @is_recognizable(id)
    if is_recognizable and now == id { continue }
    if is_recognizable and not cast.has_name(now) {
      cast.hand_on(id, now)
      handover.heirs[id] = now
    } else {
      handover.heirs[id] = none
      name = cast.forget(id) else continue
      handover.revisions.push(
        if is_recognizable { :same_person(name, now) } else { :forgotten(name) }
      )
    }
  }

  handover
}

// The ties between people with names that the new tree no longer has.
pub fn Change.broken_ties(self, cast: Cast) -> List<Revision> {
  var revisions = List<Revision>()
  for id in 0..@before.people.size {
    is_kept = @before.parents(id).all(parent => @after.is_parent(@now(parent), @now(id)))
    if not is_kept and cast.has_name(@now(id)) { revisions.push_unique(:other_parents(@now(id))) }
  }

  for (a, b) in @before.marriages.map(((one, other)) => (@now(one), @now(other))) {
    if cast.has_name(a) and cast.has_name(b) and not @after.are_married(a, b) {
      revisions.push_unique(:never_married(a, b))
    }
  }

  revisions
}
