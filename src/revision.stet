// What Vi has to take back when the tree changes under people whom she has spoken of.
import ./cast { Cast }
import ./tree { Id, Tree }

pub type Revision =
  | same_person(old_name: Text, Id)
  | forgotten(Text)
  | other_parents(Id)
  | never_married(Id, Id)

pub data Change { before: Tree, after: Tree, became: Map<Id, Id> }

pub fn Change.now(self, id: Id) -> Id { @became.get(id) else id }

// Brings the names of Vi's own inventions up to date. One who was merged with a nameless person
// just hands the name on, which needs no mention.
pub fn Change.rename(self, edit cast: Cast, inventions: [Id]) -> List<Revision> {
  var revisions = List<Revision>()
  for id in inventions {
    now = @now(id)
    is_recognizable = @after.has_relatives(now) and @after.people[now].sex == @before.people[id].sex
    if is_recognizable and now == id { continue }
    if is_recognizable and not cast.has_name(now) {
      cast.hand_on(id, now)
    } else if cast.forget(id) is some(name) {
      revisions.push(if is_recognizable { :same_person(name, now) } else { :forgotten(name) })
    }
  }

  revisions
}

// The ties between people with names that the new tree no longer has.
pub fn Change.broken_ties(self, cast: Cast) -> List<Revision> {
  var revisions = List<Revision>()
  for id in 0..@before.people.size {
    is_kept = @before.parents(id).all(parent => @after.is_parent(@now(parent), @now(id)))
    if not is_kept and cast.has_name(@now(id)) { revisions.push_unique(:other_parents(@now(id))) }
  }

  for (a, b) in @before.marriages.map(((one, other)) => (@now(one), @now(other))) {
    if cast.has_name(a) and cast.has_name(b) and not @after.are_married(a, b) {
      revisions.push_unique(:never_married(a, b))
    }
  }

  revisions
}
