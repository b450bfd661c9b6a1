// Puts a name right, and has the tree and the descriptions suit the new one.
part of evening

// Calls somebody by a name that nobody else has, and guesses their sex from it.
pub fn Evening.put_right(edit self, id: Id, name: Str) -> Heirs {
  mistake = @name(id)
  @cast.put_right(id, name)
  for used in @descriptions() {
    @reworded[used] = rewording.with_name(@as_put_right(used), mistake, @name(id))
  }

  before = copy @family.tree
  became = @family.suit(@hints([id]))
  @let_go(Change { before, after: @family.tree, became })
}

fn Evening.as_put_right(self, description: Str) -> Text {
  @reworded.get(description) else description
}

// Has an earlier tree suit the names that have been put right since. The struck statements were
// true in it, and stay so.
pub fn Evening.up_to_date(self, take tree: Tree, struck: [Statement]) -> Finished {
  renamed = tree.everyone().filter(id => {
    @cast.is_players_choice(id) and @cast.seems(id) != tree.people[id].seems and @is_on_record(id)
  })

  if renamed.is_empty() { return remarriage.unchanged(tree) }

  // Whoever has to be invented mustn't be taken for somebody in the present tree.
  tree.people.grow_to(@family.tree.people.size, Person {})
  suit(tree, @family.statements + struck, @hints(renamed))
}
