// Strikes statements out, and brings the tree and the names into line with those that are left.
part of evening

// Takes back a statement, and those of Vi's that were only there for it. Returns their positions,
// in order. The tree is then due to be refitted.
pub fn Evening.strike(edit self, at: Int) -> List<Int> {
  require at >= opening_statements, @stands(at)
  claim only_took_back(old self, self, at) and not @stands(at)

  var gone = List<Int>(), next: Int? = at
  while next is some(going) {
    invariant @quotes == old @quotes and only_took_back(old self, self, at)
    invariant next == at or not @stands(at)
    invariant if next is some(other) {
      other == at or (2 <= other < @quotes.size and @quotes[other].speaker == vi)
    }

    @family.strike(going)
    gone.push(going)
    next = @standing().first_where(other => @is_idle(other))
  }

  (subject, is_newcomer) = (@quotes[at].subject, @quotes[at].is_newcomer)
  if is_newcomer and @is_on_record(subject) and not @is_said_to_be_pictured(subject) {
    @declare(subject, [:pictured(subject)], "that is {@name(subject)}", [subject])
  }

  @pictured = @pictured.filter(id => @is_said_to_be_pictured(id))
  in_use = @descriptions()
  @reworded.retain((used, _) => in_use.has(used))
  gone.sorted()
}

// Whether it's one of Vi's later statements, and no other mentions its subject.
fn Evening.is_idle(self, at: Int) -> Bool {
  at >= opening_statements
    and @quotes[at].speaker == vi
    and @family.statements.count(each => mentions(each, @quotes[at].subject)) == 1
}

fn Evening.is_said_to_be_pictured(self, id: Id) -> Bool {
  @family.statements.any(statement => statement.has(:pictured(id)))
}

// Rids the tree of what only the struck statements needed.
pub fn Evening.refit(edit self, struck: [Statement]) -> Heirs {
  claim @family.statements == old @family.statements and @quotes == old @quotes

  before = copy @family.tree
  known = before.everyone().filter(id => not @is_invention(id))
  became = @family.refit(struck, @hints(known))
  @let_go(Change { before, after: @family.tree, became })
}

// Goes back to the tree as it was before a remark that has been struck. `became` says who is now
// taken for whom in that tree.
pub fn Evening.revert(edit self, tree: Tree, became: Map<Id, Id>) -> Heirs {
  claim @family.statements == old @family.statements and @quotes == old @quotes

  change = Change { before: @family.tree, after: tree, became }
  @family.revert(tree)
  @let_go(change)
}
