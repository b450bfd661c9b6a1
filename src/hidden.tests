// Families that Vi isn't shown, and remarks about them. The words are defined here afresh, from
// their everyday meanings, so that they can judge her trees as well.
import random { Rng }
import ./facts { Fact }
import ./kin { Term }
import ./tree { Id, Parents, Person, Sex, Tree }

pub table Word   | term: Term {
  parent         | Term { kin: :ancestor(1) }
  child          | Term { kin: :descendant(1) }
  grandparent    | Term { kin: :ancestor(2) }
  spouse         | Term { kin: :spouse }
  sibling        | Term { kin: :sibling }
  half_sibling   | Term { kin: :sibling, tie: :half }
  uncle          | Term { kin: :uncle(1) }
  nephew         | Term { kin: :nephew(1) }
  cousin         | Term { kin: :cousin(1, 0) }
  double_cousin  | Term { kin: :cousin(1, 0), ways: 2 }
  removed_cousin | Term { kin: :cousin(1, 1) }
  second_cousin  | Term { kin: :cousin(2, 0) }
  parent_in_law  | Term { kin: :ancestor(1), tie: :in_law }
  sibling_in_law | Term { kin: :sibling, tie: :in_law }
  stepparent     | Term { kin: :ancestor(1), tie: :step }
  stepsibling    | Term { kin: :sibling, tie: :step }
}

fn shared_parents(tree: Tree, a: Id, b: Id) -> Int {
  tree.parents(a).count(parent => tree.parents(b).has(parent))
}

fn are_siblings(tree: Tree, a: Id, b: Id) -> Bool { a != b and shared_parents(tree, a, b) == 2 }

fn cousinships(tree: Tree, a: Id, b: Id) -> Int {
  tree.parents(a).sum(of_a => tree.parents(b).count(of_b => are_siblings(tree, of_a, of_b)))
}

// Whether `a` is `b`'s relative of this kind.
pub fn Word.is_true(self, tree: Tree, a: Id, b: Id) -> Bool {
  (of_a, of_b) = (tree.parents(a), tree.parents(b))
  match self {
    :parent => of_b.has(a)
    :child => of_a.has(b)
    :grandparent => of_b.any(parent => tree.parents(parent).has(a))
    :spouse => tree.are_married(a, b)
    :sibling => are_siblings(tree, a, b)
    :half_sibling => shared_parents(tree, a, b) == 1
    :uncle => (tree.spouses(a) + [a]).any(x => of_b.any(parent => are_siblings(tree, x, parent)))
    :nephew => Word.uncle.is_true(tree, b, a)
    :cousin => cousinships(tree, a, b) >= 1
    :double_cousin => cousinships(tree, a, b) >= 2
    :removed_cousin =>
      of_a.any(x => cousinships(tree, x, b) > 0) or of_b.any(x => cousinships(tree, a, x) > 0)
    :second_cousin => of_a.any(x => of_b.any(y => cousinships(tree, x, y) > 0))
    :parent_in_law => tree.spouses(b).any(spouse => tree.parents(spouse).has(a))
    :sibling_in_law => tree.spouses(a).any(x => are_siblings(tree, x, b))
      or tree.spouses(b).any(x => are_siblings(tree, a, x))
    :stepparent => not of_b.has(a) and of_b.any(parent => tree.are_married(parent, a))
    :stepsibling =>
      of_a.any(x => of_b.any(y => tree.are_married(x, y) and not of_a.has(y) and not of_b.has(x)))
  }
}

pub data Remark { subject: Id, word: Word, anchor: Id, sex: Sex?, is_elder: Bool }

pub fn Remark.facts(self) -> List<Fact> {
  related = Fact.related(@subject, @anchor, [Term { ..@word.term, sex: @sex }])
  if @is_elder { [related, :older(@subject, @anchor)] } else { [related] }
}

pub fn Remark.is_true(self, tree: Tree) -> Bool {
  @word.is_true(tree, @subject, @anchor)
    and (@sex is none or tree.people[@subject].sex == @sex)
    and (not @is_elder or tree.people[@subject].born < tree.people[@anchor].born)
}

fn add_person(edit tree: Tree, sex: Sex, born: Int, parents: Parents?) -> Id {
  tree.people.push(Person { sex, born, parents })
  tree.people.size - 1
}

// Marries people within the family where it can, which makes for tangles. In a respectable family,
// nobody marries twice or marries a blood relative.
pub fn hidden_family(edit rng: Rng, size: Int, is_respectable: Bool) -> Tree {
  var tree = Tree {}
  for sex in Sex.all { _ = add_person(edit tree, sex, 1800, none) }
  while tree.people.size < size {
    one: Id = rng.below(tree.people.size)
    if not tree.spouses(one).is_empty() and (is_respectable or rng.below(3) > 0) { continue }
    sex = tree.people[one].sex else panic("everyone here has a sex")
    var other: Id = rng.below(tree.people.size)
    is_suitable = tree.people[other].sex != sex
      and not tree.are_married(one, other)
      and Tree { ..tree, marriages: tree.marriages + [(one, other)] }.is_sound()
      and (not is_respectable
        or (tree.spouses(other).is_empty()
          and not tree.lineage(one).any((id, _) => tree.lineage(other).has(id))))
    if not is_suitable {
      other = add_person(edit tree, sex.opposite(), tree.people[one].born, none)
    }

    tree.marriages.push((one, other))
    parents = if sex == :female {
      Parents { mother: one, father: other }
    } else {
      Parents { mother: other, father: one }
    }

    for _ in 0..rng.between(1, 3) {
      born = max(tree.people[one].born, tree.people[other].born) + rng.between(16, 30)
      _ = add_person(edit tree, Sex.all[rng.below(2)], born, parents)
    }
  }

  tree
}

pub fn any_remark(edit rng: Rng, people: Int) -> Remark {
  Remark {
    subject: rng.below(people),
    word: Word.all[rng.below(Word.all.size)],
    anchor: rng.below(people),
    sex: Sex.all.get(rng.below(3)),
    is_elder: rng.below(6) == 0,
  }
}

pub fn true_remark(edit rng: Rng, tree: Tree) -> Remark {
  loop {
    remark = any_remark(edit rng, tree.people.size)
    if remark.is_true(tree) { return remark }
  }
}
