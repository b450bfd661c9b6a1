// Decides who a stranger is.
part of evening

// A stranger is whoever is likeliest, unless that goes against somebody's name or adds scandal, and
// needn't. Rose isn't made Tom's father just so that "Tom's mother" can be a new face, and nor does
// she marry twice so that "Tom's father" can.
fn Evening.place_stranger(edit self, remark: Remark, wording: Str) -> Outcome {
  claim if succeeds { @has_written_down(result, old @speaker(), wording) }
  claim if succeeds {
    @turn == old @turn and @players == old @players
  } else {
    identical(self, old self)
  }

  claim if succeeds {
    is_fair(result.verdict, @family.statements, result.facts, result.subject)
  }

  claim if succeeds and result.verdict is not :accepted(_) { only_vi_spoke(old self, self) }

  before = copy self
  var outcome = @place_likeliest(remark, wording)

  misnamed = before.family.tree.misnamed()
  if @family.tree.misnamed() > misnamed {
    suspects = before.suspects(remark)
    found = before.try_each(remark, suspects, wording, tree => tree.misnamed() <= misnamed)
    if found is some(trial) {
      self = trial.evening
      outcome = trial.outcome
    }
  }

  scandal_before = scandal.total(before.family.tree)
  if remark.description is none and scandal.total(@family.tree) > scandal_before {
    (_, seen) = before.lookalikes(remark)
    faces = seen.sorted_by(proposal => before.cast.known_before(proposal.subject))
    found = before.try_each(remark, faces, wording, tree => {
      scandal.total(tree) <= scandal_before and tree.misnamed() <= @family.tree.misnamed()
    })

    if found is some(trial) {
      self = trial.evening
      outcome = trial.outcome
    }
  }

  outcome
}

// A copy of the evening, in which a proposal has been accepted.
type Trial { evening: Evening, outcome: Outcome }

// Returns the trial of the first proposal that's accepted and leaves a good tree.
fn Evening.try_each(
  self,
  remark: Remark,
  proposals: [Proposal],
  wording: Str,
  is_good: fn(Tree) -> Bool,
) -> Trial? {
  for proposal in proposals {
    var evening = copy self
    outcome = evening.put(remark, proposal, wording)
    if outcome.verdict is :accepted(_) and is_good(evening.family.tree) {
      return Trial { evening, outcome }
    }
  }

  none
}

// The people whom a stranger might be without going against anybody's name.
fn Evening.suspects(self, remark: Remark) -> List<Proposal> {
  stranger = @propose(remark, none)
  (unseen, seen) = @lookalikes(remark)
  var suspects = unseen + [stranger] + seen, as_named = copy stranger.facts
  for id, person in @family.tree.people + stranger.newcomers {
    if person.seems is some(sex) and person.sex == sex { as_named.push(:sex(id, sex)) }
  }

  if @family.identify(stranger.newcomers, as_named, stranger.subject) is :could_be(who)
      and who != stranger.subject {
    suspects.push(stranger.about(who))
  }

  suspects
}

// Tries everyone whom a stranger could be, the likeliest first. A face that has been pointed out
// before is for when there's no room for another, as with "Edna's mother".
fn Evening.place_likeliest(edit self, remark: Remark, wording: Str) -> Outcome {
  claim if succeeds { @has_written_down(result, old @speaker(), wording) }
  claim if succeeds {
    @turn == old @turn and @players == old @players
  } else {
    identical(self, old self)
  }

  claim if succeeds {
    is_fair(result.verdict, @family.statements, result.facts, result.subject)
  }

  claim if succeeds and result.verdict is not :accepted(_) { only_vi_spoke(old self, self) }

  // Every pronoun is looked up before anything changes.
  stranger = @propose(remark, none)
  (unseen, seen) = @lookalikes(remark)

  if @put_any(remark, unseen, wording) is some(accepted) { return accepted }
  outcome = @put(remark, stranger, wording)
  if outcome.verdict is :accepted(_) { return outcome }
  if @put_any(remark, seen, wording) is some(accepted) { return accepted }
  if outcome.verdict is :baffled(_) { return outcome }

  // That only shows that they're nobody new, and nobody who fits Vi's present guesses.
  match @family.identify(stranger.newcomers, stranger.facts, stranger.subject) {
    :nobody(verdict) => Outcome { ..outcome, verdict }
    :could_be(who) => {
      found = @put(remark, stranger.about(who), wording)
      if found.verdict is :refused(_) {
        panic("the stranger could be this person, and then couldn't")
      }

      found
    }
  }
}

// Returns the outcome of the first proposal that's accepted.
fn Evening.put_any(edit self, remark: Remark, proposals: [Proposal], wording: Str) -> Outcome? {
  claim if result is some(outcome) {
    outcome.verdict is :accepted(_)
  } else {
    only_vi_spoke(old self, self)
  }

  for proposal in proposals {
    outcome = @put(remark, proposal, wording)
    if outcome.verdict is :accepted(_) { return outcome }
  }

  none
}

// The people on record who are already related as a stranger is said to be: those who haven't been
// seen, and then those who have.
fn Evening.lookalikes(self, remark: Remark) -> (List<Proposal>, List<Proposal>) {
  var unseen = List<Proposal>(), seen = List<Proposal>()
  if not remark.is_related() { return (unseen, seen) }
  for id in 0..@family.tree.people.size {
    proposal = @propose(remark, id)
    ties = proposal.facts.filter(fact => fact is :related(_, _, _))
    if not @is_on_record(id) or not facts.is_true(ties, @family.tree) { continue }
    if @pictured.has(id) or @is_in_the_room(id) {
      seen.push(proposal)
    } else {
      unseen.push(proposal)
    }
  }

  (unseen, seen)
}

// Vi will have to think of a name, which has to go on suiting the stranger. So she tries them in
// the tree first, to see whether they had better be a man or a woman.
fn Evening.choose_strangers_sex(edit self, edit proposal: Proposal) {
  var trial = copy @family
  _ = trial.consider(proposal.newcomers, proposal.facts)
  needed = trial.tree.people.get(proposal.subject)?.sex
  sex = needed else Sex.all[@rng.below(2)]
  proposal.newcomers[0] = newcomer(sex)
  if needed is not none or trial.tree.spouses(proposal.subject).is_empty() { return }

  // A sex that's picked at random shouldn't be all that makes a same-sex marriage.
  var retrial = copy @family
  _ = retrial.consider(proposal.newcomers, proposal.facts)
  if retrial.tree.same_sex_marriages().size > trial.tree.same_sex_marriages().size {
    proposal.newcomers[0] = newcomer(sex.opposite())
  }
}
