// Decides who a stranger is. Vi tries each suspect in a copy of the evening, and keeps the best.
part of evening

// The remark, as it would be for each person whom the stranger might well be. `unseen` and `seen`
// are on record, and are already related as the stranger is said to be.
type Suspects {
  unseen: List<Proposal> = [],  // only spoken of so far
  new_face: Proposal,
  seen: List<Proposal> = [],  // in the picture or the room
}

// A copy of the evening, in which a proposal has been put to the family.
type Trial { evening: Evening, outcome: Outcome }

fn Trial.is_accepted(self) -> Bool { @outcome.verdict is :accepted(_) }
fn Trial.tree(self) -> read Tree { @evening.family.tree }

// Whether the trial is this evening with the remark written down, if it was accepted, and otherwise
// with at most Vi's own statements added. The turn hasn't moved yet.
spec fn Trial.follows_from(self, before: Evening, wording: Str) -> Bool {
  @evening.has_written_down(@outcome, before.speaker(), wording)
    and (@is_accepted() or only_vi_spoke(before, @evening))
    and @evening.quotes.starts_with(before.quotes)
    and @evening.family.statements.starts_with(before.family.statements)
    and @evening.turn == before.turn
    and @evening.players == before.players
}

// A stranger is whoever is likeliest, unless that does one of two harms, and needn't.
fn Evening.place_stranger(edit self, remark: Remark, wording: Str) -> Outcome {
  claim if succeeds { @has_written_down(result, old @speaker(), wording) }
  claim if succeeds {
    @turn == old @turn and @players == old @players
  } else {
    identical(self, old self)
  }

  claim if succeeds {
    is_fair(result.verdict, @family.statements, result.facts, result.subject)
  }

  claim if succeeds and result.verdict is not :accepted(_) { only_vi_spoke(old self, self) }

  suspects = @suspects(remark)
  var best = @likeliest(remark, wording, suspects)

  // One is going against a name. Rose isn't made Tom's father so that his mother can be a new face.
  misnamed = @family.tree.misnamed()
  if best.tree().misnamed() > misnamed {
    everyone =
      suspects.unseen + [suspects.new_face] + suspects.seen + @true_to_names(suspects.new_face)
    best = @first_to_fit(remark, wording, everyone, tree => tree.misnamed() <= misnamed) else best
  }

  // The other is adding scandal, if the remark only points. Rose doesn't marry twice so that Tom's
  // father can be a new face.
  scandal_before = scandal.total(@family.tree)
  if remark.description is none and scandal.total(best.tree()) > scandal_before {
    longest_known = suspects.seen.sorted_by(proposal => @cast.known_before(proposal.subject))
    best = @first_to_fit(remark, wording, longest_known, tree => {
      scandal.total(tree) <= scandal_before and tree.misnamed() <= best.tree().misnamed()
    }) else best
  }

  Trial { evening, outcome } = take best
  self = evening
  outcome
}

// Vi takes the first of these who fits: somebody who has only been spoken of, a new face, a face
// that she has seen before, and then anybody at all. The last two are for when there's no room for
// another such relative, as with "Edna's mother".
fn Evening.likeliest(self, remark: Remark, wording: Str, suspects: Suspects) -> Trial {
  claim result.follows_from(self, wording)
  claim is_fair(
    result.outcome.verdict, result.evening.family.statements, result.outcome.facts,
    result.outcome.subject,
  )

  if @first_to_fit(remark, wording, suspects.unseen, _ => true) is some(trial) { return trial }
  new_face = @trial(remark, wording, suspects.new_face)
  if new_face.is_accepted() { return new_face }

  // She goes on from that evening, as it has any statement of her own that the remark called for.
  Trial { evening, outcome } = take new_face
  if evening.first_to_fit(remark, wording, suspects.seen, _ => true) is some(trial) { return trial }
  if outcome.verdict is :baffled(_) { return Trial { evening, outcome } }

  // That only shows that they're nobody new, and nobody who fits Vi's present guesses.
  stranger = suspects.new_face
  match evening.family.identify(stranger.newcomers, stranger.facts, stranger.subject) {
    :nobody(verdict) => Trial { evening, outcome: Outcome { ..outcome, verdict } }
    :could_be(who) => {
      found = evening.trial(remark, wording, stranger.about(who))
      if found.outcome.verdict is :refused(_) {
        panic("the stranger could be this person, and then couldn't")
      }

      found
    }
  }
}

fn Evening.suspects(self, remark: Remark) -> Suspects {
  var suspects = Suspects { new_face: @propose(remark, none) }
  if not remark.is_related() { return suspects }
  for id in 0..@family.tree.people.size {
    proposal = @propose(remark, id)
    ties = proposal.facts.filter(fact => fact is :related(_, _, _))
    if not @is_on_record(id) or not facts.is_true(ties, @family.tree) { continue }
    if @pictured.has(id) or @is_in_the_room(id) {
      suspects.seen.push(proposal)
    } else {
      suspects.unseen.push(proposal)
    }
  }

  suspects
}

// Searches for somebody known whom the stranger could be while everyone's name goes on suiting
// them. It finds one at most.
fn Evening.true_to_names(self, stranger: Proposal) -> List<Proposal> {
  var as_named = copy stranger.facts
  for id, person in @family.tree.people + stranger.newcomers {
    if person.seems is some(sex) and person.sex == sex { as_named.push(:sex(id, sex)) }
  }

  :could_be(who) = @family.identify(stranger.newcomers, as_named, stranger.subject) else return []
  if who == stranger.subject { [] } else { [stranger.about(who)] }
}

// Returns the trial of the first proposal that's accepted and leaves a good tree.
fn Evening.first_to_fit(
  self,
  remark: Remark,
  wording: Str,
  proposals: [Proposal],
  is_good: fn(Tree) -> Bool,
) -> Trial? {
  claim if result is some(trial) { trial.is_accepted() and trial.follows_from(self, wording) }

  for proposal in proposals {
    trial = @trial(remark, wording, proposal)
    if trial.is_accepted() and is_good(trial.tree()) { return trial }
  }

  none
}

fn Evening.trial(self, remark: Remark, wording: Str, proposal: Proposal) -> Trial {
  claim result.follows_from(self, wording)
  claim result.outcome.subject == proposal.subject and result.outcome.facts == proposal.facts

  var evening = copy self
  outcome = evening.put(remark, proposal, wording)
  Trial { evening, outcome }
}

// Vi will have to think of a name, which has to go on suiting the stranger. So she tries them in
// the tree first, to see whether they had better be a man or a woman.
fn Evening.choose_strangers_sex(edit self, edit proposal: Proposal) {
  var trial = copy @family
  _ = trial.consider(proposal.newcomers, proposal.facts)
  needed = trial.tree.people.get(proposal.subject)?.sex
  sex = needed else Sex.all[@rng.below(2)]
  proposal.newcomers[0] = newcomer(sex)
  if needed is not none or trial.tree.spouses(proposal.subject).is_empty() { return }

  // A sex that's picked at random shouldn't be all that makes a same-sex marriage.
  var retrial = copy @family
  _ = retrial.consider(proposal.newcomers, proposal.facts)
  if retrial.tree.same_sex_marriages().size > trial.tree.same_sex_marriages().size {
    proposal.newcomers[0] = newcomer(sex.opposite())
  }
}
