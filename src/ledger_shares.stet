// A share's count goes by all of the shares around it, so that it's the same whether they're nested
// or joined, and in any order.
part of ledger

// The shares around some code, and the number of frames in which they all hold.
data Within { clauses: List<Condition>, frames: Amount }

fn Ledger.within(self, condition: Condition) -> Within {
  clauses = (copy @shares?.clauses else []) + shares.clauses(condition)
  share = shares.of_all(clauses)
  Within { clauses, frames: if share == 0.0 { 0 } else { @season.share_of_frames(share).part } }
}

// Its part of the frames that get this far.
fn Ledger.share_of(self, inner: Within) -> Share {
  whole = max(@shares?.frames else @season.frames(), 1)
  Share { part: min(inner.frames, whole), whole }
}

// If none of the shares is rare, the other arm is under an `or`, which has no known rate.
fn Ledger.odds_of_shares(self, clauses: [Condition]) -> Odds {
  var all = Condition.always
  for clause in clauses { all = all.and_also(clause) }
  within = @within(all)
  chance = Chance.share(@share_of(within))
  is_usual = not clauses.any(clause => shares.is_rare(clause))
  Odds {
    kind: :by(if is_usual { :at_most(chance) } else { chance }),
    shares: all,
    within,
    is_usual,
  }
}

// The shares among some joined conditions count as one, in the place of the first rare one.
fn Ledger.odds_of_all(edit self, condition: Condition) -> Odds {
  clauses = shares.clauses(condition)
  joined = clauses.filter(clause => shares.is_share(clause))
  first = clauses.find_where(clause => shares.is_rare(clause))
    else clauses.find_where(clause => shares.is_share(clause))
  var odds = when_large
  for at, clause in clauses {
    if joined.size < 2 or not shares.is_share(clause) {
      odds = odds_of_both(odds, @odds(clause))
    } else if at == first {
      odds = odds_of_both(odds, @odds_of_shares(joined))
    }
  }

  odds
}

// The shares around a branch's second arm.
fn Ledger.within_other_arm(self, odds: Odds) -> Within? {
  if odds.kind is :by(:share(_)) and odds.shares is some(all) {
    @within(all.opposite())
  } else {
    @shares
  }
}

// Each branch rounds its own count, so shares that only lead to each other are made into one.
fn Ledger.share_branch(
  self,
  share: Share,
  take yes: List<Step>,
  take no: List<Step>,
  other: Within?,
) -> List<Step> {
  is_alone = @shares is none and no is not [:branch(:share(_), _, [])]
  if yes.is_empty() and not is_alone and other is some(within) {
    return @share_branch(@share_of(within), no, [], none)
  }

  if no.is_empty() and yes is [:branch(:share(inner), steps, [])] and inner.whole == share.part {
    return branch(:share(Share { part: inner.part, whole: share.whole }), steps, [])
  }

  branch(:share(share), yes, no)
}
