// Why the matcher guesses only when it has a rival, and doesn't refuse fixes that agree.
part of matching

proof fn one_more_is_decided(accounts: [Account], left: [Account], fewer: [Account], count: Int) {
  require are_left_of(left, accounts, count), are_left_of(fewer, left, 1)
  claim are_left_of(fewer, accounts, count + 1)
  claim has_rival(accounts, count + 1) == (has_rival(accounts, count) or has_rival(left, 1))
}

proof fn rivals_are_reachable_spots(
  matcher: Matcher,
  from: Position,
  sighting: Sighting,
  longer: [Account],
  kept: [Account],
) {
  require matcher.held.is_empty(), matcher.written == from
  require matcher.grows_into(sighting, longer), are_likeliest(kept, longer)
  claim if is_ambiguous(matcher.chart, matcher.rules, from, sighting) {
    has_rival(kept, 1)
  } else {
    kept.size == 1
  }

  best = matcher.accounts[0]
  prove every account in matcher.accounts { account.steps.is_empty() and account.end == from }
  prove matcher.has_tried(best, sighting, longer)
  offered = choices.after(matcher.chart, matcher.rules, from, sighting)

  prove every account in kept {
    account.cost >= best.cost and any choice in offered {
      account.steps == [choice.step] and account.end == choice.step.after()
    }
  }

  // No one step costs enough to be given up.
  prove every choice in offered {
    any account in kept { account.end == choice.step.after() }
  }

  spread = any one in offered {
    any other in offered { one.step.after() != other.step.after() }
  }

  prove spread == is_ambiguous(matcher.chart, matcher.rules, from, sighting)
  if not spread { prove kept.size == 1 or kept[0].end == kept[1].end }
}

spec fn Account.refuses_nothing(self) -> Bool {
  every step in @steps { step.outcome is not :no_route(_) }
}

spec fn Account.ends_at(self, sighting: Sighting) -> Bool {
  @end is some(end)
    and sighting.fix == end.fix
    and any candidate in sighting.candidates { candidate.spot == end.spot }
}

// Once a fix is on the chart, an account that has placed none stays a whole refusal behind the
// best. So while the fixes agree, it can't catch up, and the other accounts have placed every one.
spec fn Account.suits(self, evidence: Evidence, best_cost: Int) -> Bool {
  latest = evidence.latest else return @end is none and @refuses_nothing()
  if @end is none { return @cost >= best_cost + no_route_cost }
  evidence.is_disputed or (@refuses_nothing() and @ends_at(latest))
}

proof fn kept_account_suits(
  matcher: Matcher,
  sighting: Sighting,
  longer: [Account],
  kept: [Account],
  parent: Account,
  choice: Choice,
  account: Account,
) {
  require sighting.is_on(matcher.chart, matcher.rules)
  require matcher.grows_into(sighting, longer), are_likeliest(kept, longer)
  require matcher.accounts.has(parent), kept.has(account), account.extends(parent, choice)
  require choices.after(matcher.chart, matcher.rules, parent.end, sighting).has(choice)
  claim account.suits(matcher.evidence.after(matcher.chart, matcher.rules, sighting), kept[0].cost)

  best = matcher.accounts[0]
  prove matcher.has_tried(best, sighting, longer) and matcher.has_tried(parent, sighting, longer)
  prove parent.suits(matcher.evidence, best.cost) and best.suits(matcher.evidence, best.cost)
  best_choices = choices.after(matcher.chart, matcher.rules, best.end, sighting)
  if sighting.candidates.is_empty() {
    prove best_choices[0].cost == 0
  } else if account.end is none {
    prove account.cost == parent.cost + no_route_cost
  } else if matcher.evidence.latest is some(latest)
      and sighting.fix is some(fix)
      and not matcher.evidence.after(matcher.chart, matcher.rules, sighting).is_disputed {
    prove if parent.end is some(from) {
      steps.could_reach(matcher.chart, matcher.rules, from, fix, sighting.candidates[0].spot)
    }

    prove choice.step.outcome is :placed(_, _) and account.ends_at(sighting)
    prove any other in best_choices {
      other.step.after() == account.end and other.cost < no_route_cost
    }

    // The best account gets to the same spot for less than a refusal, so this one has made none.
    prove account.cost < best.cost + no_route_cost
    prove parent.end is not none
  }
}

proof fn kept_accounts_suit(
  matcher: Matcher,
  sighting: Sighting,
  longer: [Account],
  kept: [Account],
) {
  require sighting.is_on(matcher.chart, matcher.rules)
  require matcher.grows_into(sighting, longer), are_likeliest(kept, longer)

  spec next = matcher.evidence.after(matcher.chart, matcher.rules, sighting)
  claim every account in kept { account.suits(next, kept[0].cost) }

  prove every account in kept {
    every parent in matcher.accounts {
      every choice in choices.after(matcher.chart, matcher.rules, parent.end, sighting) {
        if account.extends(parent, choice) { account.suits(next, kept[0].cost) }
      }
    }
  } by {
    kept_account_suits(matcher, sighting, longer, kept, parent, choice, account)
  }
}

proof fn repeat_carries_on(
  matcher: Matcher,
  sighting: Sighting,
  fix: Fix,
  account: Account,
  longer: Account,
) {
  require matcher.is_repeat(fix), sighting.fix == fix, sighting.is_on(matcher.chart, matcher.rules)
  require matcher.accounts.has(account)
  require longer.extends(account, Choice { step: steps.repeat(account.end, fix), cost: 0 })

  spec next = matcher.evidence.after(matcher.chart, matcher.rules, sighting)
  claim longer.suits(next, matcher.accounts[0].cost)
  claim is_voyage(
    matcher.chart,
    matcher.rules,
    matcher.written,
    matcher.held + [sighting.fix],
    longer.steps,
    longer.end,
  )

  // The same place has the same candidates.
  prove matcher.charted is :only(first) and first.candidates == sighting.candidates
}
