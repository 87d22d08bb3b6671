// Decides which channel the boat took, by the Viterbi algorithm. It keeps every likely account of
// the fixes that are being held, and releases a fix as soon as they all agree about it.
import ./charts { Chart }
import ./choices { Choice, Sighting }
import ./costs { no_route_cost }
import ./evidence { Evidence }
import ./fixes { Fix }
import ./positions { Position, Rules }
import ./steps { Step }

part proofs/matching

// An account is given up when it costs this much more than the best. That takes more than one fix.
const beam = no_route_cost + 100

// A receiver may go on sending a stale first position for this long.
const repeat_window = 5m

// One way to place the held fixes, with a step for each. `end` is where it leaves the boat.
type Account { steps: List<Step>, end: Position?, cost: Int }

// Each step starts where the one before it left the boat, from `start` to `end`.
spec fn is_chain(start: Position?, chain: [Step], end: Position?) -> Bool {
  if chain.is_empty() { return start == end }
  chain[0].before == start
    and chain[chain.size - 1].after() == end
    and every index in 1..chain.size { chain[index].before == chain[index - 1].after() }
}

// The steps are one unbroken voyage with no hop, and there's one for each reading, in order.
// Each has the status that its fix calls for.
pub spec fn is_voyage(
  chart: Chart,
  rules: Rules,
  start: Position?,
  readings: [Fix?],
  voyage: [Step],
  end: Position?,
) -> Bool {
  voyage.size == readings.size and is_chain(start, voyage, end) and every index, step in voyage {
    step.reading() == readings[index]
      and steps.is_no_hop(chart, rules, step)
      and steps.fits_its_fix(chart, rules, step)
  }
}

// A step that's final. It's a guess if it had to be chosen while another was still likely.
pub data Decision { step: Step, is_guess: Bool }

// The fixes that have been on the chart so far, apart from repeats of the first while it waits.
type Charted = nothing | only(Sighting) | several

pub type Matcher {
  pub readonly chart: Chart,
  pub readonly rules: Rules,
  pub readonly max_held: Size,
  pub readonly held: List<Fix?> = [],
  pub readonly written: Position? = none,  // where the released steps have left the boat
  accounts: List<Account> = [Account { steps: [], end: none, cost: 0 }],  // the best comes first
  charted: Charted = :nothing,
  pub readonly evidence: ProofOnly<Evidence> = proof_only(Evidence {}),
}
  claim not @accounts.is_empty()
    and every account in @accounts { @accounts[0].cost <= account.cost }
  claim every account in @accounts {
    is_voyage(@chart, @rules, @written, @held, account.steps, account.end)
  }
  claim every account in @accounts { account.suits(@evidence, @accounts[0].cost) }
  claim match @charted {
    :nothing => @evidence.latest is none
    :only(first) => @evidence.latest is not none
      and first.is_on(@chart, @rules)
      and not first.candidates.is_empty()
      and every account in @accounts { first.is_at(account.end) }
    :several => true
  }

pub fn Matcher.new(take chart: Chart, rules: Rules, max_held: Size) -> Matcher {
  claim identical(result.chart, old chart) and result.rules == rules and result.max_held == max_held
  claim result.held.is_empty() and result.written is none and result.evidence == Evidence {}

  Matcher { chart, rules, max_held }
}

spec fn Account.extends(self, shorter: Account, choice: Choice) -> Bool {
  @steps == shorter.steps + [choice.step]
    and @end == choice.step.after()
    and @cost == shorter.cost + choice.cost
}

// The account is one of the matcher's, with one more step that the sighting allows.
spec fn Matcher.leads_to(self, sighting: Sighting, longer: Account) -> Bool {
  any account in @accounts {
    choices.after(@chart, @rules, account.end, sighting) returns _
      and any choice in choices.after(@chart, @rules, account.end, sighting) {
        longer.extends(account, choice)
      }
  }
}

// Each step that the sighting allows after the account is in one of the longer ones.
spec fn Matcher.has_tried(self, account: Account, sighting: Sighting, longer: [Account]) -> Bool {
  choices.after(@chart, @rules, account.end, sighting) returns _
    and every choice in choices.after(@chart, @rules, account.end, sighting) {
      any next in longer { next.extends(account, choice) }
    }
}

spec fn Matcher.grows_into(self, sighting: Sighting, longer: [Account]) -> Bool {
  (every account in longer { @leads_to(sighting, account) })
    and every account in @accounts { @has_tried(account, sighting, longer) }
}

// Returns every way to carry on one of the accounts with this fix.
fn Matcher.extended(self, sighting: Sighting) -> List<Account> {
  proved require sighting.is_on(@chart, @rules)
  claim @grows_into(sighting, result)
  claim not result.is_empty()
  claim every account in result {
    is_voyage(@chart, @rules, @written, @held + [sighting.fix], account.steps, account.end)
  }

  var longer = List<Account>()
  for account in @accounts {
    for choice in choices.after(@chart, @rules, account.end, sighting) {
      longer.push(Account {
        steps: account.steps + [choice.step],
        end: choice.step.after(),
        cost: account.cost + choice.cost,
      })
    }
  }

  longer
}

// `kept` has the best account to each position, for just those that are within the beam.
spec fn are_likeliest(kept: [Account], accounts: [Account]) -> Bool {
  not kept.is_empty()
    and (every account in kept {
      accounts.has(account) and account.cost <= kept[0].cost + beam
    })
    and (every later in 0..kept.size {
      every earlier in 0..later { kept[earlier].end != kept[later].end }
    })
    and every account in accounts {
      kept[0].cost <= account.cost
        and (account.cost > kept[0].cost + beam
          or any best in kept { best.end == account.end and best.cost <= account.cost })
    }
}

// Keeps the likely accounts, best first. Of those that end in the same position, only the best can
// ever win.
fn prune(take accounts: List<Account>) -> List<Account> {
  require not accounts.is_empty()
  claim not result.is_empty() and every account in result { (old accounts).has(account) }
  claim are_likeliest(result, old accounts)

  accounts.sort_by(account => account.cost)
  worst = accounts[0].cost + beam
  var kept = List<Account>()
  spec sorted = accounts
  for index, account in take accounts {
    invariant every best in kept { sorted[..index].has(best) }
    invariant index == 0 or kept.first() == sorted[0]
    invariant every seen in sorted[..index] {
      seen.cost > worst or any best in kept { best.end == seen.end and best.cost <= seen.cost }
    }

    if account.cost <= worst and kept.all(better => better.end != account.end) {
      kept.push(account)
    }
  }

  kept
}

// An account that has placed the boat differs from the best one in its first `count` steps.
spec fn has_rival(accounts: [Account], count: Int) -> Bool {
  any account in accounts {
    account.end is not none
      and any index in 0..count { account.steps.get(index) != accounts[0].steps.get(index) }
  }
}

// The decisions are the best account's, and each is a guess just if that had a rival by then.
spec fn are_chosen_from(decisions: [Decision], accounts: [Account]) -> Bool {
  not accounts.is_empty() and every index, decision in decisions {
    accounts[0].steps.get(index) == decision.step
      and decision.is_guess == has_rival(accounts, index + 1)
  }
}

spec fn Account.is_rest_of(self, whole: Account, count: Int) -> Bool {
  0 <= count <= whole.steps.size
    and @steps == whole.steps[count..]
    and @end == whole.end
    and @cost == whole.cost
}

spec fn Account.starts_like(self, other: Account, count: Int) -> Bool {
  every index in 0..count { @steps.get(index) == other.steps.get(index) }
}

// `left` is the rest of those accounts whose first `count` steps are the best one's.
spec fn are_left_of(left: [Account], accounts: [Account], count: Int) -> Bool {
  not left.is_empty()
    and not accounts.is_empty()
    and left[0].is_rest_of(accounts[0], count)
    and (every rest in left {
      any account in accounts {
        account.starts_like(accounts[0], count) and rest.is_rest_of(account, count)
      }
    })
    and every account in accounts {
      not account.starts_like(accounts[0], count)
        or any rest in left { rest.is_rest_of(account, count) }
    }
}

// Makes the best account's oldest step final, and gives up every account that disagrees with it.
fn Matcher.decide_oldest(edit self) -> Decision {
  require not @held.is_empty()
  claim identical(self, Matcher { ..old self, held: @held, written: @written, accounts: @accounts })
  claim old @held == [result.step.reading()] + @held
  claim result.step.before == old @written and result.step.after() == @written
  claim steps.is_no_hop(@chart, @rules, result.step)
  claim steps.fits_its_fix(@chart, @rules, result.step)
  claim result.step == (old @accounts)[0].steps[0]
    and result.is_guess == has_rival(old @accounts, 1)
  claim are_left_of(@accounts, old @accounts, 1)

  step = @accounts[0].steps[0]

  // An account that hasn't placed the boat anywhere isn't a rival choice of channel.
  is_guess = @accounts.any(account => account.steps[0] != step and account.end is not none)
  @accounts.retain(account => account.steps[0] == step)
  for edit account in @accounts { _ = account.steps.remove(0) }
  _ = @held.remove(0)
  @written = step.after()
  Decision { step, is_guess }
}

fn Matcher.is_oldest_clear(self) -> Bool {
  not @held.is_empty() and @accounts.all(account => account.steps[0] == @accounts[0].steps[0])
}

// Of the readings that were waiting, the oldest have each been given a decision, and the rest are
// still held. The decisions carry on from the last one before them, and never hop.
spec fn Matcher.has_released(
  self,
  earlier: Matcher,
  waiting: [Fix?],
  decisions: [Decision],
) -> Bool {
  identical(self, Matcher {
    ..earlier,
    held: @held,
    written: @written,
    accounts: @accounts,
    charted: @charted,
    evidence: @evidence,
  })
    and decisions.size <= waiting.size
    and @held == waiting[decisions.size..]
    and is_voyage(
      @chart,
      @rules,
      earlier.written,
      waiting[..decisions.size],
      decisions.map(decision => decision.step),
      @written,
    )
}

spec fn has_no_refusal(decisions: [Decision]) -> Bool {
  every decision in decisions { decision.step.outcome is not :no_route(_) }
}

// Releases the fixes that are clear, and as many more as it takes to hold at most `keep`.
fn Matcher.release(edit self, keep: Size) -> List<Decision> {
  claim @held.size <= keep and not @is_oldest_clear()
  claim are_chosen_from(result, old @accounts)
    and are_left_of(@accounts, old @accounts, result.size)
  claim if old @held.size <= keep {
    every decision in result { not decision.is_guess }
  }

  claim @has_released(old self, old @held, result) and @evidence == old @evidence
  claim @evidence.is_disputed or has_no_refusal(result)

  var released = List<Decision>(), has_guessed = false
  while @held.size > keep or @is_oldest_clear() {
    invariant are_chosen_from(released, old @accounts)
    invariant has_guessed == has_rival(old @accounts, released.size)
    invariant @held.size <= old @held.size and (old @held.size > keep or not has_guessed)

    spec left = @accounts
    decision = @decide_oldest()
    proof one_more_is_decided(old @accounts, left, @accounts, released.size)

    // The fixes after a guess are clear only because the guess has removed their rivals.
    has_guessed = has_guessed or decision.is_guess
    released.push(Decision { step: decision.step, is_guess: has_guessed })
  }

  released
}

spec fn is_ambiguous(chart: Chart, rules: Rules, from: Position, sighting: Sighting) -> Bool {
  fix = sighting.fix else return false
  any one in sighting.candidates {
    any other in sighting.candidates {
      one.spot != other.spot
        and steps.could_reach(chart, rules, from, fix, one.spot)
        and steps.could_reach(chart, rules, from, fix, other.spot)
    }
  }
}

// The fix only repeats the first one on the chart, which is still waiting to be confirmed.
fn Matcher.is_repeat(self, fix: Fix) -> Bool {
  @written is none
    and @charted is :only(sighting)
    and sighting.fix is some(first)
    and fix.place == first.place
    and (fix.time - first.time).abs() <= repeat_window
}

fn Account.repeated(self, fix: Fix) -> Account {
  // A repeat makes no account more or less likely. It's placed just where the first fix is, if that
  // is.
  claim result.cost == @cost and result.end?.spot == @end?.spot

  step = steps.repeat(@end, fix)
  Account { steps: @steps + [step], end: step.after(), cost: @cost }
}

// Takes the next fix, or none for a line that couldn't be read. Returns the decisions that are now
// final, oldest first.
pub fn Matcher.add(edit self, reading: Fix?) -> List<Decision> {
  claim @held.size <= @max_held and not @is_oldest_clear()
  claim @has_released(old self, old @held + [reading], result)
  claim if reading is some(fix) and (old self).is_repeat(fix) {
    are_chosen_from(result, (old @accounts).map(account => account.repeated(fix)))
  } else {
    are_chosen_from(result, prune((old self).extended(choices.sight(@chart, @rules, reading))))
  }

  // While the fixes agree, none is marked `no-route`, not even the first.
  claim @evidence == (old @evidence).after(@chart, @rules, choices.sight(@chart, @rules, reading))
  claim @evidence.is_disputed or has_no_refusal(result)

  // Nothing is guessed while there's room to wait.
  claim if old @held.size < @max_held {
    every decision in result { not decision.is_guess }
  }

  // With no fix waiting, this one is written at once, and not as a guess, unless it's abreast of
  // two spots that the boat could have reached. Then it never is.
  claim if (old @held).is_empty() and old @written is some(from) {
    (result.size == 1 and not result[0].is_guess)
      != is_ambiguous(@chart, @rules, from, choices.sight(@chart, @rules, reading))
  }

  sighting = choices.sight(@chart, @rules, reading)
  spec seen = @evidence.after(@chart, @rules, sighting)
  if reading is some(fix) and @is_repeat(fix) {
    longer = @accounts.map(account => account.repeated(fix))
    prove every index, account in longer {
      account.suits(seen, @accounts[0].cost)
        and is_voyage(@chart, @rules, @written, @held + [reading], account.steps, account.end)
    } by {
      repeat_carries_on(self, sighting, fix, @accounts[index], account)
    }

    @accounts = longer
  } else {
    longer = @extended(sighting)
    proof if @held.is_empty() and @written is some(from) {
      rivals_are_reachable_spots(self, from, sighting, longer, prune(longer))
    }

    proof kept_accounts_suit(self, sighting, longer, prune(longer))
    @accounts = prune(longer)
    if not sighting.candidates.is_empty() {
      @charted = if @charted is :nothing { :only(sighting) } else { :several }
    }
  }

  @evidence = proof_only(seen)
  @held.push(reading)
  @release(@max_held)
}

// Decides every fix that's still held.
pub fn Matcher.finish(edit self) -> List<Decision> {
  claim @held.is_empty()
  claim are_chosen_from(result, old @accounts)
  claim @has_released(old self, old @held, result)
  claim @evidence == old @evidence and (@evidence.is_disputed or has_no_refusal(result))

  // However they disagree, some fix has been placed if any was on the chart.
  claim if @evidence.latest is not none { @written is not none }

  @release(0)
}
