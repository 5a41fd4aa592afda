// Replays a history a level at a time. A refused choice spends its pick and gives nothing, and the
// replay goes on from what the character legally has.
part story

import ./budget { Budget }
import ./events { Attempt, Event, Outcome, Reason }
import ./history { Choice, Level, Pick, Trade }
import ./holding { Holding, Payment }
import ./legality
import ./numbers { Scores }
import ./prerequisites
import ./ruleset { AbilityId, Gain, Ruleset, Slot }
import ./sheet { Sheet, can_gain, gains_decide }
import ./source

pub type Character { pub readonly sheet: Sheet, pub readonly level_count: Int = 0 }

// What a `level` line of the history allows, and what was said of it.
data BegunLevel { budget: Budget, log: List<Event> }

// The sheet is settled and within the game's limits, and no skill or talent lacks the payment that
// it needs to be retrained.
pub spec fn Character.is_sound(self, rules: Ruleset) -> Bool {
  @sheet.is_settled(rules)
    and legality.is_within_limits(rules, @sheet.held)
    and every holding in @sheet.held {
      ability = holding.gain.ability
      if legality.is_skill_or_talent(rules, ability) and ability != rules.level() {
        holding.payment is not none
      }
    }
}

// The highest rank of one ability is gone, and the next rank of the other is in effect. That takes
// over the payment for the first.
spec fn Character.has_traded(
  self,
  earlier: Character,
  rules: Ruleset,
  trade: Trade,
  outcome: Outcome,
) -> Bool {
  :traded(given_up, gain) = outcome else return false
  replacement = Holding { gain, payment: earlier.sheet.payment_for(given_up) }
  rules.find(trade.given_up) == given_up.ability
    and given_up.rank == earlier.sheet.taken(given_up.ability)
    and rules.find(trade.replacement) == gain.ability
    and @sheet.held == earlier.sheet.all_but(given_up) + [replacement]
    and @sheet.is_active(gain)
    and @level_count == earlier.level_count
    and identical(@sheet.scores, earlier.sheet.scores)
}

// The next rank of `ability` is in effect with this payment, and `outcome` says so. The character
// has lost nothing.
spec fn Character.has_gained(
  self,
  earlier: Character,
  ability: AbilityId,
  payment: Payment?,
  outcome: Outcome,
) -> Bool {
  added = earlier.sheet.next_rank(ability, payment)
  outcome == :gained(added.gain, if payment is some(paid) { :pick(paid.group) } else { none })
    and @sheet.held == earlier.sheet.held + [added]
    and @sheet.is_active(added.gain)
    and earlier.sheet.active.is_within(@sheet.active)
    and @level_count == earlier.level_count
    and identical(@sheet.scores, earlier.sheet.scores)
}

pub fn Character.new(scores: Scores) -> Character {
  claim identical(result.sheet.scores, scores)
  claim every rules: Ruleset { result.is_sound(rules) }

  Character { sheet: Sheet.new(scores) }
}

// The level comes first, then its class, and then the choices in the order they're written.
pub fn Character.advance(edit self, rules: Ruleset, level: Level) -> List<Event> {
  proved require @is_sound(rules)
  claim @is_sound(rules)

  // The log is the level's story, and then the notes on unspent picks.
  claim level_story(rules, old self, level.line, level.class, level.choices) is some(story)
    and identical(self, story.character)
    and story.log.is_prefix_of(result)
    and every event in result[story.log.size..] { event.outcome is :unspent(_, _) }

  begun = @begin_level(rules, level.line, level.class)
  var budget = begun.budget, log = begun.log
  for at, choice in level.choices {
    invariant budget.is_sound(rules)
    invariant level_story(rules, old self, level.line, level.class, level.choices[..at])
        is some(story)
      and identical(self, story.character)
      and identical(budget, story.budget)
      and log == story.log

    log.append(@choose(rules, choice, edit budget))
  }

  log + on_line(level.line, budget.unspent())
}

fn on_line(line: Int, outcomes: [Outcome]) -> List<Event> {
  outcomes.map(outcome => Event { line, outcome })
}

// Gains the level and then its class.
fn Character.begin_level(edit self, rules: Ruleset, line: Int, class: Str) -> BegunLevel {
  proved require @is_sound(rules)
  claim @is_sound(rules) and @level_count == old @level_count + 1
  claim identical(@sheet.scores, old @sheet.scores)
  claim every event in result.log { event.line == line }

  // A refused level takes its class with it, and a refused class leaves the level.
  spec is_allowed = legality.may_begin_level(rules, old @sheet, class)
  spec leveled = old @sheet.held + [(old @sheet).next_rank(rules.level())]
  claim result.log.any(event => event.is_violation()) == not is_allowed
  claim if is_allowed {
    result.budget.class is some(gain)
      and rules.find(class) == gain.ability
      and @sheet.held == leveled + [Holding { gain, payment: none }]
  } else {
    result.budget.class is none
      and @sheet.held
        == if can_gain(rules, old @sheet.scores, old @sheet.held, rules.level(), none) {
          leveled
        } else {
          old @sheet.held
        }
  }

  // Only what was gained allows picks.
  claim result.budget.is_sound(rules)
  claim every slot: Slot {
    result.budget.left(slot)
      == @sheet.held[(old @sheet.held).size..].sum(new => legality.offered(rules, new.gain, slot))
  }

  claim (old @sheet.active).is_within(@sheet.active)
  claim if (old @sheet).is_all_active() { @sheet.is_all_active() }
  claim lists_restored(result.log, old @sheet, @sheet)

  @level_count += 1
  suspended = @sheet.suspended()
  level_outcome = @advance_in(rules, rules.level(), :level(@level_count))
  :gained(level, _) = level_outcome else return BegunLevel {
    budget: Budget.empty(),
    log: @events_for(line, [level_outcome], suspended),
  }

  class_outcome = @take_class(rules, class)
  class_rank: Gain? = if class_outcome is :gained(gain, _) { gain } else { none }
  BegunLevel {
    budget: Budget(rules, level, class_rank),
    log: @events_for(line, [level_outcome, class_outcome], suspended),
  }
}

spec fn Character.allows(self, rules: Ruleset, budget: Budget, choice: Choice) -> Bool {
  slot = legality.slot_for(choice)
  budget.left(slot) > 0 and match choice {
    :pick(pick) => legality.may_pick(rules, @sheet, pick, budget.due_sponsor(rules, slot))
    :retrain(trade) => legality.may_trade(rules, @sheet, trade)
  }
}

spec fn Character.has_made(
  self,
  earlier: Character,
  rules: Ruleset,
  budget: Budget,
  choice: Choice,
  outcome: Outcome,
) -> Bool {
  opaque
  slot = legality.slot_for(choice)
  match choice {
    :pick(pick) => {
      payment = Payment { group: source.key(pick.group), sponsor: budget.due_sponsor(rules, slot) }
      rules.find(pick.ability) is some(ability) and @has_gained(earlier, ability, payment, outcome)
    }
    :retrain(trade) => @has_traded(earlier, rules, trade, outcome)
  }
}

// Each rank that came back into effect is reported once, and no other is.
spec fn lists_restored(log: [Event], earlier: Sheet, later: Sheet) -> Bool {
  every gain: Gain {
    log.count(event => event.outcome == :restored(gain))
      == Int(earlier.has(gain) and not earlier.is_active(gain) and later.is_active(gain))
  }
}

fn Character.choose(edit self, rules: Ruleset, choice: Choice, edit budget: Budget) -> List<Event> {
  proved require @is_sound(rules), budget.is_sound(rules)
  claim @is_sound(rules) and @level_count == old @level_count
  claim identical(@sheet.scores, old @sheet.scores)
  claim budget.has_spent(old budget, legality.slot_for(choice))
  claim every event in result { event.line == legality.line_of(choice) }

  // It's refused exactly when it's illegal, and then it changes nothing.
  spec is_allowed = (old self).allows(rules, old budget, choice)
  claim result.any(event => event.outcome is :refused(_, _)) == not is_allowed
  claim is_allowed or identical(self, old self)
  claim if is_allowed {
    result.first() is some(first) and @has_made(old self, rules, old budget, choice, first.outcome)
  }

  // Every loss is reported, and there's a violation only for a refusal or a loss.
  claim every gain: Gain {
    result.count(event => event.outcome is :stranded(lost) and lost.covers(gain))
      == Int(@sheet.has_lost(old @sheet, gain))
  }

  claim every holding in @sheet.held {
    if choice is :retrain(_)
        and prerequisites.loses_prerequisite(
          rules,
          @sheet.scores,
          old @sheet.active,
          @sheet.active,
          holding,
        ) {
      result.any(event => event.outcome.exposes(holding.gain.ability))
    }
  }

  claim result.any(event => event.is_violation())
    == (not is_allowed or @sheet.has_lost_any(old @sheet))
  claim if (old @sheet).is_all_active() {
    @sheet.is_all_active() or @sheet.has_lost_any(old @sheet)
  }

  claim lists_restored(result, old @sheet, @sheet)

  suspended = @sheet.suspended()
  (line, outcomes) = match choice {
    :pick(pick) => {
      outcome = @pick(rules, pick, edit budget)
      prove if is_allowed { @has_made(old self, rules, old budget, choice, outcome) }
      (pick.line, List.filled(1, outcome))
    }
    :retrain(trade) => {
      found = @retrain(rules, trade, edit budget)
      prove if is_allowed { @has_made(old self, rules, old budget, choice, found[0]) }
      (trade.line, found)
    }
  }

  prove outcomes[0] is :refused(_, _) | :gained(_, _) | :traded(_, _)

  prove outcomes.any(outcome => outcome is :stranded(_)) == @sheet.has_lost_any(old @sheet)
  @events_for(line, outcomes, suspended)
}

// Puts these outcomes on a line, followed by each of `suspended` that's back in effect.
fn Character.events_for(
  self,
  line: Int,
  outcomes: List<Outcome>,
  suspended: [Gain],
) -> List<Event> {
  proved require every outcome in outcomes { outcome is not :restored(_) }
  claim outcomes.is_prefix_of(result.map(event => event.outcome))
  claim every event in result { event.line == line }
  claim result.any(event => event.outcome is :refused(_, _))
    == outcomes.any(outcome => outcome is :refused(_, _))
  claim result.any(event => event.is_violation())
    == outcomes.any(outcome => outcome is :refused(_, _) | :stranded(_))
  claim every gain: Gain {
    result.count(event => event.outcome is :stranded(lost) and lost.covers(gain))
      == events.times_stranded(outcomes, gain)
  }

  claim every gain: Gain {
    result.count(event => event.outcome == :restored(gain))
      == if @sheet.is_active(gain) { suspended.count_of(gain) } else { 0 }
  }

  restored = suspended.filter(gain => @sheet.is_active(gain)).map(gain => Outcome.restored(gain))
  prove every gain: Gain {
    restored.count(outcome => outcome == :restored(gain))
      == if @sheet.is_active(gain) { suspended.count_of(gain) } else { 0 }
  }

  prove every gain: Gain { outcomes.count(outcome => outcome == :restored(gain)) == 0 }

  on_line(line, outcomes + restored)
}

fn Character.take_class(edit self, rules: Ruleset, name: Str) -> Outcome {
  proved require @is_sound(rules)
  claim @is_sound(rules)
  claim if legality.may_take_class(rules, old @sheet.scores, old @sheet.held, name) {
    rules.find(name) is some(class) and @has_gained(old self, class, none, result)
  } else {
    result is :refused(_, _) and identical(self, old self)
  }

  class = rules.find(name) else return :refused(:class(name), [:unknown(name)])
  if rules.abilities[class].kind != :class { return :refused(:class(name), [:not_a_class(class)]) }
  @advance_in(rules, class, :class(name))
}

// Gains the next rank of the level or of a class, which no pick pays for.
fn Character.advance_in(
  edit self,
  rules: Ruleset,
  ability: AbilityId,
  attempt: Attempt,
) -> Outcome {
  proved require @is_sound(rules)
  proved require not legality.is_skill_or_talent(rules, ability) or ability == rules.level()
  claim @is_sound(rules)
  claim if can_gain(rules, old @sheet.scores, old @sheet.held, ability, none) {
    @has_gained(old self, ability, none, result)
  } else {
    result is :refused(_, _) and identical(self, old self)
  }

  proof gains_decide(rules, @sheet, ability, none)
  wanted = @sheet.next_rank(ability)
  reasons = events.reasons_against(rules, @sheet, wanted)
  if not reasons.is_empty() { return :refused(attempt, reasons) }
  @sheet.add(rules, wanted)
  :gained(wanted.gain, none)
}

fn Character.pick(edit self, rules: Ruleset, pick: Pick, edit budget: Budget) -> Outcome {
  proved require @is_sound(rules), budget.is_sound(rules)
  claim @is_sound(rules)
  spec slot = Slot.pick(source.key(pick.group))
  spec due = (old budget).due_sponsor(rules, slot)
  claim budget.has_spent(old budget, slot)
  claim if (old budget).left(slot) > 0 and legality.may_pick(rules, old @sheet, pick, due) {
    rules.find(pick.ability) is some(ability)
      and @has_gained(
        old self,
        ability,
        Payment { group: source.key(pick.group), sponsor: due },
        result,
      )
  } else {
    result is :refused(_, _) and identical(self, old self)
  }

  group = source.key(pick.group)
  payment = Payment { group, sponsor: budget.next_sponsor(:pick(group)) }
  var reasons = budget.spend(:pick(group))
  ability =
    rules.find(pick.ability) else return :refused(:pick(pick), reasons + [:unknown(pick.ability)])

  proof gains_decide(rules, @sheet, ability, payment)
  wanted = @sheet.next_rank(ability, payment)
  reasons += misfits(rules, ability, group) + events.reasons_against(rules, @sheet, wanted)
  if not reasons.is_empty() { return :refused(:pick(pick), reasons) }
  @sheet.add(rules, wanted)
  :gained(wanted.gain, :pick(group))
}

// The replacement is judged without the pick that's given up, and without all that rested on it. If
// it's refused, nothing is given up. What's stranded is found once the replacement is in place,
// since that may meet the same prerequisites.
fn Character.retrain(
  edit self,
  rules: Ruleset,
  trade: Trade,
  edit budget: Budget,
) -> List<Outcome> {
  proved require @is_sound(rules)
  claim @is_sound(rules)
  claim budget.has_spent(old budget, :retraining)
  claim if (old budget).left(:retraining) > 0 and legality.may_trade(rules, old @sheet, trade) {
    result.first() is some(first) and @has_traded(old self, rules, trade, first)
  } else {
    result is [:refused(_, _)] and identical(self, old self)
  }

  // What it reports as stranded is exactly what it suspends, each rank once.
  claim every gain: Gain {
    events.times_stranded(result, gain) == Int(@sheet.has_lost(old @sheet, gain))
  }

  // No ability loses a prerequisite unnoticed, whether or not it was in effect.
  claim every holding in @sheet.held {
    if prerequisites.loses_prerequisite(
      rules,
      @sheet.scores,
      old @sheet.active,
      @sheet.active,
      holding,
    ) {
      result.any(outcome => outcome.exposes(holding.gain.ability))
    }
  }

  // And nothing else is reported.
  claim every outcome in result[1..] { outcome.is_true_loss(rules, old @sheet, @sheet) }

  var reasons = budget.spend(:retraining)
  reasons += @reasons_to_keep(rules, trade.given_up)
  if rules.find(trade.replacement) is none { reasons.push(:unknown(trade.replacement)) }
  (some(old_ability), some(new_ability)) = (
    rules.find(trade.given_up),
    rules.find(trade.replacement),
  ) else return [:refused(:retrain(trade), reasons)]

  given_up = Gain { ability: old_ability, rank: @sheet.taken(old_ability) }
  payment = @sheet.payment_for(given_up) else return [:refused(:retrain(trade), reasons)]
  var after = @sheet.without(rules, given_up)
  proof gains_decide(rules, after, new_ability, payment)
  wanted = after.next_rank(new_ability, payment)
  if new_ability == old_ability { reasons.push(:same_ability) }
  reasons += misfits(rules, new_ability, payment.group)
    + events.reasons_against(rules, after, wanted)
  if not reasons.is_empty() { return [:refused(:retrain(trade), reasons)] }

  after.add(rules, wanted)
  losses = events.losses(rules, @sheet, after, given_up)
  @sheet = after
  [Outcome.traded(given_up, wanted.gain)] + losses
}

// Why the ability with this name can't be given up.
fn Character.reasons_to_keep(self, rules: Ruleset, name: Str) -> List<Reason> {
  ability = rules.find(name) else return [:unknown(name)]
  if not rules.abilities[ability].is_pickable() { return [:not_pickable(ability)] }
  if @sheet.taken(ability) == 0 { return [:not_held(ability)] }
  if rules.abilities[ability].is_permanent { return [:permanent(ability)] }
  []
}

// Why a pick from `group` can't be spent on this ability.
fn misfits(rules: Ruleset, ability: AbilityId, group: Text) -> List<Reason> {
  if not rules.abilities[ability].is_pickable() { return [:not_pickable(ability)] }
  if not rules.abilities[ability].groups.has(group) { return [:not_in_group(ability, group)] }
  []
}
