// Replays a history a level at a time. A refused choice spends its pick and gives nothing, and the
// replay goes on from what the character legally has.
import ./events { Attempt, Event, Outcome, Reason, Shortage }
import ./history { Level, Pick }
import ./prerequisites { Gain }
import ./ruleset { AbilityId, Ruleset, Slot }
import ./sheet { Sheet }
import ./source

pub type Character { pub readonly sheet: Sheet, pub readonly level_count: Int = 0 }

// The picks and retrainings of one level. They don't carry over.
type Budget {
  allowed: Map<Slot, Int> = Map(),
  spent: Map<Slot, Int> = Map(),
  was_class_refused: Bool = false,
}

fn Budget.add_offers(edit self, rules: Ruleset, gain: Gain) {
  for offer in rules.abilities[gain.ability].offers {
    if offer.when.includes(gain.rank) { @allowed.get_or_insert(offer.slot, 0) += offer.count }
  }
}

// Returns no reasons if there was one left to spend.
fn Budget.spend(edit self, slot: Slot) -> List<Reason> {
  allowed = @allowed.get(slot) else 0
  edit spent = @spent.get_or_insert(slot, 0)
  if spent >= allowed {
    return [:no_slot(Shortage { slot, allowed, was_class_refused: @was_class_refused })]
  }

  spent += 1
  []
}

pub fn Character.new() -> Character { Character { sheet: Sheet.new() } }

// The level comes first, then its class, and then the choices in the order they're written.
pub fn Character.advance(edit self, rules: Ruleset, level: Level) -> List<Event> {
  @level_count += 1
  var budget = Budget {}
  var outcomes: List<Outcome> = [@attempt(rules, :level(@level_count), rules.level(), none, [])]
  if outcomes[0] is :gained(_, _) { outcomes.push(@take_class(rules, level.class)) }
  for outcome in outcomes {
    if outcome is :gained(gain, _) {
      budget.add_offers(rules, gain)
    } else {
      budget.was_class_refused = true
    }
  }

  var log = outcomes.map(outcome => Event { line: level.line, outcome })
  for choice in level.choices {
    match choice {
      :pick(pick) => log.push(Event { line: pick.line, outcome: @pick(rules, pick, edit budget) })
      :retrain(_) => panic("retraining isn't built yet")
    }
  }

  for slot, allowed in budget.allowed {
    left = allowed - (budget.spent.get(slot) else 0)
    if left > 0 and slot is :pick(_) {
      log.push(Event { line: level.line, outcome: :unspent(slot, left) })
    }
  }

  log
}

fn Character.take_class(edit self, rules: Ruleset, name: Str) -> Outcome {
  class = rules.find(name) else return :refused(:class(name), [:unknown(name)])
  if rules.abilities[class].kind != :class { return :refused(:class(name), [:not_a_class(class)]) }
  @attempt(rules, :class(name), class, none, [])
}

fn Character.pick(edit self, rules: Ruleset, pick: Pick, edit budget: Budget) -> Outcome {
  group = source.key(pick.group)
  reasons = budget.spend(:pick(group))
  ability =
    rules.find(pick.ability) else return :refused(:pick(pick), reasons + [:unknown(pick.ability)])
  @attempt(rules, :pick(pick), ability, :pick(group), reasons + misfits(rules, ability, group))
}

// Why a pick from `group` can't be spent on this ability.
fn misfits(rules: Ruleset, ability: AbilityId, group: Text) -> List<Reason> {
  if not rules.abilities[ability].is_pickable() { return [:not_pickable(ability)] }
  if not rules.abilities[ability].groups.has(group) { return [:not_in_group(ability, group)] }
  []
}

// Gains the next rank of an ability, unless the caller or the sheet has a reason against it.
fn Character.attempt(
  edit self,
  rules: Ruleset,
  attempt: Attempt,
  ability: AbilityId,
  slot: Slot?,
  known: List<Reason>,
) -> Outcome {
  gain = @sheet.next_gain(ability)
  reasons = known + events.reasons_against(rules, @sheet, gain)
  if not reasons.is_empty() { return :refused(attempt, reasons) }
  @sheet.add(rules, gain)
  :gained(gain, slot)
}
