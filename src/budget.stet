// The picks and retrainings of one level. They don't carry over.
import ./events { Outcome, Reason, Shortage }
import ./legality
import ./ruleset { Gain, Ruleset, Slot }

pub type Budget {
  allowances: Map<Slot, Allowance>,  // in the order they were first offered
  pub readonly class: Gain?,         // the rank that this level gained, unless it was refused
}

// `from_class` is how many of `allowed` came with the class, and not from `levels`.
data Allowance { allowed: Int = 0, from_class: Int = 0, spent: Int = 0 }

fn Allowance.left(self) -> Int { @allowed - @spent }

fn Budget.allowance(self, slot: Slot) -> Allowance { @allowances.get(slot) else Allowance {} }

pub spec fn Budget.left(self, slot: Slot) -> Int {
  @allowance(slot).allowed - @allowance(slot).spent
}

// What it credits to the class is what these rules have that class offer.
pub spec fn Budget.is_sound(self, rules: Ruleset) -> Bool {
  every slot: Slot {
    @allowance(slot).from_class
      == if @class is some(gain) { legality.offered(rules, gain, slot) } else { 0 }
  }
}

// The same as `earlier`, but for one less of `slot` if there was one.
pub spec fn Budget.has_spent(self, earlier: Budget, slot: Slot) -> Bool {
  @class == earlier.class and every other: Slot {
    @left(other) == earlier.left(other) - Int(other == slot and earlier.left(slot) > 0)
      and @allowance(other).from_class == earlier.allowance(other).from_class
  }
}

pub spec fn Budget.due_sponsor(self, rules: Ruleset, slot: Slot) -> Gain? {
  legality.sponsor_for(rules, @class, slot, @left(slot))
}

// The budget of a level that was refused.
pub fn Budget.empty() -> Budget {
  claim every rules: Ruleset { result.is_sound(rules) }

  Budget { allowances: Map(), class: none }
}

pub fn Budget.new(rules: Ruleset, level: Gain, class: Gain?) -> Budget {
  claim result.is_sound(rules) and result.class == class
  claim every slot: Slot {
    result.left(slot)
      == legality.offered(rules, level, slot)
        + if class is some(gain) { legality.offered(rules, gain, slot) } else { 0 }
  }

  var budget = Budget { allowances: Map(), class }
  budget.add_offers(rules, level, is_class: false)
  if class is some(gain) { budget.add_offers(rules, gain, is_class: true) }
  budget
}

fn Budget.add_offers(edit self, rules: Ruleset, gain: Gain, is_class: Bool) {
  claim every slot: Slot {
    @has_added(old self, slot, legality.offered(rules, gain, slot), is_class)
  }

  offers = rules.abilities[gain.ability].offers
  for at, offer in offers {
    invariant every slot: Slot {
      count = offers[..at].sum(each => if each.slot == slot and each.when.includes(gain.rank) {
        each.count
      } else {
        0
      })

      @has_added(old self, slot, count, is_class)
    }

    if not offer.when.includes(gain.rank) { continue }
    edit allowance = @allowances.get_or_insert(offer.slot, Allowance {})
    allowance.allowed += offer.count
    if is_class { allowance.from_class += offer.count }
  }
}

spec fn Budget.has_added(self, earlier: Budget, slot: Slot, count: Int, is_class: Bool) -> Bool {
  @left(slot) == earlier.left(slot) + count
    and @allowance(slot).from_class
      == earlier.allowance(slot).from_class + if is_class { count } else { 0 }
}

// The picks from `levels` are spent first, so the class pays once only its own are left.
pub fn Budget.next_sponsor(self, slot: Slot) -> Gain? {
  claim every rules: Ruleset {
    if @is_sound(rules) { result == @due_sponsor(rules, slot) }
  }

  allowance = @allowance(slot)
  if 0 < allowance.left() <= allowance.from_class { @class } else { none }
}

// Returns no reasons if there was one left to spend.
pub fn Budget.spend(edit self, slot: Slot) -> List<Reason> {
  claim result.is_empty() == ((old self).left(slot) > 0)
  claim @has_spent(old self, slot)

  allowance = @allowance(slot)
  if allowance.left() <= 0 {
    return [
      :no_slot(Shortage { slot, allowed: allowance.allowed, was_class_refused: @class is none }),
    ]
  }

  @allowances[slot] = Allowance { ..allowance, spent: allowance.spent + 1 }
  []
}

// A note for each kind of pick that's left over.
pub fn Budget.unspent(self) -> List<Outcome> {
  claim every outcome in result { outcome is :unspent(_, _) }

  var notes = List<Outcome>()
  for slot, allowance in @allowances {
    if allowance.left() > 0 and slot is :pick(_) { notes.push(:unspent(slot, allowance.left())) }
  }

  notes
}
