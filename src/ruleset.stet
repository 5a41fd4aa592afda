// A game's rules, with every name already looked up. src/notation.stet reads them from text.
import ./schedule { Schedule }
import ./source { Amount, Positive }

pub type AbilityId = index of Ruleset.abilities
pub type NumberId = index of Ruleset.numbers

pub data Ruleset {
  game: Text,
  points: Amount? = none,  // to spend on starting scores
  abilities: List<Ability> = [],
  numbers: List<Number> = [],
  ability_ids: Map<Text, AbilityId> = Map(),  // by `source.key`
  number_ids: Map<Text, NumberId> = Map(),    // by `source.key`
  group_names: Map<Text, Text> = Map(),       // how each group is spelled, by `source.key`
}

pub type Kind = level | class | skill | talent

// Each has a heading, and a built-in group of the same name.
pub const declared_kinds: List<Kind> = [:class, :skill, :talent]

// Anything that's gained a rank at a time. A class's ranks are its levels. The character's level is
// an ability too, so it offers picks, gives bonuses and meets prerequisites as the others do.
pub data Ability {
  name: Text,
  kind: Kind,
  groups: List<Text> = [],  // by `source.key`, and including the name of its kind
  max: Positive? = none,
  is_permanent: Bool = false,
  needs: List<Need> = [],
  excludes: List<AbilityId> = [],  // each of which excludes this one too
  offers: List<Offer> = [],
}

// One rank of one ability.
pub data Gain { ability: AbilityId, rank: Size }

// A `needs` line. Several lines can ask for the same prerequisite.
pub data Need { when: Schedule, options: Prerequisite }

// Any one of these options meets it. Two are equal just if the report words them alike.
pub type Prerequisite = List<Test>

// Each asks for at least so much. None can ask for less, since retraining relies on a gain never
// making a prerequisite false.
pub type Test = ranks(Gain) | total(NumberId, Positive)

// What a choice spends: a pick from a group, or a retraining.
pub type Slot = pick(Text) | retraining

pub data Offer { when: Schedule, count: Positive, slot: Slot }

// A stat, or the total of a skill.
pub data Number {
  name: Text,
  base: Amount = 0,
  skill: AbilityId? = none,   // whose ranks count toward it
  adds: List<NumberId> = [],  // stats that add none themselves
  pools: Pools = Pools {},
  highest_start: Amount? = none,  // if the player may choose a score, from the base up to this
  costs: List<Amount>? = none,    // the whole price of each of those above the base
  modifier: Modifier? = none,     // which is added to other numbers in place of the total
  cap: Amount? = none,            // the highest that the total can be
}

pub fn Number.capped(self, sum: Int) -> Int {
  if @cap is some(cap) { min(sum, cap) } else { sum }
}

// The price of a score in the stat's range. None if its scores are rolled.
pub fn Number.price(self, score: Amount) -> Amount? {
  costs = try @costs
  if score == @base { 0 } else { costs[score - @base - 1] }
}

// (total - from) / per, rounded down. It never falls as the total rises, which retraining relies
// on.
pub data Modifier { from: Amount, per: Positive }

pub fn Modifier.of(self, total: Int) -> Int {
  claim result * @per <= total - @from < (result + 1) * @per

  (total - @from).floor_div(@per)
}

// The bonuses to one number, by their type.
pub type Pools { pub readonly list: List<Pool> = [] }
  // No type has two pools, or the largest bonus in each would count.
  claim every at, pool in @list {
    every other in @list[..at] { other.type_name != pool.type_name }
  }

// All the bonuses of one type to one number. Those with no type stack.
pub data Pool { type_name: Text?, stacks: Bool, bonuses: List<Bonus> = [] }

pub data Bonus { source: AbilityId, when: Schedule, amount: Positive }

// `empty` is a pool of the bonus's type, for when it's the first of that type.
pub fn Pools.add(edit self, empty: Pool, bonus: Bonus) {
  // The bonus joins the others of its type, and nothing else changes.
  claim if (old @list).find_where(pool => pool.type_name == empty.type_name) is some(at) {
    @list == (old @list).with_item_at(at, Pool {
      ..(old @list)[at],
      bonuses: (old @list)[at].bonuses + [bonus],
    })
  } else {
    @list == old @list + [Pool { ..empty, bonuses: [bonus] }]
  }

  if @list.find_where(pool => pool.type_name == empty.type_name) is some(at) {
    @list[at].bonuses.push(bonus)
  } else {
    @list.push(Pool { ..empty, bonuses: [bonus] })
  }
}

// A ruleset with only what's built in: the level, and a group for each kind of ability.
pub fn Ruleset.new(game: Text) -> Ruleset {
  var rules = Ruleset { game, abilities: [Ability { name: "level", kind: :level }] }
  rules.ability_ids["level"] = rules.level()
  for kind in declared_kinds { rules.group_names[kind.name] = kind.name }
  rules
}

// The ability whose ranks are the character's levels, which `Ruleset.new` puts first.
pub fn Ruleset.level(self) -> AbilityId { AbilityId.at(@abilities, 0) }

pub fn Ruleset.find(self, name: Str) -> AbilityId? { @ability_ids.get(source.key(name)) }

// A skill isn't a stat.
pub fn Ruleset.find_stat(self, name: Str) -> NumberId? {
  id = try @number_ids.get(source.key(name))
  if (try @numbers.get(Int(id))).skill is none { id } else { none }
}

// None if there's no limit.
pub fn Ability.highest_rank(self) -> Positive? {
  if @max is none and @kind == :talent { 1 } else { @max }
}

// Whether a rule of this ability with that schedule can ever apply.
pub fn Ability.can_reach(self, when: Schedule) -> Bool {
  claim result == any rank: Int { when.includes(rank) and rank <= (@highest_rank() else rank) }

  when.first_rank() is some(first) and first <= (@highest_rank() else first)
}

// Levels and classes come with a `level` line of the history, and can't be picked or retrained.
pub fn Ability.is_pickable(self) -> Bool { @kind is :skill | :talent }
