// Works out a character's stats and skills, and says where each point came from.
import ./ranks { Ranks }
import ./ruleset { AbilityId, Bonus, Number, NumberId, Pool, Ruleset }

// A number's parts. Those in `counted` add up to `total`.
pub data Breakdown { total: Int, counted: List<Part>, outdone: List<Outdone> }

pub data Part { amount: Int, origin: Origin }

pub type Origin = base | ranks | stat(NumberId) | bonus(Grant)

pub data Grant { source: AbilityId, type_name: Text?, each: Int, times: Int }

// A bonus that doesn't count, since `by` gives one of the same type that's at least as large.
pub data Outdone { part: Part, by: AbilityId }

// A bonus grows by its amount at each rank in its schedule.
fn size_of(bonus: Bonus, ranks: Ranks) -> Int {
  bonus.amount * bonus.when.count_to(ranks.of(bonus.source))
}

fn pool_total(pool: Pool, ranks: Ranks) -> Int {
  var sum = 0
  for bonus in pool.bonuses {
    size = size_of(bonus, ranks)
    sum = if pool.stacks { sum + size } else { max(sum, size) }
  }

  sum
}

fn skill_ranks(number: Number, ranks: Ranks) -> Size {
  if number.skill is some(skill) { ranks.of(skill) } else { 0 }
}

// All of a number but the stats that it adds.
fn own_total(number: Number, ranks: Ranks) -> Int {
  number.base + skill_ranks(number, ranks) + number.pools.sum(pool => pool_total(pool, ranks))
}

// No total is stored anywhere, so a bonus that was outdone counts again as soon as it's the
// largest.
pub fn total(rules: Ruleset, ranks: Ranks, id: NumberId) -> Int {
  number = rules.numbers[id]
  own_total(number, ranks) + number.adds.sum(added => own_total(rules.numbers[added], ranks))
}

pub fn explain(rules: Ruleset, ranks: Ranks, id: NumberId) -> Breakdown {
  number = rules.numbers[id]
  var counted = List<Part>(), outdone = List<Outdone>()
  add_part(edit counted, Part { amount: number.base, origin: :base })
  add_part(edit counted, Part { amount: skill_ranks(number, ranks), origin: :ranks })
  for added in number.adds {
    add_part(edit counted, Part {
      amount: own_total(rules.numbers[added], ranks),
      origin: :stat(added),
    })
  }

  for pool in number.pools { explain_pool(pool, ranks, edit counted, edit outdone) }
  Breakdown { total: total(rules, ranks, id), counted, outdone }
}

fn add_part(edit parts: List<Part>, take part: Part) {
  if part.amount != 0 { parts.push(part) }
}

fn explain_pool(pool: Pool, ranks: Ranks, edit counted: List<Part>, edit outdone: List<Outdone>) {
  if pool.stacks {
    for bonus in pool.bonuses { add_part(edit counted, part_for(pool, bonus, ranks)) }
    return
  }

  // In a tie, the first in the ruleset counts.
  largest = pool_total(pool, ranks)
  winner = pool.bonuses.find_where(bonus => size_of(bonus, ranks) == largest) else return
  add_part(edit counted, part_for(pool, pool.bonuses[winner], ranks))
  for index, bonus in pool.bonuses {
    if index != winner and size_of(bonus, ranks) > 0 {
      outdone.push(Outdone { part: part_for(pool, bonus, ranks), by: pool.bonuses[winner].source })
    }
  }
}

fn part_for(pool: Pool, bonus: Bonus, ranks: Ranks) -> Part {
  times = bonus.when.count_to(ranks.of(bonus.source))
  grant = Grant { source: bonus.source, type_name: pool.type_name, each: bonus.amount, times }
  Part { amount: size_of(bonus, ranks), origin: :bonus(grant) }
}
