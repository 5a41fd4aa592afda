// The checks on a ruleset that weigh one of its lines against others, which may come later.
import ./ruleset { AbilityId, Number, NumberId, Ruleset }
import ./schedule { Schedule }
import ./source { SyntaxError }

// What these checks need to know of the text, which a Ruleset doesn't keep. Groups are kept by
// `source.key`.
pub data Mentions {
  points_line: Int? = none,
  cost_lines: Map<NumberId, Int> = Map(),
  cap_lines: Map<NumberId, Int> = Map(),
  group_lines: Map<Text, Int> = Map(),  // where each is first listed, unless it's built in
  named_groups: Set<Text> = Set(),      // by an `allows` or an `all`
  scheduled_rules: List<ScheduledRule> = [],
}

// A line that begins with a schedule. Under `all`, its owners are the members of `group`.
pub data ScheduledRule { line: Int, when: Schedule, owners: List<AbilityId>, group: Text? }

// The `cap` line is the one at fault, even if the `starts` comes after it.
pub fn check_cap(rules: Ruleset, mentions: Mentions, id: NumberId) {
  stat = rules.numbers[id]
  cap = stat.cap else return
  line = mentions.cap_lines.get(id) else panic("a cap that was read has a line")
  if cap < stat.base {
    fail SyntaxError { line, message: "`cap` can't be below the base of {stat.base}" }
  }

  if stat.highest_start is some(highest) and cap < highest {
    fail SyntaxError { line, message: "`cap` can't be below the highest start of {highest}" }
  }
}

// Every score that can be bought has a price, and there are points just if something has one.
pub fn check_costs(rules: Ruleset, mentions: Mentions) {
  if mentions.points_line is some(line) and mentions.cost_lines.is_empty() {
    fail SyntaxError { line, message: "no stat has `costs` to spend these points on" }
  }

  for id, line in mentions.cost_lines {
    if fault_in_costs(rules, rules.numbers[id]) is some(message) {
      fail SyntaxError { line, message }
    }
  }
}

fn fault_in_costs(rules: Ruleset, stat: Number) -> Text? {
  costs = try stat.costs
  highest = stat.highest_start else return "{stat.name} has `costs`, but no `starts`"
  if rules.points is none {
    return "{stat.name} has `costs`, but the game has no `points`"
  }

  due = highest - stat.base
  if costs.size == due { return none }
  "expected {due.with_noun("cost")}, one for each score above the base, but found {costs.size}"
}

// A group that no rule names is probably misspelled, and its members would miss the real one's
// rules.
pub fn check_groups_are_named(rules: Ruleset, mentions: Mentions) {
  for group, line in mentions.group_lines {
    if mentions.named_groups.has(group) { continue }
    name = rules.group_names.get(group) else panic("a listed group has a spelling")
    fail SyntaxError { line, message: "no `allows` line or `all` heading names the group {name}" }
  }
}

// `levels` is exempt, so that its `max` can be lowered to cap a campaign. A line with no schedule
// begins at rank 1, which every ability has.
pub fn check_rules_can_apply(rules: Ruleset, mentions: Mentions) {
  for rule in mentions.scheduled_rules {
    if rule.owners.has(rules.level()) { continue }
    if rule.owners.any(owner => rules.abilities[owner].can_reach(rule.when)) { continue }

    rank = rule.when.first_rank() else panic("a schedule that was read has a rank")
    lack = if rule.group is some(group) {
      "nothing in the group {group} has a rank {rank}"
    } else {
      "{rules.abilities[rule.owners[0]].name} has no rank {rank}"
    }

    fail SyntaxError {
      line: rule.line,
      message: "this rule can never apply: its numbers count the ability's own ranks, and {lack}",
    }
  }
}
