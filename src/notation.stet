// Reads a ruleset. README.md describes the notation, and src/validation.stet has the checks that
// span several lines.
import ./ruleset {
  Ability, AbilityId, Bonus, Gain, Kind, Modifier, Need, Number, NumberId, Offer, Pool, Ruleset,
  Slot, Test, declared_kinds,
}
import ./schedule { Schedule }
import ./source { Amount, Line, SyntaxError }
import ./validation { Mentions, ScheduledRule }

// What the indented lines under a heading apply to. A group is spelled as that heading has it.
type Subject = nothing | stat(NumberId) | ability(AbilityId) | group(Text)

// `rules` has the indented lines under `heading`.
data Section { heading: Line, subject: Subject, rules: [Line] }

// Names are kept by `source.key`.
type Builder {
  rules: Ruleset,
  members: Map<Text, List<AbilityId>> = Map(),
  bonus_types: Map<Text, Pool> = Map(),  // an empty pool of each
  added_stats: Set<NumberId> = Set(),
  mentions: Mentions = Mentions {},
}

// The first error wins. The steps below look for errors in turn, each from the top of the file.
pub fn parse(text: Str) -> Ruleset {
  lines = source.lines(text)
  title = lines.first() else fail SyntaxError { line: 1, message: "expected `game`" }
  var builder = Builder { rules: Ruleset(read_title(title)) }

  // All the headings are read first, so a rule can name something that's declared further down.
  sections = builder.read_headings(lines)
  for section in sections { builder.read_section(section) }

  validation.check_costs(builder.rules, builder.mentions)
  validation.check_groups_are_named(builder.rules, builder.mentions)
  validation.check_rules_can_apply(builder.rules, builder.mentions)
  builder.rules
}

fn read_title(title: Line) -> Text {
  var line = copy title
  line.keyword("game")
  game = line.rest()
  if game.is_empty() { fail line.expected("the game's name") }
  game
}

// The first section is the title's.
fn Builder.read_headings(edit self, lines: [Line]) -> List<Section> {
  from lines

  var sections = List<Section>(), rest = lines
  while rest is [heading, ..] {
    subject = if sections.is_empty() {
      Subject.nothing
    } else {
      var line = copy heading
      declared = @read_heading(edit line)
      line.end()
      declared
    }

    below = rest[1..]
    count = below.find_where(line => not line.is_indented) else below.size
    sections.push(Section { heading, subject, rules: below[..count] })
    rest = below[count..]
  }

  sections
}

fn Builder.read_heading(edit self, edit line: Line) -> Subject {
  if line.eat("levels") { return :ability(@rules.level()) }
  if line.eat("all") { return :group(@read_group(edit line, "a group")) }
  for kind in declared_kinds {
    if line.eat(kind.name) { return :ability(@declare(edit line, kind)) }
  }

  if line.eat("stat") { return :stat(@declare_stat(edit line)) }
  if line.eat("bonus") {
    @declare_bonus_type(edit line)
  } else if line.eat("points") {
    @declare_points(edit line)
  } else {
    fail line.expected("`levels`, `class`, `skill`, `talent`, `all`, `stat`, `bonus` or `points`")
  }

  :nothing
}

fn Builder.declare_points(edit self, edit line: Line) {
  if @mentions.points_line is not none { fail line.error("the game already has `points`") }
  @rules.points = line.amount()
  @mentions.points_line = line.number
}

fn Builder.declare_stat(edit self, edit line: Line) -> NumberId {
  name = line.name("the stat's name")
  @check_is_new(line, name)
  @add_number(Number { name, base: if line.eat("base") { line.amount() } else { 0 } })
}

fn Builder.declare_bonus_type(edit self, edit line: Line) {
  name = line.name("the type of bonus")
  key = source.key(name)
  if @bonus_types.has(key) or key == "to" { fail line.error("the name {name} is already taken") }
  stacks = line.eat("stacks")
  if not stacks and not line.eat("largest") { fail line.expected("`stacks` or `largest`") }
  @bonus_types[key] = Pool { type_name: name, stacks }
}

fn Builder.declare(edit self, edit line: Line, kind: Kind) -> AbilityId {
  name = line.name("the {kind.name}'s name")
  var groups: List<Text> = [kind.name]
  if line.eat_symbol(":") {
    for group in line.names("a group") {
      key = source.key(group)
      if Kind.from_name(key) is not none or key == "retraining" {
        fail line.error("`{group}` is built in, so it can't name a group")
      }

      groups.push_unique(key)
      if not @mentions.group_lines.has(key) {
        @mentions.group_lines[key] = line.number
        @rules.group_names[key] = group
      }
    }
  }

  id = @add_ability(line, Ability { name, kind, groups })
  if kind == :skill { _ = @add_number(Number { name, skill: id }) }
  id
}

fn Builder.add_number(edit self, number: Number) -> NumberId {
  @rules.numbers.push(number)
  id = NumberId.at(@rules.numbers, @rules.numbers.size - 1)
  @rules.number_ids[source.key(number.name)] = id
  id
}

fn Builder.add_ability(edit self, line: Line, ability: Ability) -> AbilityId {
  @check_is_new(line, ability.name)
  @rules.abilities.push(ability)
  id = AbilityId.at(@rules.abilities, @rules.abilities.size - 1)
  @rules.ability_ids[source.key(ability.name)] = id
  for group in ability.groups { @members.get_or_insert(group, []).push(id) }
  id
}

fn Builder.check_is_new(self, line: Line, name: Str) {
  key = source.key(name)
  if @rules.ability_ids.has(key) or @rules.number_ids.has(key) {
    fail line.error("the name {name} is already taken")
  }
}

fn Builder.ability_named(self, line: Line, name: Str) -> AbilityId {
  @rules.find(name) else fail line.error("no class, skill or talent is named {name}")
}

fn Builder.number_named(self, line: Line, name: Str) -> NumberId {
  @rules.number_ids.get(source.key(name)) else fail line.error("no stat or skill is named {name}")
}

fn Builder.members_of(self, line: Line, group: Str) -> List<AbilityId> {
  @members.get(source.key(group)) else fail line.error("nothing is in the group {@spelling(group)}")
}

// A group that nothing is in stays as it was written.
fn Builder.spelling(self, group: Str) -> Text {
  @rules.group_names.get(source.key(group)) else group
}

fn Builder.read_section(edit self, section: Section) {
  match section.subject {
    :nothing => if section.rules.first() is some(line) {
      fail line.error("this line is indented, but isn't under anything that has rules")
    }
    :stat(id) => @read_stat_rules(id, section.rules)
    :ability(id) => @read_rules([id], section.rules)
    :group(group) =>
      @read_rules(@members_of(section.heading, group), section.rules, @spelling(group))
  }
}

// A cap that's too low is found as soon as it can be, ahead of any error in a later line.
fn Builder.read_stat_rules(edit self, id: NumberId, lines: [Line]) {
  for line in lines {
    var rule = copy line
    @read_stat_rule(id, edit rule)
    rule.end()
    validation.check_cap(@rules, @mentions, id)
  }
}

fn Builder.read_stat_rule(edit self, id: NumberId, edit line: Line) {
  if line.eat("adds") { return @read_adds(id, edit line) }
  if line.eat("costs") { return @read_costs(id, edit line) }
  if line.eat("cap") { return @read_cap(id, edit line) }
  edit stat = @rules.numbers[id]
  if line.eat("starts") { return read_starts(edit stat, edit line) }
  if line.eat("modifier") { return read_modifier(edit stat, edit line) }
  fail line.expected("`adds`, `starts`, `costs`, `modifier` or `cap`")
}

fn read_starts(edit stat: Number, edit line: Line) {
  if stat.highest_start is not none { fail line.error("{stat.name} already has a `starts`") }
  line.keyword("up")
  line.keyword("to")
  highest = line.amount()
  if highest <= stat.base {
    fail line.error("`starts` has to go above the base of {stat.base}")
  }

  stat.highest_start = highest
}

fn Builder.read_costs(edit self, id: NumberId, edit line: Line) {
  edit stat = @rules.numbers[id]
  if stat.costs is not none { fail line.error("{stat.name} already has `costs`") }
  var costs: List<Amount> = [line.amount()]
  while line.eat_symbol(",") { costs.push(line.amount()) }
  stat.costs = costs
  @mentions.cost_lines[id] = line.number
}

fn read_modifier(edit stat: Number, edit line: Line) {
  if stat.modifier is not none { fail line.error("{stat.name} already has a `modifier`") }
  line.keyword("from")
  from = line.amount()
  line.keyword("per")
  stat.modifier = Modifier { from, per: line.positive() }
}

fn Builder.read_cap(edit self, id: NumberId, edit line: Line) {
  edit stat = @rules.numbers[id]
  if stat.cap is not none { fail line.error("{stat.name} already has a `cap`") }
  stat.cap = line.amount()
  @mentions.cap_lines[id] = line.number
}

// Gives each rule to each owner. `group` is that of an `all` heading.
fn Builder.read_rules(edit self, owners: [AbilityId], lines: [Line], group: Text? = none) {
  for line in lines {
    var rest = copy line
    written = schedule.parse(edit rest)
    for owner in owners {
      var rule = copy rest
      if written is some(when) {
        @read_ranked_rule(owner, when, edit rule)
      } else {
        @read_rule(owner, edit rule)
      }

      rule.end()
    }

    if written is some(when) {
      @mentions.scheduled_rules.push(ScheduledRule { line: line.number, when, owners, group })
    }
  }
}

// Reads a rule that has no schedule in front of it.
fn Builder.read_rule(edit self, owner: AbilityId, edit line: Line) {
  if line.eat("max") {
    edit ability = @rules.abilities[owner]
    if ability.max is not none { fail line.error("{ability.name} already has a `max`") }
    ability.max = line.positive()
    return
  }

  if line.eat("adds") {
    ability = @rules.abilities[owner]
    if ability.kind != :skill { fail line.error("only stats and skills can add a stat") }
    return @read_adds(@number_named(line, ability.name), edit line)
  }

  if line.eat("permanent") {
    @rules.abilities[owner].is_permanent = true
    return
  }

  if line.eat("excludes") { return @read_exclusions(owner, edit line) }
  @read_ranked_rule(owner, schedule.every_rank, edit line)
}

// Reads a rule that applies rank by rank.
fn Builder.read_ranked_rule(edit self, owner: AbilityId, when: Schedule, edit line: Line) {
  if line.eat("allows") {
    @read_offer(owner, when, edit line)
  } else if line.eat("gives") {
    @read_bonus(owner, when, edit line)
  } else if line.eat("needs") {
    @read_need(owner, when, edit line)
  } else {
    fail line.expected("a rule, such as `needs`, `gives` or `allows`")
  }
}

// Nothing excludes itself, so one line under `all` can make a whole group exclusive.
fn Builder.read_exclusions(edit self, owner: AbilityId, edit line: Line) {
  for name in line.names("a class, a skill or a talent") {
    other = @ability_named(line, name)
    if owner == @rules.level() or other == @rules.level() {
      fail line.error("levels can't be excluded")
    }

    if other == owner { continue }
    @rules.abilities[owner].excludes.push_unique(other)
    @rules.abilities[other].excludes.push_unique(owner)
  }
}

fn Builder.read_need(edit self, owner: AbilityId, when: Schedule, edit line: Line) {
  if owner == @rules.level() { fail line.error("levels can't have prerequisites") }
  var options: List<Test> = [@read_test(edit line)]
  while line.eat("or") { options.push(@read_test(edit line)) }
  @rules.abilities[owner].needs.push(Need { when, options })
}

// Reads `Cleave`, `Warden 3` or `Might >= 3`.
fn Builder.read_test(self, edit line: Line) -> Test {
  name = line.name("a prerequisite")
  if line.eat_symbol(">=") {
    // Only stats and skills have totals, so for anything else this can only mean its ranks.
    if @rules.find(name) is some(id) and @rules.abilities[id].kind != :skill {
      return :ranks(Gain { ability: id, rank: line.positive() })
    }

    return :total(@number_named(line, name), line.positive())
  }

  if @rules.find(name) is none and @rules.number_ids.has(source.key(name)) {
    fail line.expected("`>=` after the stat {name}")
  }

  ability = @ability_named(line, name)
  :ranks(Gain { ability, rank: if line.is_at_digit() { line.positive() } else { 1 } })
}

// Stats are added one deep, so no number can depend on itself.
fn Builder.read_adds(edit self, target: NumberId, edit line: Line) {
  for name in line.names("a stat") {
    added = @number_named(line, name)
    if @rules.numbers[added].skill is not none {
      fail line.error("{name} is a skill, and only a stat can be added")
    }

    @added_stats.add(added)
    if @added_stats.has(target) or not @rules.numbers[added].adds.is_empty() {
      fail line.error("a stat that's added to another number can't add one itself")
    }

    edit number = @rules.numbers[target]
    if number.adds.has(added) { fail line.error("{number.name} already adds {name}") }
    number.adds.push(added)
  }
}

fn Builder.read_bonus(edit self, owner: AbilityId, when: Schedule, edit line: Line) {
  line.symbol("+")
  bonus = Bonus { source: owner, when, amount: line.positive() }
  empty_pool = @read_bonus_type(edit line)
  var targets = Set<NumberId>()
  for name in line.names("a stat or a skill") {
    target = @number_named(line, name)
    if not targets.add(target) { fail line.error("{name} is listed twice") }
    @rules.numbers[target].pools.add(empty_pool, bonus)
  }
}

// Reads `to`, or a type and then `to`.
fn Builder.read_bonus_type(self, edit line: Line) -> Pool {
  if line.eat("to") { return Pool { type_name: none, stacks: true } }
  name = line.name("`to` or a type of bonus")
  pool = @bonus_types.get(source.key(name))
    else fail line.error("expected `to` or a type of bonus, but no `bonus` line declares {name}")
  line.keyword("to")
  pool
}

fn Builder.read_offer(edit self, owner: AbilityId, when: Schedule, edit line: Line) {
  if @rules.abilities[owner].is_pickable() {
    fail line.error("only `levels` and classes can allow picks and retraining")
  }

  count = line.positive()
  slot = @read_slot(edit line)
  @rules.abilities[owner].offers.push(Offer { when, count, slot })
}

fn Builder.read_slot(edit self, edit line: Line) -> Slot {
  if line.eat("retraining") { return :retraining }
  group = @read_group(edit line, "a group or `retraining`")
  if not @members_of(line, group).any(id => @rules.abilities[id].is_pickable()) {
    fail line.error("the group {@spelling(group)} has no skill or talent to pick")
  }

  :pick(source.key(group))
}

// Reads the group of an `allows` or an `all`.
fn Builder.read_group(edit self, edit line: Line, what: Str) -> Text {
  group = line.name(what)
  @mentions.named_groups.add(source.key(group))
  group
}
