// Reads a ruleset. README.md describes the notation.
import ./ruleset { Ability, AbilityId, Kind, Offer, Ruleset, Slot }
import ./schedule { Schedule }
import ./source { Line, SyntaxError }

// What the indented lines under a heading apply to.
type Subject = nothing | ability(AbilityId) | group(Text)

type Builder { rules: Ruleset, members: Map<Text, List<AbilityId>> = Map() }

// All the headings are read first, so a rule can name something that's declared further down.
pub fn parse(text: Str) -> Ruleset {
  var lines = source.lines(text)
  if lines.is_empty() { fail SyntaxError { line: 1, message: "expected `game`" } }
  var title = lines.remove(0)
  title.keyword("game")
  game = title.rest()
  if game.is_empty() { fail title.expected("the game's name") }

  var builder = Builder { rules: Ruleset { game, abilities: [], ability_ids: Map() } }
  _ = builder.add_ability(title, Ability { name: "level", kind: :level })
  var subjects = List<Subject>(), current = Subject.nothing
  for edit line in lines {
    if not line.is_indented {
      current = builder.read_heading(edit line)
      line.end()
    }

    subjects.push(current)
  }

  for index, line in lines { builder.read_for(subjects[index], line) }
  builder.rules
}

fn Builder.read_heading(edit self, edit line: Line) -> Subject {
  if line.eat("levels") { return :ability(@rules.level()) }
  if line.eat("all") { return :group(source.key(line.name("a group"))) }
  for kind in [Kind.class, Kind.skill, Kind.talent] {
    if line.eat(kind.name) { return :ability(@declare(edit line, kind)) }
  }

  fail line.expected("`levels`, `class`, `skill`, `talent` or `all`")
}

fn Builder.declare(edit self, edit line: Line, kind: Kind) -> AbilityId {
  name = line.name("the {kind.name}'s name")
  var groups: List<Text> = [kind.name]
  if line.eat_symbol(":") {
    for group in line.names("a group") {
      key = source.key(group)
      if Kind.from_name(key) is not none or key == "retraining" {
        fail line.error("`{group}` is built in, so it can't name a group")
      }

      groups.push_unique(key)
    }
  }

  @add_ability(line, Ability { name, kind, groups })
}

fn Builder.add_ability(edit self, line: Line, ability: Ability) -> AbilityId {
  @check_is_new(line, ability.name)
  @rules.abilities.push(ability)
  id = AbilityId.at(@rules.abilities, @rules.abilities.size - 1)
  @rules.ability_ids[source.key(ability.name)] = id
  for group in ability.groups { @members.get_or_insert(group, []).push(id) }
  id
}

fn Builder.check_is_new(self, line: Line, name: Str) {
  if @rules.find(name) is not none { fail line.error("the name {name} is already taken") }
}

fn Builder.members_of(self, line: Line, group: Str) -> List<AbilityId> {
  @members.get(group) else fail line.error("nothing is in the group {group}")
}

// Applies an indented line to everything that its heading names. A heading is already at its end,
// and comes here so that a misspelled group is refused even if no lines follow it.
fn Builder.read_for(edit self, subject: Subject, line: Line) {
  owners: List<AbilityId> = match subject {
    :nothing => []
    :ability(id) => [id]
    :group(group) => @members_of(line, group)
  }

  if not line.is_indented { return }
  if subject is :nothing {
    fail line.error("this line is indented, but isn't under anything that has rules")
  }

  for owner in owners {
    var rule = copy line
    @read_rule(owner, edit rule)
    rule.end()
  }
}

fn Builder.read_rule(edit self, owner: AbilityId, edit line: Line) {
  if line.eat("max") {
    edit ability = @rules.abilities[owner]
    if ability.max is not none { fail line.error("{ability.name} already has a `max`") }
    ability.max = line.positive()
    return
  }

  when = schedule.parse(edit line)
  if line.eat("allows") {
    @read_offer(owner, when, edit line)
  } else {
    fail line.expected("`allows`")
  }
}

fn Builder.read_offer(edit self, owner: AbilityId, when: Schedule, edit line: Line) {
  if @rules.abilities[owner].is_pickable() {
    fail line.error("only `levels` and classes can allow picks and retraining")
  }

  count = line.positive()
  slot = @read_slot(edit line)
  @rules.abilities[owner].offers.push(Offer { when, count, slot })
}

fn Builder.read_slot(self, edit line: Line) -> Slot {
  if line.eat("retraining") { return :retraining }
  group = source.key(line.name("a group or `retraining`"))
  if not @members_of(line, group).any(id => @rules.abilities[id].is_pickable()) {
    fail line.error("the group {group} has no skill or talent to pick")
  }

  :pick(group)
}
