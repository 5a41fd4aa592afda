// Describes the replay of a whole history as one line after another, for claims. None of this runs.
part of replay

// The replay up to some line. `log` leaves out the notes on unspent picks, which wait for the end
// of a level. `is_legal` comes from src/legality.stet, and not from the log.
pub spec data Story { character: Character, budget: Budget, log: List<Event>, is_legal: Bool }

data Step { character: Character, budget: Budget, log: List<Event> }

// A spec function can't call code that has a `proved require`, so this type carries the condition.
type Sound { rules: Ruleset, character: Character, budget: Budget }
  claim @character.is_sound(@rules) and @budget.is_sound(@rules)

// A claim can't make a call that edits its argument, so these two make theirs on a copy.
fn Sound.level_step(self, line: Int, class: Str) -> Step? {
  var character = copy @character
  begun = character.begin_level(@rules, line, class)
  Step { character, budget: begun.budget, log: begun.log }
}

fn Sound.choice_step(self, choice: Choice) -> Step? {
  var character = copy @character, budget = copy @budget
  log = character.choose(@rules, choice, edit budget)
  Step { character, budget, log }
}

// One level, as far as these choices go. Each is judged by the story before it, and nothing else.
pub spec fn level_story(
  rules: Ruleset,
  start: Character,
  line: Int,
  class: Str,
  choices: [Choice],
) -> Story? {
  if not start.is_sound(rules) { return none }
  choice = choices.last() else {
    first = try Sound { rules, character: start, budget: Budget.empty() }.level_step(line, class)
    is_legal = legality.may_begin_level(rules, start.sheet, class)
    return Story { character: first.character, budget: first.budget, log: first.log, is_legal }
  }

  before = try level_story(rules, start, line, class, choices[..choices.size - 1])
  if not (before.character.is_sound(rules) and before.budget.is_sound(rules)) { return none }
  step = try Sound { rules, character: before.character, budget: before.budget }.choice_step(choice)
  Story {
    character: step.character,
    budget: step.budget,
    log: before.log + step.log,
    is_legal: before.is_legal
      and before.character.allows(rules, before.budget, choice)
      and not step.character.sheet.has_lost_any(before.character.sheet),
  }
}

pub spec fn history_story(rules: Ruleset, scores: Scores, levels: [Level]) -> Story? {
  level = levels.last() else return Story {
    character: Character.new(scores),
    budget: Budget.empty(),
    log: [],
    is_legal: true,
  }

  before = try history_story(rules, scores, levels[..levels.size - 1])
  story = try level_story(rules, before.character, level.line, level.class, level.choices)
  Story { ..story, log: before.log + story.log, is_legal: before.is_legal and story.is_legal }
}

// A history has no violation exactly when every level, class, pick and trade in it was legal when
// it was made, and no trade suspended anything.
pub proof fn violations_decide(rules: Ruleset, scores: Scores, levels: [Level]) {
  claim if history_story(rules, scores, levels) is some(story) {
    story.is_legal == not story.log.any(event => event.is_violation())
  }

  level = levels.last() else return
  violations_decide(rules, scores, levels[..levels.size - 1])
  before = history_story(rules, scores, levels[..levels.size - 1]) else return
  level_violations_decide(rules, before.character, level.line, level.class, level.choices)
}

proof fn level_violations_decide(
  rules: Ruleset,
  start: Character,
  line: Int,
  class: Str,
  choices: [Choice],
) {
  claim if level_story(rules, start, line, class, choices) is some(story) {
    story.is_legal == not story.log.any(event => event.is_violation())
  }

  if choices.size > 0 {
    level_violations_decide(rules, start, line, class, choices[..choices.size - 1])
  }
}

// The whole replay uses the scores that it began with.
pub proof fn scores_stand(rules: Ruleset, scores: Scores, levels: [Level]) {
  claim if history_story(rules, scores, levels) is some(story) {
    identical(story.character.sheet.scores, scores)
  }

  level = levels.last() else return
  scores_stand(rules, scores, levels[..levels.size - 1])
  before = history_story(rules, scores, levels[..levels.size - 1]) else return
  level_keeps_scores(rules, before.character, level.line, level.class, level.choices)
}

proof fn level_keeps_scores(
  rules: Ruleset,
  start: Character,
  line: Int,
  class: Str,
  choices: [Choice],
) {
  claim if level_story(rules, start, line, class, choices) is some(story) {
    identical(story.character.sheet.scores, start.sheet.scores)
  }

  if choices.size > 0 {
    level_keeps_scores(rules, start, line, class, choices[..choices.size - 1])
  }
}

// Adding to a history, whether choices to its last level or more levels, leaves every event of its
// earlier lines as it was. So nothing later excuses a violation.
pub proof fn earlier_lines_stand(
  rules: Ruleset,
  scores: Scores,
  levels: [Level],
  last: Level,
  extended: Level,
  more_levels: [Level],
) {
  require extended.line == last.line, extended.class == last.class
  require last.choices.is_prefix_of(extended.choices)
  claim if history_story(rules, scores, levels + [extended] + more_levels) is some(longer) {
    history_story(rules, scores, levels + [last]) is some(shorter)
      and shorter.log.is_prefix_of(longer.log)
      and (shorter.is_legal or not longer.is_legal)
  }

  earlier_levels_stand(rules, scores, levels + [extended], more_levels)
  before = history_story(rules, scores, levels) else return
  more_choices = extended.choices[last.choices.size..]
  prove extended.choices == last.choices + more_choices
  earlier_choices_stand(rules, before.character, last.line, last.class, last.choices, more_choices)
}

spec fn goes_on_from(longer: Story?, shorter: Story?) -> Bool {
  whole = longer else return true
  shorter is some(start)
    and start.log.is_prefix_of(whole.log)
    and (start.is_legal or not whole.is_legal)
}

proof fn earlier_levels_stand(rules: Ruleset, scores: Scores, levels: [Level], more: [Level]) {
  claim goes_on_from(
    history_story(rules, scores, levels + more),
    history_story(rules, scores, levels),
  )

  if more.size > 0 {
    earlier_levels_stand(rules, scores, levels, more[..more.size - 1])
  }
}

proof fn earlier_choices_stand(
  rules: Ruleset,
  start: Character,
  line: Int,
  class: Str,
  choices: [Choice],
  more: [Choice],
) {
  claim goes_on_from(
    level_story(rules, start, line, class, choices + more),
    level_story(rules, start, line, class, choices),
  )

  if more.size > 0 {
    earlier_choices_stand(rules, start, line, class, choices, more[..more.size - 1])
  }
}

// An organizer is never told that a character is legal while it holds something that it shouldn't:
// a suspended rank, one without its prerequisites, one above a maximum, or two that clash.
pub proof fn legal_characters_are_whole(rules: Ruleset, scores: Scores, levels: [Level]) {
  claim if history_story(rules, scores, levels) is some(story) and story.is_legal {
    story.character.sheet.is_all_active()
      and legality.is_within_limits(rules, story.character.sheet.held)
      and every holding in story.character.sheet.held {
        prerequisites.has_prerequisites(rules, scores, story.character.sheet.active, holding)
      }
  }

  scores_stand(rules, scores, levels)
  level = levels.last() else return
  legal_characters_are_whole(rules, scores, levels[..levels.size - 1])
  before = history_story(rules, scores, levels[..levels.size - 1]) else return
  legal_levels_suspend_nothing(rules, before.character, level.line, level.class, level.choices)
}

proof fn legal_levels_suspend_nothing(
  rules: Ruleset,
  start: Character,
  line: Int,
  class: Str,
  choices: [Choice],
) {
  claim if level_story(rules, start, line, class, choices) is some(story) {
    story.character.is_sound(rules)
      and if start.sheet.is_all_active() and story.is_legal {
        story.character.sheet.is_all_active()
      }
  }

  if choices.size > 0 {
    legal_levels_suspend_nothing(rules, start, line, class, choices[..choices.size - 1])
  }
}
