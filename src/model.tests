// A slow model of README.md's rules, which plays random games and writes the report that each
// should get. It calls none of the program's code.
import random
import ./games { Condition, Game, is_in, kind_of, names, number_names }

// `class` asks for the class rank that allowed its pick, if a class did.
pub data Held { ability: Int, rank: Int, group: Text, class: Condition? = none }

// One pick from a group, or one retraining.
pub data Ticket { slot: Text, class: Condition? }

pub data Model {
  game: Game,
  scores: Map<Text, Int> = Map(),  // those that were accepted
  level: Int = 0,
  held: List<Held> = [],
  allowed: List<Ticket> = [],  // by this level, and then by its class
  asked_for: List<Text> = [],
  has_class: Bool = false,  // whether this level's class was accepted
  history: List<Text> = ["character C"],
  report: Text = "",
  violation_count: Int = 0,
  summary: Text = "",  // what's listed under the verdict
}

fn ranks_among(held: [Held], ability: Int) -> Int { held.count(each => each.ability == ability) }

data Term { amount: Int, label: Text }
data Received { term: Term, giver: Text, type_name: Text }

// The terms that count toward a number, and a line for each bonus that doesn't.
data Sum { terms: List<Term>, left_out: List<Text> }

fn Sum.total(self) -> Int { @terms.sum(term => term.amount) }

fn Sum.text(self) -> Text {
  if @terms.is_empty() { return "0" }
  signed = @terms.map(term => "{term.amount} {term.label}").join(" + ")
  "{@total()} = {signed.replace(" + -", " - ")}"
}

fn Model.bonuses(self, working: [Held], number: Str) -> List<Received> {
  var found = List<Received>()
  for (owner, rule) in @game.rules {
    if rule is :gives(when, gift) and gift.numbers.any(each => each == number) {
      times = working.count(each => each.ability == owner and when.covers(each.rank))
      if times == 0 { continue }
      var notes = List<Text>(), label = copy names[owner]
      if gift.type_name != "" { notes.push(gift.type_name) }
      if times > 1 { notes.push("{times} x {gift.amount}") }
      if not notes.is_empty() { label.add(" ({notes.join(", ")})") }
      term = Term { amount: gift.amount * times, label }
      found.push(Received { term, giver: names[owner], type_name: gift.type_name })
    }
  }

  found
}

// The largest whole number that's at most (total - from) / per.
fn modifier_of(total: Int, from: Int, per: Int) -> Int {
  var modifier = total.abs()
  while from + modifier * per > total { modifier -= 1 }
  modifier
}

fn Model.added_term(self, working: [Held], stat: Str) -> Term {
  total = @sum(working, stat).total()
  (from, per) = @game.stat(stat)?.modifier else return Term { amount: total, label: stat }
  Term { amount: modifier_of(total, from, per), label: "{stat} (modifier of {total})" }
}

fn Model.sum(self, working: [Held], number: Str) -> Sum {
  ranks = working.count(each => names[each.ability] == number)
  var terms = List<Term>(), left_out = List<Text>(), largest = Map<Text, Received>()
  terms.push(Term { amount: ranks, label: if ranks == 1 { "rank" } else { "ranks" } })
  if @scores.get(number) is some(score) {
    terms.push(Term { amount: score, label: "start" })
  } else if @game.stat(number) is some(stat) {
    terms.push(Term { amount: stat.base, label: "base" })
  }

  if number == "N1" or number == "S3" { terms.push(@added_term(working, "N0")) }

  // The sort is stable, so in a tie the first in the ruleset wins.
  for bonus in @bonuses(working, number).sorted_by(each => -each.term.amount) {
    if largest.get(bonus.type_name) is some(winner) {
      left_out.push(
        "not counted: {bonus.term.amount} {bonus.term.label}, which doesn't stack with {winner.giver}"
      )
      continue
    }

    terms.push(bonus.term)
    if bonus.type_name == "armor" or bonus.type_name == "luck" { largest[bonus.type_name] = bonus }
  }

  all_told = terms.sum(term => term.amount)
  if @game.stat(number)?.cap is some(cap) and all_told > cap {
    terms.push(Term { amount: cap - all_told, label: "over the cap" })
  }

  Sum { terms: terms.filter(term => term.amount != 0), left_out }
}

fn Model.meets(self, working: [Held], condition: Condition) -> Bool {
  match condition {
    :has(other, rank) => ranks_among(working, other) >= rank
    :reaches(number, least) => @sum(working, number).total() >= least
  }
}

data Failed { wanted: Held, options: List<Condition> }

// What the report says after "needs".
fn Model.wording(self, options: [Condition]) -> Text {
  written = options.map(option => match option {
    :has(other, rank) => @title(other, rank)
    :reaches(number, least) => "{number} >= {least}"
  })

  written.join(" or ")
}

// Two prerequisites of an ability are the same if they're worded alike.
fn Model.without_repeats(self, needs: [Failed]) -> List<Failed> {
  var seen = Set<(Int, Text)>()
  needs.filter(failed => seen.add((failed.wanted.ability, @wording(failed.options))))
}

fn Model.failed_needs(self, working: [Held], wanted: Held) -> List<Failed> {
  var failed = List<Failed>()
  for (owner, rule) in @game.rules {
    if owner == wanted.ability and rule is :needs(when, options) and when.covers(wanted.rank) {
      if not options.any(option => @meets(working, option)) {
        failed.push(Failed { wanted, options })
      }
    }
  }

  if wanted.class is some(class) and not @meets(working, class) {
    failed.push(Failed { wanted, options: [class] })
  }

  @without_repeats(failed)
}

// Every prerequisite of a held rank that isn't met, each with the lowest rank that needs it.
fn Model.all_failed_needs(self) -> List<Failed> {
  working = @working()
  @without_repeats(@held.flat_map(each => @failed_needs(working, each)))
}

fn Model.qualifies(self, working: [Held], wanted: Held) -> Bool {
  ranks_among(working, wanted.ability) >= wanted.rank - 1
    and @failed_needs(working, wanted).is_empty()
}

// What could be earned from nothing, in as many rounds as it takes.
fn Model.working(self) -> List<Held> {
  var working = List<Held>()
  loop {
    next = @held.filter(each => not working.has(each) and @qualifies(working, each))
    if next.is_empty() { return working }
    working += next
  }
}

fn Model.clashes(self, ability: Int, other: Int) -> Bool {
  ability != other
    and (@game.rules.has((ability, :excludes(other)))
      or @game.rules.has((other, :excludes(ability))))
}

fn is_pickable(ability: Int) -> Bool { is_in(ability, "skill") or is_in(ability, "talent") }

fn Model.next_rank(self, ability: Int, group: Str, class: Condition? = none) -> Held {
  Held { ability, rank: ranks_among(@held, ability) + 1, group, class }
}

// Why the character can't have this. Its group is that of a pick, or else `level` or `class`.
fn Model.objections(self, wanted: Held) -> List<Text> {
  (ability, name, working) = (wanted.ability, names[wanted.ability], @working())
  var found = List<Text>()
  if wanted.group == "class" and not is_in(ability, "class") { return ["{name} isn't a class"] }
  if wanted.group != "class" and wanted.group != "level" {
    if not is_pickable(ability) {
      found.push("{name} isn't a skill or a talent")
    } else if not is_in(ability, wanted.group) {
      found.push("{name} isn't allowed for the {wanted.group} pick that would pay for it")
    }
  }

  if @game.highest_rank(ability) is some(highest) and wanted.rank > highest {
    found.push(
      if highest == 1 { "{name} can only be taken once" } else { "{name} can't go above {highest}" }
    )
  }

  if ranks_among(working, ability) < wanted.rank - 1 {
    found.push("{name} can't gain a rank while one is suspended")
  }

  for each in @held {
    if each.rank == 1 and @clashes(ability, each.ability) {
      found.push("{name} can't be combined with {names[each.ability]}")
    }
  }

  found + @unmet(working, working, wanted)
}

fn Model.say(edit self, headline: Str) { @report.add("  line {@history.size}: {headline}\n") }

fn Model.accuse(edit self, headline: Str, details: [Text]) {
  @say("VIOLATION: {headline}")
  @report.add(indented(details))
  @summarize(headline, details)
  @violation_count += 1
}

fn Model.note_loss(edit self, headline: Str, details: [Text]) {
  @say(headline)
  @report.add(indented(details))
  @summarize("note: {headline}", details)
}

fn Model.summarize(edit self, headline: Str, details: [Text]) {
  stage: Text = if @level == 0 { "start" } else { "level {@level}" }
  @summary.add("  {stage}, line {@history.size}: {headline}\n{indented(details)}")
}

fn Model.suspended(self) -> List<Held> {
  working = @working()
  @held.filter(each => not working.has(each))
}

fn Model.say_restored(edit self, suspended: [Held]) {
  working = @working()
  for each in suspended {
    if working.has(each) {
      @say("{@title(each.ability, each.rank)} has its prerequisites again, and is back in effect")
    }
  }
}

fn Model.price(self, name: Str, score: Int) -> Int? { (try @game.stat(name)).prices.get(score) }

fn Model.points_left(self) -> Int {
  (@game.points else 0) - @scores.map((name, score) => @price(name, score) else 0).sum()
}

fn points(count: Int) -> Text {
  if count == 1 { "1 point" } else { "{count} points" }
}

// Every reason against a score, in README.md's order.
fn Model.score_objections(self, name: Str, score: Int) -> List<Text> {
  stat = @game.stat(name) else return ["no stat is named {name}"]
  highest = stat.highest else return ["{name} isn't chosen at the start"]
  var found = List<Text>()
  if @scores.get(name) is some(earlier) { found.push("{name} was already started at {earlier}") }
  if score < stat.base or score > highest {
    found.push("{name} starts from {stat.base} to {highest}")
  }

  if @price(name, score) is some(price) and price > @points_left() {
    found.push("it costs {points(price)}, with {@points_left()} left")
  }

  found
}

fn Model.start(edit self, scores: [(Text, Int)]) {
  @history.push("start {scores.map(((name, score)) => "{name} {score}").join(", ")}")
  for (name, score) in scores {
    if @score_objections(name, score).first() is some(first) {
      @accuse("can't start {name} at {score}", [first])
      continue
    }

    @scores[name] = score
    paid: Text = if @price(name, score) is some(price) { " ({points(price)})" } else { "" }
    @say("started {name} at {score}{paid}")
  }
}

// Takes a level or a class, and the picks and retrainings that it allows.
fn Model.try_to_advance(edit self, wanted: Held, refusal: Str) -> Bool {
  objections = @objections(wanted)
  if not objections.is_empty() {
    @accuse(refusal, objections)
    return false
  }

  @held.push(wanted)
  class: Condition? = if wanted.group == "class" { :has(wanted.ability, wanted.rank) } else { none }
  for (owner, rule) in @game.rules {
    if owner == wanted.ability and rule is :allows(when, count, slot) and when.covers(wanted.rank) {
      @allowed += List.filled(count, Ticket { slot, class })
    }
  }

  true
}

fn Model.begin_level(edit self, class: Int) {
  @level += 1
  @history.push("level {@level} {names[class]}")
  @report.add("Level {@level}\n")
  @allowed = []
  @asked_for = []
  (suspended, wanted) = (@suspended(), @next_rank(class, "class"))
  @has_class = @try_to_advance(@next_rank(0, "level"), "can't advance to level {@level}")
    and @try_to_advance(wanted, "can't take a level of {names[class]}")
  if @has_class { @say("advanced to {@title(class, wanted.rank)}") }
  @say_restored(suspended)
}

fn slots(slot: Str, count: Int) -> Text {
  noun: Text = if slot == "retraining" { slot } else { "{slot} pick" }
  match count {
    0 => "no {noun}"
    1 => "1 {noun}"
    else => "{count} {noun}s"
  }
}

// What this level's next pick from `group` would need.
fn Model.class_of_next(self, group: Text) -> Condition? {
  tickets = @allowed.filter(ticket => ticket.slot == group)
  tickets.get(@asked_for.count(each => each == group))?.class
}

// Objects if the level has none of these left.
fn Model.spend(edit self, slot: Text) -> List<Text> {
  @asked_for.push(slot)
  allowed = @allowed.count(ticket => ticket.slot == slot)
  if @asked_for.count(each => each == slot) <= allowed { return [] }
  start = if @has_class { "this level allows" } else { "with no class gained, this level allows" }
  if allowed == 0 { return ["{start} {slots(slot, 0)}"] }
  ["{start} only {slots(slot, allowed)}, already spent"]
}

fn Model.pick(edit self, group: Text, ability: Int) {
  @history.push("pick {group}: {names[ability]}")
  (suspended, wanted) = (@suspended(), @next_rank(ability, group, @class_of_next(group)))
  objections = @spend(group) + @objections(wanted)
  if not objections.is_empty() {
    return @accuse("can't pick {names[ability]} ({group} pick)", objections)
  }

  @held.push(wanted)
  @say("picked {@title(ability, wanted.rank)} ({group} pick)")
  @say_restored(suspended)
}

fn Model.retrain(edit self, given_up: Int, replacement: Int) {
  name = names[given_up]
  trade = "retrain {name} to {names[replacement]}"
  @history.push(trade)
  var objections = @spend("retraining")
  if not is_pickable(given_up) {
    return @accuse("can't {trade}", objections + ["{name} isn't a skill or a talent"])
  }

  position = @held.find_last_where(each => each.ability == given_up)
    else return @accuse("can't {trade}", objections + ["the character doesn't have {name}"])
  var after = Model { game: @game, scores: @scores, held: @held }
  removed = after.held.remove(position)
  wanted = after.next_rank(replacement, removed.group, removed.class)
  objections += after.objections(wanted)
  if @game.rules.has((given_up, :permanent)) { objections.push("{name} is permanent") }
  if given_up == replacement {
    objections.push("a pick has to be traded for a different one")
  }

  if not after.qualifies(after.working(), wanted) {
    objections.push("a replacement is judged as if {name} were already given up")
  }

  if not objections.is_empty() { return @accuse("can't {trade}", objections) }

  (earlier, suspended) = (@working(), @suspended())
  @held = after.held + [wanted]
  @say("retrained {@title(given_up, removed.rank)} to {@title(replacement, wanted.rank)}")
  @report_losses(earlier, removed)
  @say_restored(suspended)
}

// Each prerequisite that the trade took away is named once, in a violation or else in a note.
fn Model.report_losses(edit self, earlier: [Held], removed: Held) {
  cause = "giving up {@title(removed.ability, removed.rank)}"
  var unsaid =
    @all_failed_needs().filter(failed => failed.options.any(option => @meets(earlier, option)))
  lost = @suspended().filter(each => earlier.has(each))
  for _, ranks in lost.group_by(each => each.ability) {
    var headline = "{cause} suspends {@title(ranks[0].ability, ranks[0].rank)}"
    if ranks.size > 1 { headline.add(" to {ranks[ranks.size - 1].rank}") }
    @accuse(headline, @unmet(earlier, @working(), ranks[0]))
    unsaid.retain(failed => failed.wanted != ranks[0])
  }

  for wanted, needs in unsaid.group_by(failed => failed.wanted) {
    title = @title(wanted.ability, wanted.rank)
    headline = "{cause} takes another prerequisite from {title}, which is suspended"
    @note_loss(headline, @explain(earlier, @working(), needs))
  }
}

fn Model.end_level(edit self, first_line: Int) {
  for slot, tickets in @allowed.group_by(ticket => ticket.slot) {
    left = tickets.size - @asked_for.count(each => each == slot)
    if left > 0 and slot != "retraining" {
      @report.add("  line {first_line}: left {slots(slot, left)} unspent\n")
    }
  }

  @report.add(@sheet())
}

pub fn Model.verdict(self) -> Text {
  if @violation_count == 0 { return "LEGAL: C follows the rules of G.\n{@summary}" }
  count = @violation_count.with_noun("violation", "violations")
  "ILLEGAL: C has {count} of the rules of G.\n{@summary}"
}

fn Model.title(self, ability: Int, rank: Int) -> Text {
  if @game.highest_rank(ability) == 1 and rank == 1 {
    names[ability]
  } else {
    "{names[ability]} {rank}"
  }
}

// The character as it's printed after a level.
fn Model.sheet(self) -> Text {
  working = @working()
  var text = ""
  for (label, kind) in [
    ("Classes:  ", "class"),
    ("Skills:   ", "skill"),
    ("Talents:  ", "talent"),
  ] {
    var titles = List<Text>()
    for ability in 0..names.size {
      rank = ranks_among(working, ability)
      if kind_of(ability) == kind and rank > 0 { titles.push(@title(ability, rank)) }
    }

    text.add("  {label} {if titles.is_empty() { "none" } else { titles.join(", ") }}\n")
  }

  suspended = @suspended()
  if not suspended.is_empty() {
    text.add("  Suspended: {suspended.map(each => @title(each.ability, each.rank)).join(", ")}\n")
  }

  text.add(indented(@explain(working, working, @all_failed_needs())))
  for number in number_names {
    sum = @sum(working, number)
    text.add("  {number}  {sum.text()}\n{indented(sum.left_out)}")
    if @game.stat(number)?.modifier is some((from, per)) {
      modifier = modifier_of(sum.total(), from, per)
      text.add("      modifier {modifier} = ({sum.total()} - {from}) / {per}, rounded down\n")
    }
  }

  text
}

fn indented(details: [Text]) -> Text { details.map(detail => "      {detail}\n").join("") }

fn Model.unmet(self, earlier: [Held], working: [Held], wanted: Held) -> List<Text> {
  @explain(earlier, working, @failed_needs(working, wanted))
}

// Says why `working` doesn't meet these prerequisites. `earlier` is what worked before a trade.
fn Model.explain(self, earlier: [Held], working: [Held], needs: [Failed]) -> List<Text> {
  var details = List<Text>()
  for failed in needs {
    (wanted, options) = (failed.wanted, failed.options)
    details.push("{@title(wanted.ability, wanted.rank)} needs {@wording(options)}")
    for option in options {
      match option {
        :has(other, _) => details.push(@missing_ranks(working, other))
        :reaches(number, _) => {
          (was, now) = (@sum(earlier, number), @sum(working, number))
          details.push("{number} is {now.text()}")
          details += now.left_out
          if was.total() > now.total() { details.push("before the trade it was {was.text()}") }
        }
      }
    }
  }

  details
}

fn Model.missing_ranks(self, working: [Held], ability: Int) -> Text {
  (held, active) = (ranks_among(@held, ability), ranks_among(working, ability))
  if held == 0 { return "the character doesn't have {names[ability]}" }
  if active == 0 { return "{names[ability]} is suspended" }
  only = "the character has only {names[ability]} {active}"
  if active == held { only } else { "{only}, with {held - active} more suspended" }
}

// Usually something that's within reach, or few histories would build anything to strand.
fn Model.random_wish(self, edit rng: random.Rng, group: Str) -> Int {
  working = @working()
  for _ in 0..12 {
    wish = @next_rank(rng.below(names.size), group)
    if is_in(wish.ability, group) and @qualifies(working, wish) and @objections(wish).is_empty() {
      return wish.ability
    }
  }

  rng.below(names.size)
}

// Most of the time it's something that holds another rank up, if there's any such thing.
fn Model.random_sacrifice(self, edit rng: random.Rng) -> Held {
  (working, picks) = (@working(), @held.filter(each => is_pickable(each.ability)))
  if rng.below(4) != 0 {
    for pick in rng.sample(picks, picks.size) {
      rest = working.filter(each => each != pick)
      is_highest = pick.rank == ranks_among(@held, pick.ability)
      if is_highest and rest.any(each => not @qualifies(rest, each)) { return pick }
    }
  }

  anything = Held { ability: rng.below(names.size), rank: 1, group: "talent" }
  rng.choice(picks + [anything]) else panic("there's at least one")
}

// Usually a stat, and a score that's in its range or just outside it.
fn random_score(edit rng: random.Rng) -> (Text, Int) {
  choices: List<Text> = ["N0", "N0", "N0", "N0", "N1", "N1", "N1", "S3", "T5", "N9"]
  (choices[rng.below(choices.size)], rng.below(5))
}

// Half of the players give only legal scores, or few characters would be legal.
fn Model.play_start(edit self, edit rng: random.Rng) {
  is_careful = rng.below(2) == 0
  for _ in 0..rng.below(4) {
    scores = List.filled_by(1 + rng.below(3), _ => random_score(edit rng))
    if not is_careful {
      @start(scores)
    } else if scores.first_where(each => @score_objections(each.0, each.1) == []) is some(legal) {
      @start([legal])
    }
  }

  if @points_left() > 0 {
    @report.add("  line 1: left {points(@points_left())} unspent\n")
  }

  if @history.size > 1 or @game.points is not none { @report.insert(0, "Start\n") }
}

fn Model.play_level(edit self, edit rng: random.Rng) {
  @begin_level(if rng.below(20) == 0 { rng.below(names.size) } else { 1 + rng.below(2) })
  first_line = @history.size
  groups: List<Text> = ["talent", "skill", "even"]
  for _ in 0..rng.below(9) {
    if groups.get(rng.below(4)) is some(group) {
      @pick(group, @random_wish(edit rng, group))
      continue
    }

    given_up = @random_sacrifice(edit rng)
    @retrain(given_up.ability, @random_wish(edit rng, given_up.group))
  }

  @end_level(first_line)
}

// A random game, a random history in it, and the report that's due.
pub fn random_play(seed: Int) -> Model {
  var rng = random.new(seed)
  var model = Model { game: games.random_game(edit rng) }
  model.play_start(edit rng)
  for _ in 0..1 + rng.below(12) { model.play_level(edit rng) }
  model
}
