// Compares random lessons with a plain model of teams and followers. The model knows only what's
// typed and what's heard, and it adds up `tally` from the reports that the teams were sent.
import random
import shared_state
import ./board
import ./command { Refusal }
import ./game { Game, IllegalMove }
import ./menu { Sandwich }
import ./person { ClientId }
import ./plans { follow }
import ./report
import ./school { Shared }
import ../test/invitation { Invitation, read_invitation }

const people: List<Text> = [
  "teacher", "sam", "9z", "ann", "s10", "s2", "ben", "cat", "dan", "eve", "fay", "gus", "hal", "0",
]

data ModelTeam {
  seats: List<Text>,
  lunch: Text = "",
  game: Game? = none,
  report: Text? = none,
  done: List<(Size, Text)> = [],  // Each step of this game, with the position of its organ.
  has_undone: Set<Size> = Set(),
}

type Model {
  invitation: Invitation = Invitation { code: "", key: "" },
  here: Map<Text, ClientId> = Map(),
  follows: Map<Text, Int> = Map(),  // For the teacher and for each student who is here.
  teams: List<ModelTeam> = [],
}

fn ModelTeam.has_food(self) -> Bool { @game is some(game) and not game.is_over() }

fn Model.team_of(self, name: Str) -> Size? { @teams.find_where(team => team.seats.has(name)) }

fn Model.followers(self, index: Int) -> List<Text> {
  @here.keys().filter(name => @follows[name] == index)
}

// Returns what each person is sent, leaving out those who get nothing. It's none for a refusal.
fn Model.send(self, sender: Str, line: Str) -> Map<Text, Text>? {
  typed = command.parse(line) else panic("a blank line")
  shared_state.change(
    Shared,
    (state, tx) => state.run(edit tx, @here[sender], typed),
  ) catch Refusal(_) {
    expect @collect().is_empty()
    return none
  }

  @collect()
}

fn Model.collect(self) -> Map<Text, Text> {
  var heard = Map<Text, Text>()
  for name, id in @here {
    text = shared_state.change(Shared, (state, _) => state.take_outbox(id)).text
    if text != "" { heard[name] = text }
  }

  heard
}

fn expect_heard_by(heard: Map<Text, Text>, listeners: [Text]) {
  expect Set.of(heard.keys()) == Set.of(listeners)
}

fn Model.come_or_go(edit self, name: Str) {
  if @here.swap_remove(name) is some(id) {
    shared_state.change(Shared, (state, tx) => state.depart(edit tx, id))
    return expect_heard_by(@collect(), @here.keys())
  }

  @here[name] = shared_state.change(Shared, (state, _) => state.arrive())
  if name != "teacher" { @follows[name] = @team_of(name) else 0 }
  line = if name == "teacher" { @invitation.resume_line() } else { @invitation.join_line(name) }
  expect_heard_by(@send(name, line) else panic("not let in"), @here.keys())
}

fn Model.go_home(edit self, index: Int) {
  for name in @here.keys() {
    if @team_of(name) == index { @come_or_go(name) }
  }
}

// `seat` if `index` is the team that the sender follows, or `add` if it's a new one.
fn Model.seat(edit self, sender: Str, word: Str, index: Int, names: [Text]) {
  is_legal = sender == "teacher"
    and 3 <= names.size <= 5
    and Set.of(names).size == names.size
    and names.all(name => @team_of(name) == index or (@team_of(name) is none and @here.has(name)))
    and not (@teams.get(index) is some(team) and team.has_food() and team.seats.size != names.size)
  heard = @attempt(sender, "{word} {names.join(" ")}", is_legal) else return
  if index == @teams.size { @teams.push(ModelTeam { seats: [] }) }
  @teams[index].seats = copy names
  for name in names { @follows[name] = index }
  @follows["teacher"] = index
  expect_heard_by(heard, @followers(index))
}

fn Model.attempt(self, sender: Str, line: Str, is_legal: Bool) -> Map<Text, Text>? {
  heard = @send(sender, line)
  expect (line, heard is not none) == (line, is_legal)
  heard
}

fn Model.split(edit self, sender: Str, size: Int) {
  var names = @here.keys().filter(name => name != "teacher").sorted()
  is_legal = sender == "teacher" and names.size >= 3 and not @teams.any(team => team.has_food())
  heard = @attempt(sender, "split {size}", is_legal) else return
  results = @tally().map(page => "Before the split:\n{page}") else ""
  roll_call = (@send(sender, "who") else panic("refused"))[sender]
  for name, text in heard {
    expect text == if name == sender { results + roll_call } else { roll_call }
  }

  var count = 1
  while count * size < names.size and (count + 1) * 3 <= names.size { count += 1 }
  @teams.clear()
  while count > 0 {
    rest = names.split_off(names.size.ceil_div(count))
    for name in names { @follows[name] = @teams.size }
    @teams.push(ModelTeam { seats: names })
    names = rest
    count -= 1
  }

  @follows["teacher"] = 0
  expect_heard_by(heard, @here.keys())
}

fn Model.watch(edit self, sender: Str, index: Int) {
  is_legal = index < @teams.size and (@team_of(sender) else index) == index
  heard = @attempt(sender, "watch {index + 1}", is_legal) else return
  @follows[sender] = index
  expect_heard_by(heard, [sender])
  expect heard == @send(sender, if @teams[index].game is none { "team" } else { "look" })
}

fn Model.start(edit self, sender: Str, is_for_all: Bool, lunch: Sandwich) {
  hungry = List
    .filled_by(@teams.size, index => index)
    .filter(index => not @teams[index].has_food() and (is_for_all or index == @follows[sender]))
  attended = @here.keys().filter_map(name => @team_of(name))
  skipped = hungry.filter(index => is_for_all and not attended.has(index))
  served = hungry.filter(index => not skipped.has(index))
  line = "start {if is_for_all { "all" } else { "" }} {lunch.name}"
  heard = @attempt(sender, line, sender == "teacher" and served.size > 0) else return
  for index in served {
    @teams[index].lunch = lunch.name
    @teams[index].game = Game.new(@teams[index].seats.size, lunch)
    @teams[index].done = []
    @teams[index].has_undone = Set()
    for name in @followers(index) {
      expect heard[name].count("your turn") == 1
      expect heard[name].contains("\n{@teams[index].seats[0]}, your turn")
    }
  }

  expect_heard_by(heard, served.flat_map(index => @followers(index)) + ["teacher"])
  var summary = "Served teams: {team_numbers(served)}\n"
  if skipped.size > 0 {
    summary.add("Skipped, with nobody here: {team_numbers(skipped)}\n")
  }

  expect heard["teacher"].ends_with(summary) == is_for_all
}

fn team_numbers(indexes: [Int]) -> Text { indexes.map(index => "{index + 1}").join(" ") }

// Takes a step of a plan, such as "amylase 1". The teacher's "pass" is typed as `hurry`.
fn Model.play(edit self, sender: Str, step: Str) {
  index = @follows[sender]
  if not (@teams.get(index) is some(team) and team.has_food()) {
    expect @send(sender, "pass") is none
    return
  }

  var game = @teams[index].game else panic("no game")
  is_hurry = sender == "teacher" and step == "pass"
  line: Text = match step.cut(' ').0 {
    _ if is_hurry => "hurry {game.station().organ.name}"
    "pass" | "acid" | "base" | "bile" => step
    else => "play {step}"
  }

  position = game.position
  var is_legal = is_hurry or @teams[index].seats[position] == sender
  follow(edit game, step) catch IllegalMove(_) { is_legal = false }
  heard = @attempt(sender, line, is_legal) else return
  var expected = Map.of(@followers(index), name => (name, heard[sender]))
  if game.is_over() {
    expect heard[sender].ends_with(report.page(game))
    @teams[index].report = heard[sender]
    (absorbed, swallowed) = read_score(heard[sender])
    if @here.has("teacher") and not expected.has("teacher") {
      expected["teacher"] =
        "Team {index + 1} finished: {absorbed} of {swallowed} letters absorbed.\n"
    }
  }

  expect heard == expected
  @teams[index].game = game
  @teams[index].done.push((position, step))
}

// The model keeps no earlier game. It plays this one again from the start, without its last step.
fn Model.undo(edit self, sender: Str) {
  index = @follows[sender]
  is_legal = @teams.get(index) is some(own)
    and own.done.last() is some((doer, last))
    and own.seats.find(sender) == doer
    and last != "pass"
    and not own.has_undone.has(doer)
  heard = @attempt(sender, "undo", is_legal) else return

  edit team = @teams[index]
  (position, slip) = team.done.pop() else panic("nothing was done")
  team.has_undone.add(position)
  var game = Game.new(team.seats.size, Sandwich.from_name(team.lunch) else panic("no lunch"))
  for (_, step) in team.done { follow(edit game, step) }
  team.game = game

  shown: Text = match slip.cut(' ') {
    ("acid" | "base", _) | (_, none) => slip
    (card, some(number)) => {
      "play {card} {game.chains[(number.to_int() else panic("not a number")) - 1].name}"
    }
  }

  page = board.round(game, team.seats.map(name => command.Name(name)))
  news = "The {game.station().organ.name} takes back: {shown}\n{page}"
  expect heard == Map.of(@followers(index), name => (name, news))
}

// The letters absorbed and swallowed, as a board or a report gives them.
fn read_score(page: Str) -> (Int, Int) {
  row = page.lines().first_where(line => line.contains("letters swallowed:")) else panic("no score")
  numbers = row.words().filter_map(word => word.to_int())
  (numbers[2], numbers[0])
}

// How often a sign appears in the chains that a report shows as passed out.
fn read_misses(report: Str, sign: Str) -> Int {
  rows = (report.cut_text("Passed out, with").1 else "").lines()
  rows.sum(row => if row.get(2) is some('1'..='9') { row.count(sign) } else { 0 })
}

fn Model.class(self) -> Text? {
  if @teams.is_empty() { return none }
  var page = ""
  for index, team in @teams {
    page.add("Team {index + 1}: ")
    if team.game is some(game) {
      var place = "finished", score = (game.count(:absorbed), game.swallowed())
      if team.has_food() {
        player = team.seats[game.position]
        away = if @here.has(player) { "" } else { ", away" }
        place = "in the {game.station().organ.name} ({player}{away})"
      } else {
        score = read_score(team.report else panic("no report"))
      }

      page.add("{team.lunch}, {place}, {score.0} of {score.1} absorbed\n")
    } else {
      page.add("not started\n")
    }
  }

  page
}

fn Model.tally(self) -> Text? {
  scores = @teams.filter_map(team => team.report.map(report => read_score(report)))
  if scores.is_empty() { return none }
  var page = "Games: {scores.size}, with {scores.sum(score => score.0)} of "
    + "{scores.sum(score => score.1)} letters absorbed.\n"
  for wanted in reverse 1..100 {
    for card in "amylase- maltase= pepsin+ trypsin* peptidase: lipase~".words() {
      var total = 0, numbers = ""
      for index, team in @teams {
        missed = read_misses(team.report else "", card.last_bytes(1))
        total += missed
        if missed > 0 { numbers.add(" {index + 1}") }
      }

      if total == wanted {
        page.add("{card[..card.size - 1]} missed {total}, teams:{numbers}\n")
      }
    }
  }

  page
}

fn Model.expect_answer(self, sender: Str, line: Str, answer: Text?) {
  heard = @attempt(sender, line, sender == "teacher" and answer is not none) else return
  expect heard.size == 1 and heard[sender] == answer
}

fn pick(edit rng: random.Rng, choices: [Text]) -> Text { choices[rng.below(choices.size)] }

// Mostly has a player play, leaning the way that a good team would.
fn Model.play_at_random(edit self, edit rng: random.Rng, anyone: Str) {
  team = rng.choice(@teams) else return @play(anyone, "pass")
  game = team.game else return @play(anyone, "pass")
  station = game.route.get(game.position) else return @play(anyone, "pass")
  card = rng.choice(station.cards) else :lipase
  target = game.chains.find_where(chain => chain.links.has(card.link)) else 0
  shift = if game.position == 0 { "acid 2" } else { "base 3" }
  step = pick(edit rng, ["pass", "bile", shift, "{card.name} {target + 1}"])
  player = team.seats[game.position]
  sender: Text = if @here.has(player) and rng.chance(0.8) { player } else { anyone }
  if rng.chance(0.25) { @undo(sender) }
  @play(sender, step)
  if rng.chance(0.1) { @undo(sender) }
}

fn Model.take_random_step(edit self, edit rng: random.Rng) {
  someone = pick(edit rng, people)
  if not @here.has(someone) or rng.chance(0.05) { return @come_or_go(someone) }
  sender: Text = if @here.has("teacher") and rng.chance(0.7) { "teacher" } else { someone }
  own = @follows[sender]
  pool = people[1..].filter(name => (@team_of(name) else own) == own or rng.chance(0.1))
  names = List.filled_by(rng.between(2, 5), _ => rng.choice(pool) else "zed")
  match rng.below(32) {
    0 | 1 | 2 => @seat(sender, "seat", own, names)
    3 | 4 | 5 => @seat(sender, "add", @teams.size, names)
    6 => @split(sender, rng.between(3, 5))
    7 | 8 => @watch(if rng.chance(0.5) { sender } else { someone }, rng.below(4))
    9 => @start(sender, rng.chance(0.5), Sandwich.all[rng.below(3)])
    10 => @expect_answer(sender, "class", @class())
    11 => @expect_answer(sender, "tally", @tally())
    12 => @undo(someone)
    13 => @go_home(rng.below(4))
    else => @play_at_random(edit rng, sender)
  }
}

test "random lessons agree with the model" (seed: u64) with Shared = school.new() {
  var model = Model {}, rng = random.new(seed)
  model.here["teacher"] = shared_state.change(Shared, (state, _) => state.arrive())
  model.follows["teacher"] = 0
  opened = model.send("teacher", "open") else panic("no table was opened")
  model.invitation = read_invitation(opened["teacher"])
  for _ in 0..600 { model.take_random_step(edit rng) }
}
