// Compares every answer about a small site with a slow model, after each of a random day's changes.
import ./helpers { observed }
import ./observation { Layer }

table Spot {
  a
  b
  c
  d
  e
}

type Verb = above | cuts | equals
type Fact = pair(Spot, Verb, Spot) | coin(Spot, year: i8) | map(Spot, year: i8)

// Each number picks one of the things that came earlier. A `tie` matches the latest coin so far,
// and an `echo` gives a coin or a map the year of any other. An `overrule` withdraws a fact,
// records its opposite, and then asks for it back.
type Step =
  | observe(Fact)
  | relate(Spot, Verb, Spot)
  | tie(Spot)
  | echo(Spot, u8, is_coin: Bool)
  | take_back(u8)
  | bring_back(u8, is_withdrawn: Bool)
  | overrule(u8)
  | resend(u8)

fn Fact.words(self) -> Text {
  match self {
    :pair(first, verb, second) => "{first.name} {verb.name} {second.name}"
    :coin(spot, year) => "{spot.name} holds coin from {year}"
    :map(spot, year) => "{spot.name} formed by {year} per map"
  }
}

fn Fact.opposite(self) -> Fact {
  match self {
    :pair(first, _, second) => :pair(second, :above, first)
    :coin(spot, _) => :map(spot, -128)
    :map(spot, _) => :coin(spot, 127)
  }
}

fn Fact.names(self, spot: Spot) -> Bool {
  match self {
    :pair(first, _, second) => spot == first or spot == second
    :coin(subject, _) | :map(subject, _) => spot == subject
  }
}

// If x is known to be no older than y, `no_older` has the fewest facts that show it, under (x, y).
type Model { facts: Map<Int, Fact>, no_older: Map<(Spot, Spot), Int> }

fn Model.new(facts: Map<Int, Fact>) -> Model {
  var no_older = Map<(Spot, Spot), Int>()
  for _, fact in facts {
    :pair(first, verb, second) = fact else continue
    no_older[(first, second)] = 1
    if verb is :equals { no_older[(second, first)] = 1 }
  }

  for spot in Spot.all { no_older[(spot, spot)] = 0 }

  for middle in Spot.all {
    for x in Spot.all {
      for y in Spot.all {
        upper = no_older.get((x, middle)) else continue
        lower = no_older.get((middle, y)) else continue
        if no_older.get((x, y)) is some(known) and known <= upper + lower { continue }
        no_older[(x, y)] = upper + lower
      }
    }
  }

  Model { facts, no_older }
}

fn Model.allows(self, proposed: Fact) -> Bool {
  var facts = @facts
  facts[0] = proposed
  after = Model(facts)
  not after.facts.any(
    (_, fact) => fact is :pair(x, :above | :cuts, y) and after.no_older.has((y, x))
  ) and not Spot.all.any(x => after.ends_before(x, x))
}

fn Model.age(self, x: Spot, y: Spot) -> Text {
  match (@no_older.has((x, y)), @no_older.has((y, x))) {
    (true, true) => "same"
    (true, false) => "younger"
    (false, true) => "older"
    (false, false) if @ends_before(x, y) => "older"
    (false, false) if @ends_before(y, x) => "younger"
    (false, false) => "unknown"
  }
}

// A year, and the fewest facts that show it.
data End { year: i8, size: Int }

fn Model.earliest(self, x: Spot) -> End? {
  coins = @facts.filter_map((_, fact) => {
    :coin(y, year) = fact else return none
    some(End { year, size: 1 + try @no_older.get((x, y)) })
  })

  coins.max_by(coin => (coin.year, -coin.size))
}

fn Model.latest(self, x: Spot) -> End? {
  maps = @facts.filter_map((_, fact) => {
    :map(y, year) = fact else return none
    some(End { year, size: 1 + try @no_older.get((y, x)) })
  })

  maps.min_by(map => (map.year, map.size))
}

fn Model.ends_before(self, x: Spot, y: Spot) -> Bool {
  @latest(x) is some(latest) and @earliest(y) is some(earliest) and latest.year < earliest.year
}

fn Model.date(self, x: Spot) -> Text { "not-before {(@earliest(x) else return "unknown").year}" }

fn Model.span(self, x: Spot) -> Text {
  latest = @latest(x) else return @date(x)
  earliest = @earliest(x) else return "not-after {latest.year}"
  "between {earliest.year} and {latest.year}"
}

// Follows the facts in order from `top`, and returns the spot that they lead down to.
fn follow(top: Spot, chain: [Fact]) -> Spot? {
  var spot = top
  for fact in chain {
    spot = match fact {
      :pair(x, _, y) if x == spot => y
      :pair(x, :equals, y) if y == spot => x
      else => return none
    }
  }

  spot
}

fn Model.check_earliest_lines(self, x: Spot, cited: [Fact]) {
  expect cited.size == (@earliest(x)?.size else 0)
  end = @earliest(x) else return
  expect cited.last() is some(:coin(y, year))
    and year == end.year
    and follow(x, cited[..end.size - 1]) == y
}

fn Model.check_latest_lines(self, x: Spot, cited: [Fact]) {
  expect cited.size == (@latest(x)?.size else 0)
  end = @latest(x) else return
  expect cited[0] is :map(y, year) and year == end.year and follow(y, cited[1..]) == x
}

// Checks the lines that show `x` to be no older than `y`.
fn Model.check_order_lines(self, x: Spot, y: Spot, cited: [Fact]) {
  if @no_older.get((x, y)) is some(distance) {
    expect cited.size == distance and follow(x, cited) == y
    return
  }

  split = @earliest(x)?.size else panic("nothing orders the two")
  @check_earliest_lines(x, cited[..split])
  @check_latest_lines(y, cited[split..])
}

fn written(reply: Reply) -> Text { reply.datagram(Heading { tag: "q" }) }

// Reads a reply as a student would. Returns its verdict, and the facts that it cites, in order.
fn Model.read_reply(self, datagram: Str) -> (Text, List<Fact>) {
  lines = datagram.lines()
  by_line = Map.of(@facts.keys(), number => ("#{number} {@facts[number].words()}", @facts[number]))
  cited = lines[1..].map(line => by_line.get(line) else panic("a line isn't a standing fact"))
  (lines[0].trim_prefix("q: ").trim_suffix(" ({cited.size})"), cited)
}

fn model_of(cited: [Fact]) -> Model {
  Model(Map.of_pairs(List.filled_by(cited.size, i => (i + 1, cited[i]))))
}

fn listing_of(facts: Map<Int, Fact>) -> Text {
  lines = facts.keys().sorted().map(number => "#{number} {facts[number].words()}\n")
  "q: observations ({lines.size})\n{lines.join("")}"
}

fn check_answers(site: Site, model: Model) {
  expect written(answer(site, :list(none))) == listing_of(model.facts)
  for x in Spot.all {
    layer = Layer(x.name)
    expect written(answer(site, :list(layer)))
      == listing_of(model.facts.filter((_, fact) => fact.names(x)))

    (date, for_date) = model.read_reply(written(answer(site, :date(layer))))
    expect date == model.date(x) and date == model_of(for_date).date(x)
    model.check_earliest_lines(x, for_date)

    (span, for_span) = model.read_reply(written(answer(site, :span(layer))))
    expect span == model.span(x) and span == model_of(for_span).span(x)
    split = model.latest(x)?.size else 0
    model.check_latest_lines(x, for_span[..split])
    expect for_span[split..] == for_date

    for y in Spot.all {
      (age, for_age) = model.read_reply(written(answer(site, :compare(layer, Layer(y.name)))))
      expect age == model.age(x, y) and age == model_of(for_age).age(x, y)
      expect model.allows(:pair(x, :above, y)) == (age is "younger" | "unknown")
      match age {
        "unknown" => expect for_age.is_empty()
        "older" => model.check_order_lines(y, x, for_age)
        else => model.check_order_lines(x, y, for_age)
      }
    }
  }
}

// The server's state, beside what it ought to hold and each change that was sent, with its reply.
type Day {
  state: State,
  revision: Int = 0,
  facts: Map<Int, Fact> = Map(),
  withdrawn: Map<Int, Fact> = Map(),
  sent: List<(Change, Text)> = [],
}

fn Day.submit(edit self, position: Int, change: Change) -> Text {
  outcome = @state.submit(Tag("t{position}"), change, 1_000_000) catch Mistake(mistake) {
    return "q: error {mistake.code}\n"
  }

  written(report(@state, change, outcome) else panic("a refusal has no chain"))
}

fn Day.send(edit self, change: Change) -> Text {
  reply = @submit(@sent.size, change)
  @sent.push((change, reply))
  reply
}

fn Day.observe(edit self, fact: Fact) {
  model = Model(@facts)
  reply = @send(:record(observed(fact.words())))
  if fact is :coin(_, 0) | :map(_, 0) {
    expect reply == "q: error bad-year\n"
    return
  }

  if model.allows(fact) {
    @revision += 1
    @facts[@revision] = fact
    expect reply == "q: recorded #{@revision}\n"
    return
  }

  model.check_refusal(fact, reply)
}

fn Model.check_refusal(self, fact: Fact, reply: Str) {
  (verdict, conflict) = @read_reply(reply)
  expect verdict == "refused" and not model_of(conflict).allows(fact)
  match fact {
    :pair(x, _, y) if @age(x, y) == "younger" => @check_order_lines(x, y, conflict)
    :pair(x, _, y) => @check_order_lines(y, x, conflict)
    :coin(x, _) => @check_latest_lines(x, conflict)
    :map(x, _) => @check_earliest_lines(x, conflict)
  }
}

fn Day.take_back(edit self, number: Int) {
  if @facts.swap_remove(number) is some(fact) {
    @revision += 1
    @withdrawn[number] = fact
  }

  verdict = if @withdrawn.has(number) { "withdrawn" } else { "missing" }
  expect @send(:withdraw(number)) == "q: {verdict} #{number}\n"
}

fn Day.bring_back(edit self, number: Int) {
  reply = @send(:restore(number))
  if @withdrawn.get(number) is some(fact) {
    model = Model(@facts)
    if not model.allows(fact) {
      model.check_refusal(fact, reply)
      return
    }

    @revision += 1
    @facts[number] = fact
    _ = @withdrawn.swap_remove(number)
  }

  verdict = if @facts.has(number) { "restored" } else { "missing" }
  expect reply == "q: {verdict} #{number}\n"
}

fn Day.take_step(edit self, step: Step) {
  match step {
    :observe(fact) => @observe(fact)
    :relate(first, verb, second) => @observe(:pair(first, verb, second))
    :tie(spot) => {
      years = @facts.filter_map((_, fact) => if fact is :coin(_, year) { some(year) } else { none })
      @observe(:coin(spot, years.max() else 0))
    }
    :echo(spot, pick, is_coin) => {
      years = @facts.filter_map((_, fact) => if fact is :coin(_, year) | :map(_, year) {
        some(year)
      } else {
        none
      })

      year: i8 = if years.is_empty() { 79 } else { years[Int(pick) % years.size] }
      @observe(if is_coin { :coin(spot, year) } else { :map(spot, year) })
    }
    :take_back(pick) => @take_back(Int(pick) % (@sent.size + 2))
    :bring_back(pick, true) if not @withdrawn.is_empty() =>
      @bring_back(@withdrawn.keys()[Int(pick) % @withdrawn.size])
    :bring_back(pick, _) => @bring_back(Int(pick) % (@sent.size + 2))
    :overrule(pick) => {
      if @facts.is_empty() { return }
      number = @facts.keys()[Int(pick) % @facts.size]
      opposite = @facts[number].opposite()
      @take_back(number)
      @observe(opposite)
      @bring_back(number)
    }
    :resend(pick) => {
      if @sent.is_empty() { return }
      position = Int(pick) % @sent.size
      (change, reply) = copy @sent[position]
      expect @submit(position, change) == reply
    }
  }
}

test "every answer agrees with the model, and follows from what it cites" (steps: [Step; 36]) {
  var day = Day { state: State() }, history = Map<Int, Model>()
  for step in steps {
    day.take_step(step)
    check_answers(day.state.notebook.site(), Model(day.facts))
    history[day.revision] = Model(day.facts)
  }

  for revision, model in history { check_answers(day.state.notebook.site_at(revision), model) }
}
