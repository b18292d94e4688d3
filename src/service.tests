// Compares every answer about a small site with a slow model, after each of a random day's changes.
import ./helpers { observed }
import ./observation { Layer }

table Spot {
  a
  b
  c
  d
  e
}

type Verb = above | cuts | equals
type Fact = pair(Spot, Verb, Spot) | coin(Spot, year: i8)

// Each number picks one of the things that came earlier. A `tie` matches the latest coin so far.
type Step = observe(Fact) | relate(Spot, Verb, Spot) | tie(Spot) | take_back(u8) | resend(u8)

fn Fact.words(self) -> Text {
  match self {
    :pair(first, verb, second) => "{first.name} {verb.name} {second.name}"
    :coin(spot, year) => "{spot.name} holds coin from {year}"
  }
}

fn Fact.names(self, spot: Spot) -> Bool {
  match self {
    :pair(first, _, second) => spot == first or spot == second
    :coin(holder, _) => spot == holder
  }
}

// If x is known to be no older than y, `no_older` has the fewest facts that show it, under (x, y).
type Model { facts: Map<Int, Fact>, no_older: Map<(Spot, Spot), Int> }

fn Model.new(facts: Map<Int, Fact>) -> Model {
  var no_older = Map<(Spot, Spot), Int>()
  for _, fact in facts {
    :pair(first, verb, second) = fact else continue
    no_older[(first, second)] = 1
    if verb is :equals { no_older[(second, first)] = 1 }
  }

  for spot in Spot.all { no_older[(spot, spot)] = 0 }

  for middle in Spot.all {
    for x in Spot.all {
      for y in Spot.all {
        upper = no_older.get((x, middle)) else continue
        lower = no_older.get((middle, y)) else continue
        if no_older.get((x, y)) is some(known) and known <= upper + lower { continue }
        no_older[(x, y)] = upper + lower
      }
    }
  }

  Model { facts, no_older }
}

fn Model.allows(self, proposed: Fact) -> Bool {
  var facts = @facts
  facts[0] = proposed
  after = Model(facts)
  not after.facts.any(
    (_, fact) => fact is :pair(x, :above | :cuts, y) and after.no_older.has((y, x))
  )
}

fn Model.age(self, x: Spot, y: Spot) -> Text {
  match (@no_older.has((x, y)), @no_older.has((y, x))) {
    (true, true) => "same"
    (true, false) => "younger"
    (false, true) => "older"
    (false, false) => "unknown"
  }
}

fn Model.distance(self, x: Spot, y: Spot) -> Int {
  @no_older.get((x, y)) else @no_older.get((y, x)) else 0
}

// Returns the verdict, and the fewest facts that show it.
fn Model.date(self, x: Spot) -> (Text, Int) {
  coins = @facts.filter_map((_, fact) => {
    :coin(y, year) = fact else return none
    some((year, try @no_older.get((x, y))))
  })

  (year, distance) = coins.max_by(coin => (coin.0, -coin.1)) else return ("unknown", 0)
  ("not-before {year}", distance + 1)
}

fn written(reply: Reply) -> Text { reply.datagram(Heading { tag: "q" }) }

// Reads a reply as a student would. Returns its verdict, and a model of just the facts it cites.
fn Model.read_reply(self, datagram: Str) -> (Text, Model) {
  lines = datagram.lines()
  cited = @facts.filter((number, fact) => lines.has("#{number} {fact.words()}"))
  expect cited.size == lines.size - 1
  (lines[0].trim_prefix("q: ").trim_suffix(" ({cited.size})"), Model(cited))
}

fn listing_of(facts: Map<Int, Fact>) -> Text {
  lines = facts.keys().sorted().map(number => "#{number} {facts[number].words()}\n")
  "q: observations ({lines.size})\n{lines.join("")}"
}

fn check_answers(site: Site, model: Model) {
  expect written(answer(site, :list(none))) == listing_of(model.facts)
  for x in Spot.all {
    layer = Layer(x.name)
    expect written(answer(site, :list(layer)))
      == listing_of(model.facts.filter((_, fact) => fact.names(x)))

    (date, for_date) = model.read_reply(written(answer(site, :date(layer))))
    expect (date, for_date.facts.size) == model.date(x) and for_date.date(x) == model.date(x)
    for y in Spot.all {
      (age, for_age) = model.read_reply(written(answer(site, :compare(layer, Layer(y.name)))))
      expect age == model.age(x, y) and age == for_age.age(x, y)
      expect for_age.facts.size == model.distance(x, y)
    }
  }
}

// The server's state, beside what it ought to hold and each change that was sent, with its reply.
type Day {
  state: State,
  revision: Int = 0,
  facts: Map<Int, Fact> = Map(),
  withdrawn: Set<Int> = Set(),
  sent: List<(Change, Text)> = [],
}

fn Day.submit(edit self, position: Int, change: Change) -> Text {
  outcome = @state.submit(Tag("t{position}"), change, 1_000_000) catch Mistake(mistake) {
    return "q: error {mistake.code}\n"
  }

  written(report(@state, change, outcome) else panic("a refusal has no chain"))
}

fn Day.send(edit self, change: Change) -> Text {
  reply = @submit(@sent.size, change)
  @sent.push((change, reply))
  reply
}

fn Day.observe(edit self, fact: Fact) {
  model = Model(@facts)
  reply = @send(:record(observed(fact.words())))
  if fact is :coin(_, 0) {
    expect reply == "q: error bad-year\n"
    return
  }

  if model.allows(fact) {
    @revision += 1
    @facts[@revision] = fact
    expect reply == "q: recorded #{@revision}\n"
    return
  }

  (verdict, conflict) = model.read_reply(reply)
  expect verdict == "refused" and not conflict.allows(fact)
  expect fact is :pair(x, _, y) and conflict.facts.size == model.distance(x, y)
}

fn Day.take_back(edit self, number: Int) {
  if @facts.swap_remove(number) is not none {
    @revision += 1
    @withdrawn.add(number)
  }

  verdict = if @withdrawn.has(number) { "withdrawn" } else { "missing" }
  expect @send(:withdraw(number)) == "q: {verdict} #{number}\n"
}

fn Day.take_step(edit self, step: Step) {
  match step {
    :observe(fact) => @observe(fact)
    :relate(first, verb, second) => @observe(:pair(first, verb, second))
    :tie(spot) => {
      years = @facts.filter_map((_, fact) => if fact is :coin(_, year) { some(year) } else { none })
      @observe(:coin(spot, years.max() else 0))
    }
    :take_back(pick) => @take_back(Int(pick) % (@sent.size + 2))
    :resend(pick) => {
      if @sent.is_empty() { return }
      position = Int(pick) % @sent.size
      (change, reply) = copy @sent[position]
      expect @submit(position, change) == reply
    }
  }
}

test "every answer agrees with the model, and follows from what it cites" (steps: [Step; 30]) {
  var day = Day { state: State() }, history = Map<Int, Model>()
  for step in steps {
    day.take_step(step)
    check_answers(day.state.notebook.site(), Model(day.facts))
    history[day.revision] = Model(day.facts)
  }

  for revision, model in history { check_answers(day.state.notebook.site_at(revision), model) }
}
