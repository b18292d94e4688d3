// Compares every answer about a small site with a slow model, after each of a random day's changes.
import ./helpers { observed }
import ./observation { Layer }
import ./state { Outcome, State }

table Spot {
  a
  b
  c
  d
  e
}

type Verb = above | cuts | equals
type Fact = pair(Spot, Verb, Spot) | coin(Spot, year: i8)

// Each number picks one of the things that came earlier.
type Step = observe(Fact) | relate(Spot, Verb, Spot) | take_back(u8) | resend(u8)

fn Fact.words(self) -> Text {
  match self {
    :pair(first, verb, second) => "{first.name} {verb.name} {second.name}"
    :coin(spot, year) => "{spot.name} holds coin from {year}"
  }
}

// A pair (x, y) is in `no_older` if x is known to be no older than y.
type Model { facts: Map<Int, Fact>, no_older: Set<(Spot, Spot)> }

fn Model.new(facts: Map<Int, Fact>) -> Model {
  var no_older = Set.of(Spot.all.map(spot => (spot, spot)))
  for _, fact in facts {
    :pair(first, verb, second) = fact else continue
    no_older.add((first, second))
    if verb is :equals { no_older.add((second, first)) }
  }

  for middle in Spot.all {
    for x in Spot.all {
      for y in Spot.all {
        if no_older.has((x, middle)) and no_older.has((middle, y)) { no_older.add((x, y)) }
      }
    }
  }

  Model { facts, no_older }
}

fn Model.allows(self, proposed: Fact) -> Bool {
  var facts = @facts
  facts[0] = proposed
  after = Model(facts)
  not after.facts.any(
    (_, fact) => fact is :pair(x, :above | :cuts, y) and after.no_older.has((y, x))
  )
}

fn Model.age(self, x: Spot, y: Spot) -> Text {
  match (@no_older.has((x, y)), @no_older.has((y, x))) {
    (true, true) => "same"
    (true, false) => "younger"
    (false, true) => "older"
    (false, false) => "unknown"
  }
}

fn Model.date(self, x: Spot) -> Text {
  years = @facts.filter_map((_, fact) => {
    if fact is :coin(y, year) and @no_older.has((x, y)) { some(year) } else { none }
  })

  if years.max() is some(year) { "not-before {year}" } else { "unknown" }
}

// Reads a reply as a student would. Returns its verdict, and a model of just the facts it cites.
fn Model.read_reply(self, reply: Reply) -> (Text, Model) {
  datagram = reply.datagram(Heading { tag: "q" })
  lines = datagram.lines()
  cited = @facts.filter((number, fact) => lines.has("#{number} {fact.words()}"))
  expect cited.size == lines.size - 1
  (lines[0].trim_prefix("q: ").trim_suffix(" ({cited.size})"), Model(cited))
}

fn check_answers(site: Site, model: Model) {
  for x in Spot.all {
    (date, for_date) = model.read_reply(answer(site, :date(Layer(x.name))))
    expect date == model.date(x) and date == for_date.date(x)
    for y in Spot.all {
      (age, for_age) = model.read_reply(answer(site, :compare(Layer(x.name), Layer(y.name))))
      expect age == model.age(x, y) and age == for_age.age(x, y)
    }
  }
}

// The server's state, beside the facts that ought to stand and all that has been sent.
type Day { state: State, facts: Map<Int, Fact> = Map(), sent: List<(Change, Outcome)> = [] }

fn Day.submit(edit self, position: Int, change: Change) -> Outcome {
  @state.submit(Tag("t{position}"), change, 1_000_000)
}

fn Day.send(edit self, change: Change) -> Outcome {
  outcome = @submit(@sent.size, change)
  @sent.push((change, outcome))
  outcome
}

fn Day.observe(edit self, fact: Fact) {
  model = Model(@facts)
  proposed = observed(fact.words())
  if @send(:record(proposed)) is :recorded(number) {
    expect model.allows(fact)
    @facts[number] = fact
    return
  }

  chain = order.find_conflict(@state.notebook.site(), proposed) else panic("it wasn't refused")
  (_, conflict) = model.read_reply(:listing("refused", chain, 0))
  expect not conflict.allows(fact)
}

fn Day.take_step(edit self, step: Step) {
  match step {
    :observe(fact) => @observe(fact)
    :relate(first, verb, second) => @observe(:pair(first, verb, second))
    :take_back(pick) => {
      number = Int(pick) % (@sent.size + 2)
      _ = @send(:withdraw(number))
      @facts.swap_remove(number)
    }
    :resend(pick) => {
      if @sent.is_empty() { return }
      position = Int(pick) % @sent.size
      (change, outcome) = @sent[position]
      expect @submit(position, change) == outcome
    }
  }
}

test "every answer agrees with the model, and follows from what it cites" (steps: [Step; 24]) {
  var day = Day { state: State() }, history = Map<Int, Model>()
  for step in steps {
    day.take_step(step)
    check_answers(day.state.notebook.site(), Model(day.facts))
    history[day.state.notebook.revision] = Model(day.facts)
  }

  for revision, model in history { check_answers(day.state.notebook.site_at(revision), model) }
}
