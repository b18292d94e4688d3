// The site's notebook, which holds the observations. No conclusion is ever stored, so none can
// outlive the observations that it rests on.
import server/store
import ./observation { Evidence, Layer, Observation }

// `withdrawn_at` is the revision that withdrew it, unless it's been restored since. `restored_at`
// is the last revision that brought it back.
data Entry { observation: Observation, withdrawn_at: Int? = none, restored_at: Int? = none }

// `formed_by_until` has each `formed by`, under the last revision at which it stands.
data EntryIndexes { layer: store.Index<Layer>, formed_by_until: store.Index<Int> }

EntryIndexes is store.Indexes<Int, Entry> {
  fn add_keys(edit self, _number: Int, entry: Entry) {
    match entry.observation {
      :relation(first, _, second) => {
        @layer.add(first)
        @layer.add(second)
      }
      :find(layer, _, _) => @layer.add(layer)
      :formed_by(layer, _, _) => {
        @layer.add(layer)
        @formed_by_until.add(if entry.withdrawn_at is some(at) { at - 1 } else { Int.max_value() })
      }
    }
  }
}

// `revision` goes up by one whenever an observation is added, withdrawn or brought back, so a
// change that's refused or alters nothing isn't counted. An observation's number is the revision
// that added it.
pub type Notebook {
  pub readonly revision: Int = 0,
  entries: store.Table<Int, Entry, store.InMemory, EntryIndexes> = store.Table(),

  // Each withdrawal that was undone, as (number, restored_at) to withdrawn_at. These aren't in the
  // entry, which would then grow with each restore, and be saved whole every time.
  absences: store.Table<(Int, Int), Int> = store.Table(),
}

pub Notebook is store.Tables

pub fn Notebook.new() -> Notebook { Notebook {} }

// No entry speaks of a revision that's still to come, and no absence outlasts its last restore.
pub spec fn Notebook.is_well_formed(self) -> Bool {
  (every number: Int {
    if @entries.row(number) is some(entry) {
      number <= @revision
        and (if entry.withdrawn_at is some(at) { at <= @revision })
        and if entry.restored_at is some(last) { last <= @revision }
    }
  })
    and every number: Int, restored_at: Int {
      if @absences.row((number, restored_at)) is not none {
        @entries.row(number) is some(entry)
          and entry.restored_at is some(last)
          and restored_at <= last
      }
    }
}

pub spec fn Notebook.keeps_history_of(self, earlier: Notebook) -> Bool {
  earlier.revision <= @revision
    and (every number: Int {
      if earlier.site().has_used(number) { @site().has_used(number) }
    })
    and (every evidence: Evidence {
      if earlier.site().has_recorded(evidence) { @site().has_recorded(evidence) }
    })
    and every revision: Int, evidence: Evidence {
      if revision <= earlier.revision {
        @site_at(revision).stands(evidence) == earlier.site_at(revision).stands(evidence)
      }
    }
}

// Returns the observation's number.
pub fn Notebook.add(edit self, observation: Observation) -> Int {
  claim if (old self).is_well_formed() { @is_well_formed() and @keeps_history_of(old self) }
  claim if (old self).is_well_formed() {
    every evidence: Evidence {
      @site().stands(evidence)
        == ((old self).site().stands(evidence)
          or evidence == Evidence { number: result, observation })
    }
  }

  @revision += 1
  @entries.insert(@revision, Entry { observation })
  @revision
}

pub fn Notebook.is_standing(self, number: Int) -> Bool {
  claim if @is_well_formed() {
    result == any evidence: Evidence { @site().stands(evidence) and evidence.number == number }
  }

  prove if @is_well_formed() and @entries.row(number) is some(row) and row.withdrawn_at is none {
    @site().stands(Evidence { number, observation: row.observation })
  }

  @entries.get(number) is some(entry) and entry.withdrawn_at is none
}

// Returns false if no observation has that number. Withdrawing one again changes nothing.
pub fn Notebook.withdraw(edit self, number: Int) -> Bool {
  claim if (old self).is_well_formed() { result == (old self).site().has_used(number) }
  claim if (old self).is_well_formed() { @is_well_formed() and @keeps_history_of(old self) }
  claim if (old self).is_well_formed() {
    every evidence: Evidence {
      @site().stands(evidence) == ((old self).site().stands(evidence) and evidence.number != number)
    }
  }

  entry = @entries.get(number) else return false
  if entry.withdrawn_at is none {
    @revision += 1
    @entries.put(number, Entry { ..entry, withdrawn_at: @revision })
  }

  true
}

// Changes nothing unless that observation is withdrawn.
pub fn Notebook.restore(edit self, number: Int) {
  claim if (old self).is_well_formed() { @is_well_formed() and @keeps_history_of(old self) }
  claim if (old self).is_well_formed() {
    every evidence: Evidence {
      @site().stands(evidence)
        == ((old self).site().stands(evidence)
          or (evidence.number == number and (old self).site().has_recorded(evidence)))
    }
  }

  entry = @entries.get(number) else return
  withdrawn_at = entry.withdrawn_at else return
  @revision += 1
  @absences.insert((number, @revision), withdrawn_at)
  @entries.put(number, Entry { ..entry, withdrawn_at: none, restored_at: @revision })
}

// The site as the notebook described it at one revision. Later changes don't alter it.
pub type Site { notebook: read Notebook, pub readonly revision: Int }

pub fn Notebook.site(self) -> Site { @site_at(@revision) }

pub fn Notebook.site_at(self, revision: Int) -> Site { Site { notebook: self, revision } }

// The observation had been recorded under that number by this revision, and wasn't withdrawn then.
pub spec fn Site.stands(self, evidence: Evidence) -> Bool {
  entry = @notebook.entries.row(evidence.number) else return false
  entry.observation == evidence.observation and @is_current(evidence.number, entry)
}

// An observation had been recorded under that number by this revision, whether or not it stands.
pub spec fn Site.has_used(self, number: Int) -> Bool {
  number <= @revision and @notebook.entries.row(number) is not none
}

// This observation had been recorded by this revision, whether or not it stands.
pub spec fn Site.has_recorded(self, evidence: Evidence) -> Bool {
  entry = @notebook.entries.row(evidence.number) else return false
  entry.observation == evidence.observation and evidence.number <= @revision
}

spec fn Site.is_current(self, number: Int, entry: Entry) -> Bool {
  number <= @revision
    and (if entry.withdrawn_at is some(at) { @revision < at })
    and if entry.restored_at is some(last) and @revision < last { not @is_absent(number) }
}

spec fn Site.is_absent(self, number: Int) -> Bool {
  any restored_at: Int {
    @notebook.absences.row((number, restored_at)) is some(withdrawn_at)
      and withdrawn_at <= @revision < restored_at
  }
}

// Returns what had been recorded under that number by this revision, whether or not it stands.
pub fn Site.recorded_as(self, number: Int) -> Observation? {
  claim (result is not none) == @has_used(number)
  claim if result is some(observation) { @has_recorded(Evidence { number, observation }) }

  if number > @revision { return none }
  @notebook.entries.get(number)?.observation
}

pub fn Site.all_evidence(self) -> List<Evidence> {
  claim every evidence: Evidence { result.has(evidence) == @stands(evidence) }

  @standing(@notebook.entries.all().to_list())
}

pub fn Site.evidence_about(self, layer: Layer) -> List<Evidence> {
  claim every evidence in result { @stands(evidence) and evidence.observation.mentions(layer) }
  claim every evidence: Evidence {
    if @stands(evidence) and evidence.observation.mentions(layer) { result.has(evidence) }
  }

  @standing(@notebook.entries.all_with_key(it => it.layer, layer).to_list())
}

// This takes no search, and lets a site with no `formed by` skip those for latest years and
// clashes. At an earlier revision, it also counts one that has been recorded since.
pub fn Site.may_have_formed_by(self) -> Bool {
  claim every evidence: Evidence {
    if @stands(evidence) and evidence.observation is :formed_by(_, _, _) { result }
  }

  not @notebook.entries.all_by(it => it.formed_by_until).from(@revision).limit(1).keys().is_empty()
}

fn Site.standing(self, rows: [(Int, Entry)]) -> List<Evidence> {
  claim every evidence in result {
    any (number, entry) in rows {
      @is_current(number, entry) and evidence == Evidence { number, observation: entry.observation }
    }
  }

  claim every (number, entry) in rows {
    if @is_current(number, entry) {
      result.has(Evidence { number, observation: entry.observation })
    }
  }

  var found = List<Evidence>()
  for (number, entry) in rows {
    was_withdrawn = entry.withdrawn_at is some(at) and at <= @revision
    if number <= @revision and not was_withdrawn and not @awaits_restore(number, entry) {
      found.push(Evidence { number, observation: entry.observation })
    }
  }

  found
}

// Returns true if the observation was withdrawn at this revision, and a later one brought it back.
fn Site.awaits_restore(self, number: Int, entry: Entry) -> Bool {
  claim result == (entry.restored_at is some(at) and @revision < at and @is_absent(number))

  last = entry.restored_at else return false
  if last <= @revision { return false }

  absences = @notebook.absences.all().under(number).to_list()
  prove every (key, withdrawn_at) in absences {
    key.0 == number and @notebook.absences.row((number, key.1)) == withdrawn_at
  }

  absences.any((((_, restored_at), withdrawn_at)) => withdrawn_at <= @revision < restored_at)
}
