// Everything that the server saves.
part proofs/state

import server/saved_state
import server/store
import ./meaning
import ./notebook { Notebook, Site }
import ./observation { Evidence, Layer, Observation }
import ./order
import ./request { Change, Mistake, Tag }
import ./slip

// A refusal's chain may be long, so it's worked out again from its revision and not saved.
pub type Outcome =
  | recorded(number: Int)
  | refused(revision: Int)
  | withdrawn(number: Int)
  | missing(number: Int)
  | restored(number: Int)

// A change that was turned down has a receipt too. Otherwise a late copy of it could succeed,
// after the student had been told that it didn't.
data Receipt { change: Change, outcome: Outcome }

pub type State {
  pub readonly notebook: Notebook = Notebook.new(),
  receipts: store.Table<Tag, Receipt> = store.Table(),
}

pub State is store.Tables

pub fn State.new() -> State { State {} }

pub const database = saved_state.Database<State>.new()

pub spec fn State.has_receipt(self, tag: Tag, change: Change, outcome: Outcome) -> Bool {
  @receipts.row(tag) == Receipt { change, outcome }
}

// Pages and repeated refusals are read from earlier revisions, so this covers those too.
pub spec fn State.is_valid(self) -> Bool {
  @notebook.is_well_formed() and was_always_consistent(@notebook) and every tag: Tag {
    if @receipts.row(tag) is some(receipt) {
      has_grounds(@notebook, receipt.change, receipt.outcome)
    }
  }
}

spec fn was_always_consistent(book: Notebook) -> Bool {
  every revision: Int {
    if revision <= book.revision { meaning.is_consistent(book.site_at(revision)) }
  }
}

// A refusal names a revision of the site that does contradict the observation.
spec fn has_grounds(book: Notebook, change: Change, outcome: Outcome) -> Bool {
  :refused(revision) = outcome else return true
  revision <= book.revision and is_contradicted(change, book.site_at(revision))
}

spec fn is_contradicted(change: Change, site: Site) -> Bool {
  any proposed: Observation {
    proposes(change, site, proposed) and not order.is_uncontradicted(site, proposed)
  }
}

// The change asks for this observation to stand.
pub spec fn proposes(change: Change, site: Site, observation: Observation) -> Bool {
  match change {
    :record(proposed) => proposed == observation
    :restore(number) => site.has_recorded(Evidence { number, observation })
    :withdraw(_) => false
  }
}

pub proof fn new_state_is_valid() { claim State {}.is_valid() }

pub State is saved_state.Stored {
  fn rules(before: State, after: State, edit _tx: saved_state.Tx) {
    // No change, wherever it's made, can leave a layer older than itself, or its years clashing.
    proved require if before.is_valid() { after.is_valid() }

    // Nor can it alter an earlier revision, or a receipt.
    proved require if before.is_valid() { after.notebook.keeps_history_of(before.notebook) }
    proved require every tag: Tag {
      if before.receipts.row(tag) is some(receipt) { after.receipts.row(tag) == receipt }
    }

    // Nor can it add a new observation that has a slip. Older data may hold such a one, and that
    // can be restored like any other.
    proved require if before.is_valid() {
      adds_no_slip(before.notebook.site(), after.notebook.site())
    }
  }
}

spec fn adds_no_slip(before: Site, after: Site) -> Bool {
  every evidence: Evidence {
    if after.stands(evidence) and not before.has_recorded(evidence) {
      not meaning.has_slip(evidence.observation)
    }
  }
}

spec fn records_a_slip(change: Change) -> Bool {
  change is :record(proposed) and meaning.has_slip(proposed)
}

spec fn is_carried_out(change: Change, outcome: Outcome, before: Site, after: Site) -> Bool {
  match (change, outcome) {
    (:record(proposed), :recorded(number)) => not before.has_used(number)
      and every evidence: Evidence {
        after.stands(evidence)
          == (before.stands(evidence) or evidence == Evidence { number, observation: proposed })
      }
    (_, :refused(revision)) =>
      identical(after, before) and revision == before.revision and is_contradicted(change, before)
    (:withdraw(asked), :withdrawn(number)) => asked == number
      and before.has_used(number)
      and every evidence: Evidence {
        after.stands(evidence) == (before.stands(evidence) and evidence.number != number)
      }
    (:restore(asked), :restored(number)) => asked == number
      and before.has_used(number)
      and every evidence: Evidence {
        after.stands(evidence)
          == if evidence.number == number {
            before.has_recorded(evidence)
          } else {
            before.stands(evidence)
          }
      }
    (:withdraw(asked) | :restore(asked), :missing(number)) =>
      asked == number and not before.has_used(number) and identical(after, before)
    else => false
  }
}

spec fn withdraws_what_stands(change: Change, site: Site) -> Bool {
  change is :withdraw(number)
    and any evidence: Evidence { site.stands(evidence) and evidence.number == number }
}

pub data Full {}

// Carries out a change the first time that its tag is seen. A repeat only gets the first outcome.
pub fn State.submit(edit self, tag: Tag, change: Change, max_changes: Size) -> Outcome
    fails Mistake | Full {
  spec is_new_tag = (old @receipts).row(tag) is none

  claim if (old self).is_valid() { @is_valid() and @notebook.keeps_history_of(old @notebook) }

  // A new observation gets the error for its first slip, whether or not there's room.
  claim if is_new_tag and change is :record(proposed) {
    if meaning.has_second_from(proposed) {
      fails Mistake.several_years
    } else if meaning.has_impossible_year(proposed) {
      fails Mistake.year
    } else if meaning.has_stray_full_stop(proposed) {
      fails Mistake.layer
    } else if meaning.has_second_formed_by(proposed) {
      fails Mistake.several_years
    }
  }

  // Any other new change is decided if there's room, and does just what its outcome says.
  claim if is_new_tag and not records_a_slip(change) and (old @receipts).size() < max_changes {
    succeeds
  }

  claim if (old self).is_valid() and is_new_tag and succeeds {
    is_carried_out(change, result, (old @notebook).site(), @notebook.site())
  }

  // A restore brings back the very words that stood under that number, however long ago.
  claim if (old self).is_valid() and is_new_tag and succeeds {
    every revision: Int, evidence: Evidence {
      if result == :restored(evidence.number)
          and (old @notebook).site_at(revision).stands(evidence) {
        @notebook.site().stands(evidence)
      }
    }
  }

  // Restoring what already stands is never refused, and doesn't even use up a number.
  claim if (old self).is_valid() and is_new_tag and succeeds {
    every evidence: Evidence {
      if change == :restore(evidence.number) and (old @notebook).site().stands(evidence) {
        result == :restored(evidence.number) and identical(@notebook, old @notebook)
      }
    }
  }

  // With no room, only the withdrawal of an observation that stands is decided.
  claim if (old self).is_valid()
      and is_new_tag
      and not records_a_slip(change)
      and (old @receipts).size() >= max_changes {
    if withdraws_what_stands(change, (old @notebook).site()) { succeeds } else { fails Full }
  }

  // A repeat changes nothing and gets the first outcome, whose receipt is never lost.
  claim if fails or not is_new_tag { identical(self, old self) }
  claim if succeeds { @has_receipt(tag, change, result) }
  claim if (old @receipts).row(tag) is some(first) {
    if first.change == change {
      succeeds and result == first.outcome
    } else {
      fails Mistake.tag_reused
    }
  }

  claim @receipts.differs_only_at(old @receipts, tag)

  if @receipts.get(tag) is some(receipt) {
    if receipt.change != change { fail :tag_reused }
    return receipt.outcome
  }

  if change is :record(proposed) and slip.first_in(proposed) is some(mistake) { fail mistake }

  // A wrong observation can always be withdrawn, which at most doubles the receipts.
  is_correction = change is :withdraw(number) and @notebook.is_standing(number)
  if @receipts.size() >= max_changes and not is_correction { fail Full {} }

  outcome = match change {
    :record(proposed) => @record(proposed)
    :withdraw(number) => @withdraw(number)
    :restore(number) => @restore(number)
  }

  @receipts.insert(tag, Receipt { change, outcome })
  outcome
}

fn State.record(edit self, proposed: Observation) -> Outcome {
  claim if (old self).is_valid() { @is_valid() }
  claim if (old self).is_valid() {
    is_carried_out(:record(proposed), result, (old @notebook).site(), @notebook.site())
  }

  if order.find_conflict(@notebook.site(), proposed) is not none {
    return :refused(@notebook.revision)
  }

  number = @notebook.add(proposed)
  prove if (old self).is_valid() { @is_valid() } by {
    order.addition_is_consistent((old @notebook).site(), @notebook.site(), proposed)
    next_revision_is_valid(old self, self)
  }

  :recorded(number)
}

fn State.withdraw(edit self, number: Int) -> Outcome {
  claim if (old self).is_valid() { @is_valid() }

  was_found = @notebook.withdraw(number)
  prove if (old self).is_valid() { @is_valid() } by {
    order.removal_is_consistent((old @notebook).site(), @notebook.site())
    next_revision_is_valid(old self, self)
  }

  if was_found { :withdrawn(number) } else { :missing(number) }
}

fn State.restore(edit self, number: Int) -> Outcome {
  claim if (old self).is_valid() { @is_valid() }
  claim if (old self).is_valid() {
    is_carried_out(:restore(number), result, (old @notebook).site(), @notebook.site())
  }

  wanted = @notebook.site().recorded_as(number) else return :missing(number)
  if @notebook.is_standing(number) { return :restored(number) }

  // What was recorded or restored in its absence may contradict it.
  if order.find_conflict(@notebook.site(), wanted) is not none {
    return :refused(@notebook.revision)
  }

  @notebook.restore(number)
  prove if (old self).is_valid() { @is_valid() } by {
    order.addition_is_consistent((old @notebook).site(), @notebook.site(), wanted)
    next_revision_is_valid(old self, self)
  }

  :restored(number)
}
