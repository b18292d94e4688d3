// Everything that the server saves.
import server/saved_state
import server/store
import ./notebook { Notebook }
import ./order
import ./request { Change, Mistake, Tag }

// A refusal's chain may be long, so it's worked out again from its revision and not saved.
pub type Outcome =
  | recorded(number: Int)
  | refused(revision: Int)
  | withdrawn(number: Int)
  | missing(number: Int)

// A change that was turned down has a receipt too. Otherwise a late copy of it could succeed,
// after the student had been told that it didn't.
data Receipt { change: Change, outcome: Outcome }

pub type State {
  pub readonly notebook: Notebook = Notebook.new(),
  receipts: store.Table<Tag, Receipt> = store.Table(),
}

pub State is store.Tables

pub fn State.new() -> State { State {} }

pub const database = saved_state.Database<State>.new()

pub State is saved_state.Stored {
  fn rules(_before: State, _after: State, edit _tx: saved_state.Tx) {}
}

pub data Full {}

// Carries out a change the first time that its tag is seen. A repeat only gets the first outcome.
pub fn State.submit(edit self, tag: Tag, change: Change, max_changes: Size) -> Outcome
    fails Mistake | Full {
  if @receipts.get(tag) is some(receipt) {
    if receipt.change != change { fail :tag_reused }
    return receipt.outcome
  }

  // A wrong observation can always be withdrawn, which at most doubles the receipts.
  is_correction = change is :withdraw(number) and @notebook.can_withdraw(number)
  if @receipts.size() >= max_changes and not is_correction { fail Full {} }

  outcome = @apply(change)
  @receipts.insert(tag, Receipt { change, outcome })
  outcome
}

fn State.apply(edit self, change: Change) -> Outcome {
  match change {
    :record(proposed) => {
      if order.find_conflict(@notebook.site(), proposed) is not none {
        return :refused(@notebook.revision)
      }

      :recorded(@notebook.add(proposed))
    }
    :withdraw(number) => if @notebook.withdraw(number) {
      :withdrawn(number)
    } else {
      :missing(number)
    }
  }
}
