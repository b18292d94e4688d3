// Everything that the server saves.
import server/saved_state
import server/store
import ./notebook { Notebook }
import ./order
import ./request { Change }

pub type State { pub readonly notebook: Notebook = Notebook.new() }

pub State is store.Tables

pub const database = saved_state.Database<State>.new()

pub State is saved_state.Stored {
  fn rules(_before: State, _after: State, edit _tx: saved_state.Tx) {}
}

pub type Outcome =
  | recorded(number: Int)
  | refused(revision: Int)
  | withdrawn(number: Int)
  | missing(number: Int)

pub fn State.apply(edit self, change: Change) -> Outcome {
  match change {
    :record(proposed) => {
      if order.find_conflict(@notebook.site(), proposed) is not none {
        return :refused(@notebook.revision)
      }

      :recorded(@notebook.add(proposed))
    }
    :withdraw(number) => if @notebook.withdraw(number) {
      :withdrawn(number)
    } else {
      :missing(number)
    }
  }
}
