// The site's notebook, which holds the observations. No conclusion is ever stored.
import server/store
import ./observation { Evidence, Observation }

data Entry { observation: Observation }

// `revision` counts the changes so far. An observation's number is the revision that added it.
pub type Notebook {
  pub readonly revision: Int = 0,
  entries: store.Table<Int, Entry> = store.Table(),
}

pub Notebook is store.Tables

pub fn Notebook.new() -> Notebook { Notebook {} }

// Returns the observation's number.
pub fn Notebook.add(edit self, observation: Observation) -> Int {
  @revision += 1
  @entries.insert(@revision, Entry { observation })
  @revision
}

pub fn Notebook.all_evidence(self) -> List<Evidence> {
  @entries.all()
    .to_list()
    .map(((number, entry)) => Evidence { number, observation: entry.observation })
}
