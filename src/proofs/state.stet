// Why a change leaves the earlier revisions consistent, and their refusals sound.
part of state

proof fn next_revision_is_valid(before: State, after: State) {
  require before.is_valid(), identical(after.receipts, before.receipts)
  require after.notebook.is_well_formed(), after.notebook.keeps_history_of(before.notebook)
  require after.notebook.revision <= before.notebook.revision + 1
  require meaning.is_consistent(after.notebook.site())
  claim after.is_valid()

  prove every revision: Int {
    if revision <= before.notebook.revision {
      meaning.is_consistent(after.notebook.site_at(revision))
    }
  } by {
    order.removal_is_consistent(before.notebook.site_at(revision), after.notebook.site_at(revision))
  }

  prove every change: Change, outcome: Outcome {
    if has_grounds(before.notebook, change, outcome) {
      has_grounds(after.notebook, change, outcome)
    }
  }
}
