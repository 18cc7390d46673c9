// The stored data. Each subject has a part in state/, with the rules that every change follows,
// what stays true of its rows, and the code that reads and changes them.
part state/charts, state/labels, state/estimates, state/standings, state/nights

import error
import time { Date }
import server/saved_state { Tx }
import server/store
import ./access
import ./charts { Chart, ChartIndexes, Comparisons, Rename }
import ./estimates { Computed, Estimate, EstimateIndexes, Report }
import ./labels { Identity, Labels, first_holder }
import ./magnitudes { Magnitude, interpolate }
import ./names { Name }
import ./new_names
import ./nights { Contribution, Summary, Tally }
import ./readings { Brightness }
import ./refusals
import ./standings { Action, Event, Reason, Standing }

pub type State {
  // The latest revision of each chart, by the chart's name.
  pub readonly charts: store.Table<Text, Chart, store.InMemory, ChartIndexes> = store.Table(),

  // The revisions that those have replaced, by the chart's name and the revision's number.
  pub readonly superseded: store.Table<(Text, Int), Chart> = store.Table(),

  // By the estimate's id.
  pub readonly estimates: store.Table<Text, Estimate, store.InMemory, EstimateIndexes> =
    store.Table(),

  // Which comparison star each chart's labels mean.
  pub readonly labels: Labels = Labels(),
}

pub State is store.Tables

pub const database = saved_state.Database<State>.new()

pub State is saved_state.Stored {
  fn rules(before: State, after: State, edit tx: Tx) {
    // A new table won't compile until it's listed here.
    State { charts: _, superseded: _, estimates: _, labels: _ } = after

    keep_chart_rules(before, after, edit tx)
    keep_label_rules(before, after, edit tx)
    keep_estimate_rules(before, after, edit tx)
    keep_standing_rules(before, after, edit tx)

    // Only the tests that break a rule on purpose skip the proof.
    if not tx.skips_proof {
      proved require if before.is_valid() { after.is_valid() }
    }
  }
}

// What's true of all of the rows together. It's proved of a new store and kept by every change, and
// nothing checks it as the server runs.
pub spec fn State.is_valid(self) -> Bool {
  @has_whole_history()
    and @has_each_estimates_chart()
    and @has_whole_corrections()
    and @labels.is_valid()
    and @has_plain_labels_until_renamed()
}

pub proof fn new_state_is_valid() { claim State {}.is_valid() }

// A route's `Reviewer` has turned observers away already, but a proof can't tie that to `tx.role`.
fn check_is_reviewer(tx: Tx) {
  if tx.role < access.reviewer_role { fail error.forbidden() }
}
