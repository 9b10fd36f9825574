// What each rule in state.stet means. Each function compares the saved data before a change with
// the data after it, and says whether its rule was kept.
import ./state { State }

// ## Weeks

pub fn terms_and_stages_stay(before: State, after: State) -> Bool {
  after.weeks.all_changes(before.weeks, (_, old_week, new_week) => {
    old_week?.stage == new_week?.stage and old_week?.book.terms == new_week?.book.terms
  })
}

pub fn closed_weeks_stay(before: State, after: State) -> Bool {
  after.weeks.all_old_rows(before.weeks, week => week.stage != :closed)
}

pub fn batches_can_be_made(before: State, after: State) -> Bool {
  after.weeks.all_new_values(
    before.weeks,
    week => week.book,
    book => book.batches() <= book.terms.max_batches,
  )
}
