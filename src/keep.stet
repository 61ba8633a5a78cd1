// Decides --keep: whether one of the file's assignments takes the recommended plan's place.
import ./advice
import ./rows { Row }
import ./setup { Percent }
import ./trial { keeps_pace }

// `row` and `displaced` are positions in the table, and `roster_index` is as in a Row.
pub type Verdict =
  | recommended_anyway
  | kept(row: Size, displaced: Size)
  | over_pace(roster_index: Size)   // none of its rows keeps the pace
  | too_costly(roster_index: Size)  // those that do give up too much

// Of the assignment's rows that keep the pace, the best paid on average is kept, if it gives up at
// most `margin`. A tie goes to the smaller gap, and then to the earlier row.
pub fn decide(listed: [Row], recommended: Size?, roster_index: Size, margin: Percent) -> Verdict {
  require if recommended is some(advised) { advised < listed.size }
  claim (result is :recommended_anyway)
    == (recommended is some(advised) and listed[advised].roster_index == roster_index)

  claim match result {
    :recommended_anyway => true
    :kept(row, displaced) => recommended == displaced
      and row < listed.size
      and listed[row].roster_index == roster_index
      and advice.can_replace(listed[row].trial, listed[displaced].trial, margin)
    :over_pace(named) => named == roster_index and is_always_over(listed, roster_index)
    :too_costly(named) => named == roster_index
      and not is_always_over(listed, roster_index)
      and not (recommended is some(advised)
        and is_allowed(listed, roster_index, listed[advised], margin))
  }

  if recommended is some(advised) and listed[advised].roster_index == roster_index {
    return :recommended_anyway
  }

  within_pace = List.filled_by(listed.size, index => Size(index)).filter(index => {
    listed[index].roster_index == roster_index and listed[index].trial.is_known_to_keep_pace()
  })

  best = within_pace.min_by(index => {
    (-listed[index].trial.average_income().units, listed[index].trial.outcome.load_gap, index)
  }) else return :over_pace(roster_index)

  income = listed[best].trial.average_income()
  if recommended is some(advised)
      and advice.is_close(income, listed[advised].trial.average_income(), margin) {
    :kept(best, advised)
  } else {
    :too_costly(roster_index)
  }
}

// One of the assignment's rows could take the advised one's place.
pub spec fn is_allowed(listed: [Row], roster_index: Size, advised: Row, margin: Percent) -> Bool {
  any row in listed {
    row.roster_index == roster_index and advice.can_replace(row.trial, advised.trial, margin)
  }
}

pub spec fn is_always_over(listed: [Row], roster_index: Size) -> Bool {
  every row in listed {
    row.roster_index != roster_index or not keeps_pace(row.trial)
  }
}
