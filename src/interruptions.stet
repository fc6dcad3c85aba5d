// Counts the interruptions that src/seating.stet records.
import server/members { Members }
import ./reports
import ./state { State }
import ./views { AttendantSummary }

pub data Tally { attendant: AttendantSummary, count: Int }

// Whoever made the most comes first.
pub fn tallies(state: State, accounts: Members, start: Moment, end: Moment) -> List<Tally> {
  var counts = Map<Text, Int>()
  for row in state.interruptions.all_by(it => it.at).from(start).before(end) {
    counts.increment(row.value().attendant)
  }

  counts
    .map((id, count) => Tally { attendant: views.attendant(accounts, id), count })
    .sorted_by(tally => (-tally.count, reports.name_order(tally.attendant)))
}
