// Who may see what. Queries and mutations get their rows from these functions, and don't test the
// user themselves. An export that takes `Staff` is only for managers.
import server/backend { Staff }
import ../share/boats { Sailing }
import ./state { State }

pub fn timetable(db: State, _: Staff) -> List<(Text, Sailing)> { db.sailings.all().to_list() }
