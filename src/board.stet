// What a teacher sees of the latest check.
import server/backend { Staff }
import ./access
import ./mixups { Mixups }
import ./state { State }

export query mix_ups(staff: Staff, db: State) -> Mixups { mixups.find(db, access.teacher(staff)) }
