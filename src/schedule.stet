// The days that the kitchen cooks, and the clock that it goes by.
import calls { Edit }
import tzdata
import server/backend { Tx, User }
import ../share/pace { CookingDays }
import ./access
import ./rows
import ./state { State }

pub data Schedule { cooking_days: CookingDays, time_zone: Text }

fn shown(saved: rows.Schedule) -> Schedule {
  Schedule { cooking_days: saved.cooking_days, time_zone: saved.time_zone }
}

export query get(_user: User, db: State) -> Schedule { shown(db.schedule) }

export query time_zones(_user: User) -> List<Text> { tzdata.names() }

export mutation update(edit db: State, edit tx: Tx, change: Edit<Schedule>) -> Schedule {
  access.check_manager(tx, "change the kitchen's days or time zone")
  Schedule { cooking_days, time_zone } = change.over(shown(db.schedule))
  if tzdata.load(time_zone) is none {
    fail calls.invalid("Choose a time zone from the list.", field: "time_zone")
  }

  db.schedule = rows.Schedule { cooking_days, time_zone }
  shown(db.schedule)
}
