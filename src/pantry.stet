// What's on the shelves, and what the forecast makes of it.
import time { Date }
import server/backend { Now, User }
import ../share/pace { CookingDays }
import ../share/units { Count }
import ./access
import ./deliveries { Note }
import ./foods { ListedFood }
import ./outlook
import ./roles
import ./state { State }

// `free` is what's on the shelf and isn't set aside. `surplus` is how much of that is still good
// but will be left over.
pub data ShelvedDelivery {
  key id: Text,
  use_by: Date,
  is_expired: Bool,
  source: Note,
  received: Count,
  free: Count,
  surplus: Count,
  set_aside: Count,
  may_correct: Bool,
}

// The deliveries are in the order that the forecast uses them.
pub data Stock { food: ListedFood, taken_today: Size, deliveries: List<ShelvedDelivery> }

pub data Kitchen { today: Date, cooking_days: CookingDays, time_zone: Text, is_manager: Bool }

export query kitchen(user: User, db: State, now: Now) -> Kitchen {
  Kitchen {
    today: db.today(now),
    cooking_days: db.schedule.cooking_days,
    time_zone: db.schedule.time_zone,
    is_manager: roles.is_manager(user.role),
  }
}

export query all(user: User, db: State, now: Now) -> List<Stock> {
  today = db.today(now)
  db.foods.all_by(it => it.name).keys().map(id => stock_of(db, user, id, today))
}

export query one(user: User, db: State, now: Now, food_id: Text) -> Stock {
  stock_of(db, user, food_id, db.today(now))
}

fn stock_of(db: State, user: User, food_id: Str, today: Date) -> Stock {
  left_over = outlook.left_over(db, food_id, today)
  shelved = db.deliveries.all_with_key(it => it.on_shelf, food_id).map(row => {
    (id, saved) = (row.key(), row.value())
    is_expired = saved.use_by < today
    ShelvedDelivery {
      id,
      use_by: saved.use_by,
      is_expired,
      source: saved.source,
      received: saved.received,
      free: saved.free(),
      surplus: if is_expired { 0 } else { left_over.get(id) else 0 },
      set_aside: saved.set_aside,
      may_correct: access.correction_refusal(user.id, user.role, saved) is none,
    }
  })

  Stock {
    food: foods.listed(db, food_id, access.food(db, food_id), today),
    taken_today: outlook.taken_on(db, food_id, today),
    deliveries: shelved.sorted_by(it => it.use_by),
  }
}
