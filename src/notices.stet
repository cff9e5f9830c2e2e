// Telling a newcomer how a request ended, for as long as they may not have seen it.
import time { Date }
import server/backend { User }
import ./access
import ./brief
import ./matching
import ./request { Ending, Notice }
import ./state { State }

pub data ShownNotice { key circle_id: Text, circle_name: Text, ending: Ending }

export query mine(user: User, db: State) -> List<ShownNotice> {
  // A household is sent each of its own notices, and no others.
  claim every id: Text {
    if brief.owns(db, user.id, id) {
      succeeds and every circle_id: Text {
        every ending: Ending {
          result.any(it => it.circle_id == circle_id and it.ending == ending)
            == (db.notices.row((id, circle_id))?.ending == ending)
        }
      }
    }
  }

  (id, _) = access.own_household(db, user) else return []
  keys = db.notices.all().under(id).keys()
  prove every key: (Text, Text) {
    keys.has(key) == (key.0 == id and db.notices.row(key) is not none)
  }

  keys.map(key => shown(db, key))
}

fn shown(db: State, key: (Text, Text)) -> ShownNotice {
  Notice { circle_name, ending } = db.notices.get(key) else panic("the key is from this table")
  ShownNotice {
    circle_id: key.1,
    circle_name: db.circles.get(key.1)?.profile.name else circle_name,
    ending,
  }
}

pub fn add(edit db: State, household_id: Str, circle_id: Str, ending: Ending) {
  circle_name = db.circle(circle_id).profile.name
  db.notices.put((household_id, circle_id), Notice { circle_name, ending })
}

// Call this before the circle and its requests are deleted. A disabled account is told too, since
// it may be enabled.
pub fn tell_of_closing(edit db: State, circle_id: Str) {
  claim identical(db, State { ..old db, notices: db.notices })
  claim every key: (Text, Text) {
    if key.1 == circle_id and db.requests.row(key)?.status == :waiting {
      db.notices.row(key)?.ending == :closed
    } else {
      db.notices.row(key) == (old db).notices.row(key)
    }
  }

  keys = db.requests.all_with_key(it => it.waiting_for, circle_id).keys()
  prove every key: (Text, Text) {
    keys.has(key) == (key.1 == circle_id and db.requests.row(key)?.status == :waiting)
  }

  for key in keys { add(edit db, key.0, circle_id, :closed) }
}

// Call this when a household asks any circle. A decline is shown for as long as it stands.
pub fn clear(edit db: State, household_id: Str, today: Date) {
  claim identical(db, State { ..old db, notices: db.notices })
  claim every key: (Text, Text) {
    db.notices.row(key)
      == if key.0 == household_id and not stands(old db, key, today) {
        none
      } else {
        (old db).notices.row(key)
      }
  }

  ended = db.notices.all().under(household_id).keys().filter(key => not stands(db, key, today))
  prove every key: (Text, Text) {
    ended.has(key)
      == (key.0 == household_id and db.notices.row(key) is not none and not stands(db, key, today))
  }

  for done, key in ended {
    invariant every other: (Text, Text) {
      db.notices.row(other)
        == if ended[..done].has(other) { none } else { (old db).notices.row(other) }
    }

    db.notices.remove(key)
  }
}

fn stands(db: State, key: (Text, Text), today: Date) -> Bool {
  db.notices.get(key)?.ending is some(:declined(day, _)) and matching.decline_stands(day, today)
}
