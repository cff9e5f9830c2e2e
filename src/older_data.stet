// This and older_circle.stet only open the data of earlier builds. A parish may skip releases or
// restore an old backup, so they have to stay.
import server/rules
import ./disabled
import ./matching
import ./notices
import ./state { database, State }

// Each start calls this, before it serves anyone.
pub fn bring_up_to_date() {
  // A build that had no `State.disabled` may have disabled or enabled any account.
  database.change(rules.no_caller(), (db, tx) => {
    for member in tx.members.list().items { disabled.update(edit db, tx, member.id) }
  })

  database.change(rules.no_caller(), (db, _) => add_old_declines(edit db))
}

// This is for the declines that a build without notices saved. It only runs once, or a notice could
// come back after the request that had cleared it was deleted with its circle.
fn add_old_declines(edit db: State) {
  if db.has_notices_of_old_declines { return }
  db.has_notices_of_old_declines = true
  for key in db.requests.all().keys() {
    invariant every other: (Text, Text) {
      if (old db).notices.row(other) is some(notice) { db.notices.row(other) == notice }
    }

    some(:declined(day, reply)) = db.requests.get(key)?.status else continue
    asked_on = db.requests.all().under(key.0).map(row => row.value().asked_on)
    if asked_on.all(date => matching.decline_stands(day, date)) and not db.notices.has(key) {
      notices.add(edit db, key.0, key.1, :declined(day, reply))
    }
  }
}
