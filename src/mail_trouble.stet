// Tells the office when mail isn't getting through.
import time { Date }
import zone { LocalTime }
import server/backend { Now, Staff }
import server/jobs
import server/store
import ./digest
import ./letters { Letters }
import ./outbox
import ./reminders { Reminders }
import ./state { database, State }
import ./told { Unsent }

// How many mails have been failing for over an hour, or were given up since one last went.
export query failing(_: Staff, now: Now) -> Int {
  db = database.state()
  last_mail_at = db.last_mail_at
  db.mails_given_up + store.read_state(database.jobs(), all => {
    count_in(all, Letters {}, now, last_mail_at) + count_in(all, Reminders {}, now, last_mail_at)
  })
}

fn count_in<Q: jobs.Queue>(all: jobs.Snapshot, queue: Q, now: Moment, last_mail_at: Moment) -> Int {
  all.stuck(queue, most: all.count(queue) + all.count_given_up(queue)).count(job => {
    // The queue only gives up a letter whose last try panicked, or was an earlier build's.
    if job.is_given_up { return last_mail_at < job.added_at + outbox.time_to_try }
    now - job.added_at > 1h
  })
}

// Call this before each try at a household's digest, and when its job ends. If a date that the last
// try was about has run out of time since, that mail is given up. One that's no longer needed
// isn't.
pub fn note_what_is_due(edit db: State, id: Text, clock: LocalTime) {
  if db.unsent.get(id) is some(last) and last.dates.any(date => is_over(db, last, date, clock)) {
    db.mails_given_up += 1
  }

  if digest.due_to(db, id, clock) is some(due) {
    dates = due.items.filter(it => it.is_due()).map(it => it.date)
    db.unsent.put(id, Unsent { circle_id: due.circle_id, dates })
  } else {
    db.unsent.remove(id)
  }
}

// This also covers a digest whose time has run out, but whose next try hasn't come to notice that.
pub fn note_mail_gone(edit db: State, now: Moment) {
  (db.last_mail_at, db.mails_given_up) = (now, 0)
  clock = db.clock(now)
  for id in db.unsent.all().keys() {
    last = db.unsent.get(id) else panic("the key is from this table")
    dates = last.dates.filter(date => not is_over(db, last, date, clock))
    if dates != last.dates { db.unsent.put(id, Unsent { ..last, dates }) }
  }
}

fn is_over(db: State, unsent: Unsent, date: Date, clock: LocalTime) -> Bool {
  // Today's gathering may have begun before its circle closed.
  circle = db.circles.get(unsent.circle_id) else return date <= clock.date
  circle.as_of(clock).is_over(date, clock)
}
