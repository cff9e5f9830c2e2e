// Mail that fails: how long it's tried, when it's given up, and when the office is warned.
//
// A mail counts toward the warning while it has been failing for over an hour. That ends when it
// goes, or is no longer needed.
//
// A mail also counts once it's given up, by `give_up_letter` or `give_up_overdue_digest`. That ends
// when any other mail goes, in `end_warning`. `is_warned_of` has the one rare case that neither
// function sees.
import time { Date }
import zone { LocalTime }
import server/backend { Now, Staff }
import server/jobs
import server/store
import ./digest { Digest }
import ./letters { Letters }
import ./reminders { Reminders }
import ./state { database, State }

const time_to_try = 72h
const time_before_warning = 1h

// A job's owner is the household that it mails, so each gets one mail at a time. Run a queue at the
// pace `:exact`, under which one address's failures don't slow the rest.
pub const retries: jobs.Options = jobs.Options {
  waits: [1m, 10m],
  give_up: :after(time_to_try),
  keep_given_up_for: 24h * 365 * 100,  // so that `is_warned_of` can go on counting them
  max_concurrent: 16,
  max_concurrent_per_owner: 1,
}

// ## The warning

// How many mails the office is warned of.
export query failing(_: Staff, now: Now) -> Int {
  db = database.state()
  last_mail_at = db.last_mail_at
  db.mails_given_up + store.read_state(database.jobs(), all => {
    count_in(all, Letters {}, now, last_mail_at) + count_in(all, Reminders {}, now, last_mail_at)
  })
}

fn count_in<Q: jobs.Queue>(all: jobs.Snapshot, queue: Q, now: Moment, last_mail_at: Moment) -> Int {
  all.stuck(queue, most: all.count(queue) + all.count_given_up(queue))
    .count(job => is_warned_of(job, now, last_mail_at))
}

// The queue itself only gives up a letter that never reached `give_up_letter`, because its last try
// panicked or was an earlier build's. Its job is then the only record of it. That counts until
// another mail goes, or until disabling its reader removes it.
fn is_warned_of<T>(job: jobs.Job<T>, now: Moment, last_mail_at: Moment) -> Bool {
  if job.is_given_up { return last_mail_at < job.added_at + time_to_try }
  now - job.added_at > time_before_warning
}

// Call this when any mail has gone. It also forgives a digest whose time has run out, but whose
// next try hasn't come to notice that.
pub fn end_warning(edit db: State, now: Moment) {
  (db.last_mail_at, db.mails_given_up) = (now, 0)
  clock = db.clock(now)
  for id in db.unsent.all().keys() {
    last = db.unsent.get(id) else panic("the key is from this table")
    dates = last.dates.filter(date => not is_overdue(db, last, date, clock))
    if dates != last.dates { db.unsent.put(id, Unsent { ..last, dates }) }
  }
}

// ## Giving up

// Call this when a letter's last try has failed.
pub fn give_up_letter(edit db: State) { db.mails_given_up += 1 }

// What a household's digest was about at its last try, as it's saved until the digest has gone. A
// digest has no last try, so this is what tells one that ran out of time from one that's no longer
// needed.
pub data Unsent { circle_id: Text, dates: List<Date> }

// Gives up the household's unsent digest if one of its dates has run out of time. Call this before
// each try and when the job ends, and then `set_unsent`, so that it's only counted once.
pub fn give_up_overdue_digest(edit db: State, id: Text, clock: LocalTime) {
  if db.unsent.get(id) is some(last) and last.dates.any(date => is_overdue(db, last, date, clock)) {
    db.mails_given_up += 1
  }
}

pub fn set_unsent(edit db: State, id: Text, due: Digest?) {
  if due is some(next) {
    dates = next.items.filter(it => it.is_due()).map(it => it.date)
    db.unsent.put(id, Unsent { circle_id: next.circle_id, dates })
  } else {
    db.unsent.remove(id)
  }
}

fn is_overdue(db: State, unsent: Unsent, date: Date, clock: LocalTime) -> Bool {
  // Today's gathering may have begun before its circle closed.
  circle = db.circles.get(unsent.circle_id) else return date <= clock.date
  circle.stage_of(date, clock) is :over
}
