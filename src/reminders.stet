// Finds the members who are due a digest, and sends it. A job names only the household, so what it
// sends is what's due at that try.
import time { Date }
import zone { LocalTime }
import server/jobs
import server/private_rows
import server/rules
import server/saved_state { Tx }
import ./brief
import ./circle { is_past_in_every_zone }
import ./digest { Digest }
import ./digest_wording
import ./mail_trouble
import ./outbox { Mail }
import ./state { database, State }

pub data Reminders {}

pub Reminders is jobs.Queue { name = "reminders" }

// ## Finding what's due

// Waiting for a sweep often gives a leader time to finish a change, or to undo it.
const between_sweeps = 5m

// Runs until the server stops.
pub fn find_all() {
  jobs.every(database, "find reminders", between_sweeps, sweep)
}

// Every change ends with this. If a gathering is about to begin, the next sweep may be too late.
pub fn add_for_change(before: State, after: State, edit tx: Tx) {
  _ = after.circles.all_changes(before.circles, (_, _, changed) => {
    circle = changed else return true
    (clock, soon) = (after.clock(tx.now), after.clock(tx.now + between_sweeps * 2))
    if circle.as_of(clock).dates.size > circle.as_of(soon).dates.size {
      for id in circle.members { add_if_due(after, edit tx, id, clock) }
    }

    true
  })
}

fn sweep(edit db: State, edit tx: Tx) {
  clock = db.clock(tx.now)
  for circle in db.circles.all().values() {
    for id in circle.members { add_if_due(db, edit tx, id, clock) }
  }

  forget_what_is_over(edit db, clock.date)
}

fn add_if_due(db: State, edit tx: Tx, id: Text, clock: LocalTime) {
  if digest.due_to(db, id, clock) is not none and Reminders {}.count_for(tx, id) == 0 {
    Reminders {}.add(edit tx, id, id)
  }
}

fn forget_what_is_over(edit db: State, today: Date) {
  for key in db.told.all().keys() {
    if is_past_in_every_zone(key.2, today) { db.told.remove(key) }
  }

  for key in db.request_mailed_on.all().keys() {
    if not db.requests.has(key) { db.request_mailed_on.remove(key) }
  }
}

// ## Sending

// Runs until the server stops. The queue never gives a job up, since it ends when nothing is due.
pub fn send_all() {
  options = jobs.Options { ..mail_trouble.retries, give_up: :not_ever }
  Reminders {}.run(database, :exact, send, record, options: options)
}

fn send(job: jobs.Job<Text>) -> Digest? {
  claim never uses private_rows.read_as

  database.change(rules.no_caller(), (db, tx) => {
    _ = give_up_and_find_due(edit db, job.value, tx.now)
  })

  (due, mail) = try write_now(job.value)
  var was_begun = false
  outbox.send(mail, () => {
    was_begun = database.change(rules.no_caller(), (db, tx) => begin_if_due(edit db, due, tx.now))
    was_begun
  }) catch e {
    if was_begun and e.had_no_effect() {
      database.change(rules.no_caller(), (db, _) => due.set_may_have_gone(edit db, false))
    }

    fail e
  }

  due
}

fn begin_if_due(edit db: State, due: Digest, now: Moment) -> Bool {
  claim if result {
    brief.may_remind(old db, due.account_id, due.reader_id, due.circle_id)
  }

  if digest.due_to(db, due.reader_id, db.clock(now)) != due { return false }
  due.set_may_have_gone(edit db, true)
  true
}

fn write_now(id: Text) -> (Digest, Mail)? {
  db = database.state()
  clock = db.clock(Clock.now())
  due = try digest.due_to(db, id, clock)
  mail = digest_wording.write(db, due, clock.date)
  (due, mail)
}

fn record(edit db: State, edit tx: Tx, id: Text, sent: Digest?) {
  if sent is some(due) {
    due.record(edit db)
    mail_trouble.end_warning(edit db, tx.now)
  }

  // A change that came while the mail was going added no job, since there was this one.
  if give_up_and_find_due(edit db, id, tx.now) is not none { Reminders {}.add(edit tx, id, id) }
}

// Gives up what has run out of time for this household, and returns what's due to it now.
fn give_up_and_find_due(edit db: State, id: Text, now: Moment) -> Digest? {
  clock = db.clock(now)
  mail_trouble.give_up_overdue_digest(edit db, id, clock)
  due = digest.due_to(db, id, clock)
  mail_trouble.set_unsent(edit db, id, due)
  due
}
