// The mail about requests, answers, new leaders, removals and closings. A change leaves a letter,
// which says only what happened. Its words are written from the rows at each try, so that it's
// still true if it goes late.
import json { Json }
import zone { LocalTime }
import server/jobs
import server/private_rows
import server/saved_state { Tx }
import ./brief
import ./circle { Circle, CircleName }
import ./mail_trouble
import ./mail_wording
import ./matching
import ./outbox { Mail }
import ./state { database, State }

pub type News = asked(by: Text) | welcomed | declined | leads | removed | closed

// Each id is a household's. The circle's name is kept for when it has closed.
pub data Letter { to: Text, circle_id: Text, circle_name: CircleName, news: News }

News is Json
Letter is Json { is_saved = true }

pub data Letters {}

pub Letters is jobs.Queue {
  name = "letters"
  Value = Letter
}

// ## What a change leaves

// Every change ends with this, so no route has to remember its mail.
pub fn add_for_change(before: State, after: State, edit tx: Tx) {
  for letter in about_requests(before, after) + about_circles(before, after, tx.user_id) {
    add(after, edit tx, letter)
  }

  // Otherwise a letter that was waiting could go once its reader is enabled again.
  _ = after.disabled.all_changes(before.disabled, (account_id, _, _) => {
    if after.households.find(it => it.account, account_id) is some((id, _)) {
      Letters {}.remove_for(edit tx, id)
    }

    true
  })
}

fn add(db: State, edit tx: Tx, letter: Letter) {
  if db.account_to_mail(letter.to) is not none { Letters {}.add(edit tx, letter.to, letter) }
}

fn about_requests(before: State, after: State) -> List<Letter> {
  var letters = List<Letter>()
  _ = after.requests.all_changes(before.requests, (key, _, request) => {
    (asker, circle_id) = key
    circle = after.circles.get(circle_id) else return true
    (to, news) = match request?.status {
      some(:waiting) => (circle.leader_id, News.asked(asker))
      some(:welcomed) => (asker, News.welcomed)
      some(:declined(_, _)) => (asker, News.declined)
      some(:withdrawn) | none => return true
    }

    letters.push(Letter { to, circle_id, circle_name: circle.profile.name, news })
    true
  })

  letters
}

fn about_circles(before: State, after: State, user_id: Str) -> List<Letter> {
  var letters = List<Letter>()
  _ = after.circles.all_changes(before.circles, (circle_id, old_circle, new_circle) => {
    earlier = old_circle else return true
    circle_name = earlier.profile.name
    (gone, news) = match new_circle {
      some(later) => (earlier.members.filter(id => not later.members.has(id)), News.removed)
      none => (earlier.members + before.waiting_for(circle_id), News.closed)
    }

    // Someone who leaves, or closes the circle, knows already.
    for to in gone {
      if before.household(to).account_id == user_id { continue }
      letters.push(Letter { to, circle_id, circle_name, news })
    }

    if new_circle?.leader_id is some(to) and to != earlier.leader_id {
      letters.push(Letter { to, circle_id, circle_name, news: :leads })
    }

    true
  })

  letters
}

// ## What a letter says

// Returns none if it's no longer true, or its reader is disabled.
pub fn write(db: State, letter: Letter, clock: LocalTime) -> Mail? {
  claim if result is some(mail) { brief.may_mail(db, mail.account_id, letter.to) }

  // Only a circle's leader hears who is asking, and only while they wait.
  claim if result is not none and letter.news is :asked(by) {
    db.circles.row(letter.circle_id)?.leader_id == letter.to
      and db.requests.row((by, letter.circle_id))?.status == :waiting
  }

  account_id = try db.account_to_mail(letter.to)
  circle = db.circles.get(letter.circle_id).map(it => it.as_of(clock))
  circle_name = circle?.profile.name else letter.circle_name
  (subject, paragraphs) = try match letter.news {
    :asked(by) => tell_of_request(db, letter, try circle, by)
    :welcomed => tell_of_welcome(try circle, letter.to)
    :declined => tell_of_decline(db, letter, circle_name)
    :leads => tell_of_leading(db, letter, try circle)
    :removed if circle is some(it) and it.members.has(letter.to) => none
    :removed => ("You've been removed", ["You've been removed from {circle_name}. {look_again}"])
    :closed => ("The circle has closed", ["{circle_name} has closed. {look_again}"])
  }

  screen: outbox.Screen = if letter.news is :asked(_) | :leads { :lead } else { :home }
  Mail { account_id, circle_name, subject, paragraphs, screen }
}

const look_again = "The app shows the circles that have room for you."

// A subject, and the paragraphs.
type Words = (Text, List<Text>)

fn tell_of_request(db: State, letter: Letter, circle: Circle, asker: Text) -> Words? {
  if circle.leader_id != letter.to or not db.waiting_for(letter.circle_id).has(asker) {
    return none
  }

  key = (asker, letter.circle_id)
  asked_on = try db.requests.get(key)?.asked_on
  if db.request_mailed_on.get(key) is some(mailed_on) and mailed_on >= asked_on { return none }
  household = db.household(asker)
  size = household.people.with_noun("person", "people")
  (
    "{household.name} asks to join",
    ["{household.name}, {size} in {household.neighborhood}, asks to join {circle.profile.name}."],
  )
}

fn tell_of_welcome(circle: Circle, id: Text) -> Words? {
  if not circle.members.has(id) { return none }
  ("Welcome", ["You've been welcomed to {circle.profile.name}.", first_turn(circle, id)])
}

fn first_turn(circle: Circle, id: Text) -> Text {
  turn = circle.rotation.next_turn_of(id) else return "You're excused from hosting."
  when: Text = match circle.turn(turn).when {
    :on(date) => "on {mail_wording.both_calendars(date)}"
    :around(date) => "around {mail_wording.month(date)}"
    :unscheduled => "after {turn.with_noun("gathering", "gatherings")}. There are no dates yet"
  }

  "Your likely first turn to host is {when}."
}

fn tell_of_decline(db: State, letter: Letter, circle_name: Str) -> Words? {
  some(:declined(day, reply)) =
    db.notices.get((letter.to, letter.circle_id))?.ending else return none

  var paragraphs: List<Text> = ["Your request to join {circle_name} was declined."]
  if not reply.is_blank() { paragraphs.push("The leader replied:\n{reply}") }
  again_on = mail_wording.both_calendars(matching.day_to_ask_again(day))
  paragraphs.push(
    if db.circles.has(letter.circle_id) {
      "You can ask {circle_name} again on {again_on}."
    } else {
      "{circle_name} has since closed."
    }
  )

  ("An answer to your request", paragraphs)
}

fn tell_of_leading(db: State, letter: Letter, circle: Circle) -> Words? {
  if circle.leader_id != letter.to { return none }
  waiting = db.waiting_for(letter.circle_id).size.with_noun("request is", "requests are")
  (
    "You now lead this circle",
    ["You now lead {circle.profile.name}. {waiting} waiting for your answer."],
  )
}

// ## Sending

// Runs until the server stops.
pub fn send_all() {
  Letters {}.run(database, :exact, send, record, options: mail_trouble.retries)
}

type Outcome = sent | dropped | given_up

fn send(job: jobs.Job<Letter>) -> Outcome {
  claim never uses private_rows.read_as

  mail = write_now(job.value) else return :dropped
  outbox.send(mail, () => write_now(job.value) == mail) catch e {
    if not job.is_last_try { fail e }
    Log.line("mail: a letter was given up: {e}")
    return :given_up
  }

  :sent
}

fn write_now(letter: Letter) -> Mail? {
  db = database.state()
  write(db, letter, db.clock(Clock.now()))
}

fn record(edit db: State, edit tx: Tx, letter: Letter, outcome: Outcome) {
  if outcome is :given_up { return mail_trouble.give_up_letter(edit db) }
  if outcome is :sent { mail_trouble.end_warning(edit db, tx.now) }
  :asked(asker) = letter.news else return
  if outcome is :sent {
    db.request_mailed_on.put((asker, letter.circle_id), db.today(tx.now))
  } else if db.circles.get(letter.circle_id)?.leader_id is some(leader) and leader != letter.to {
    add(db, edit tx, Letter { ..letter, to: leader })
  }
}
