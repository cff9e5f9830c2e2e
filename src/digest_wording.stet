// Puts a digest into words.
import time { Date }
import ./digest { Digest, Item }
import ./fit
import ./mail_wording
import ./outbox { Mail }
import ./state { State }
import ./told { Plan }

pub fn write(db: State, due: Digest, today: Date) -> Mail {
  circle_name = db.circle(due.circle_id).profile.name
  has_off = due.items.any(it => it.word is :off)
  var paragraphs: List<Text> = ["News of {circle_name}:"]
  for item in due.items {
    var sentences = List<Text>()
    this = if item.date == today { "Today's gathering" } else { "This gathering" }
    match item.word {
      :off => sentences.push("{this} is off.")
      :on(plan) => {
        if item.corrects == :off { sentences.push("{this} is on again.") }
        if item.is_next and has_off { sentences.push("This is the next gathering.") }
        sentences.append(about_plan(db, due, item, plan, this))
      }
    }

    for id in item.for_hosts {
      if id != due.reader_id { sentences.push(request_to_pass_on(db, due, item, id)) }
    }

    paragraphs.push("{mail_wording.both_calendars(item.date)}\n{sentences.join(" ")}")
  }

  if has_off and not due.items.any(it => it.is_next) {
    paragraphs.push("No other gathering is planned yet.")
  }

  if due.items.any(it => it.is_in_doubt) {
    paragraphs.push("If an earlier email said something else, go by this one.")
  }

  Mail {
    account_id: due.account_id,
    circle_name,
    subject: subject(due),
    paragraphs,
    can_be_turned_off: true,
  }
}

fn subject(due: Digest) -> Text {
  if due.items.any(it => it.corrects is not none) { return "A change of plan" }
  if due.items.any(it => it.for_hosts.any(id => id != due.reader_id)) {
    return "Please pass this on"
  }

  if due.items.any(it => it.is_hosts_reminder) { "Your turn to host" } else { "A reminder" }
}

fn about_plan(db: State, due: Digest, item: Item, plan: Plan, this: Str) -> List<Text> {
  host = db.household(plan.host_id)
  earlier = if item.corrects is some(:on(it)) { it } else { plan }
  starts_at = mail_wording.time_of_day(plan.starts_at)
  var sentences: List<Text> = [
    if earlier.host_id == plan.host_id {
      "{host.name} hosts."
    } else {
      "{this} is now {host.name}'s."
    },
    if earlier.starts_at == plan.starts_at {
      "It starts at {starts_at}."
    } else {
      "It now starts at {starts_at}."
    },
  ]

  if plan.host_id == due.reader_id {
    sentences.push("It's your turn to host.")
    if item.is_hosts_reminder { sentences.push("Expect {guests(db, due, plan.host_id)}.") }
  }

  sentences
}

fn request_to_pass_on(db: State, due: Digest, item: Item, id: Str) -> Text {
  name = db.household(id).name
  if item.word.hosts_at(id) is none { return "Please pass this on to {name}, who was to host." }
  if not item.is_hosts_reminder { return "Please pass this on to {name}." }
  "Please pass this on to {name}, who should expect {guests(db, due, id)}."
}

fn guests(db: State, due: Digest, host_id: Str) -> Text {
  people = fit.headcount(db.homes(db.circle(due.circle_id)))
  db.household(host_id).as_home().guests(people).with_noun("guest", "guests")
}
