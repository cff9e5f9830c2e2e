// Plays generated histories of a circle. It keeps what each person was last told from the words of
// their mail, and compares that with what the app shows.
import calls { Seen }
import server/scenarios { TestClient, move_clock }
import ./account { signed_in }
import ./answering { seen_applicant, welcome_after }
import ./asking { ask_to_join }
import ./circle { day }
import ./circles { circle_of, start_at }
import ./dates
import ./households { home }
import ./listing
import ./mail_wording
import ./main { play, skip_to_new_york }
import ./member_view { MyCircle }
import ./outbox { Inbox, Received }
import ./people { disable, enable }
import ./roster { member_id, order_of }
import ./sample_circle { mikael }

table Person | title: Str {
  almaz      | "Almaz"
  bekele     | "Bekele"
}

type Slot = Int where 0 <= it <= 3

// Some are within three days at the start, and the last isn't yet within 21.
const slots: [Str; 4] = ["2027-03-30", "2027-04-02", "2027-04-09", "2027-04-22"]

type Event =
  | comes_or_goes(Person)
  | follows_the_leader_or_goes(Person)
  | is_disabled_or_enabled(Person)
  | turns_off_or_on(Person)
  | date_is_added_or_canceled(Slot)
  | order_moves_up
  | time_changes
  | elder_is_listed
  | two_days_pass
  | mail_goes

type Events = List<Event> where it.size <= 12

data Listener { is_member: Bool = true, is_disabled: Bool = false, is_off: Bool = false }

data History {
  listeners: Map<Text, Listener> = Map(),
  last_told: Map<(Text, Date), Text> = Map(),  // by reader
  reminded_hosts: Set<(Text, Date)> = Set(),   // by the host's name
  reminded: Set<(Text, Date)> = Set(),
}

fn History.listens(self, name: Str) -> Bool {
  @listeners.get(name) is some(it) and it.is_member and not it.is_disabled and not it.is_off
}

// As in "Almaz 16:00", or "off". Returns none for a date that has begun or passed.
fn truth(circle: MyCircle, date: Date) -> Text? {
  found = circle.gatherings.first_where(it => it.date == date)
  if date < circle.today or found?.is_held == true { return none }
  host = found?.host.details.name else return "off"
  "{host} {circle.profile.starts_at.hour}:00"
}

fn gist_of(sentences: Str) -> Text {
  if sentences.contains(" is off.") { return "off" }
  host = ["Almaz", "Bekele", "Chaltu", "Elder"].first_where(
    it => sentences.contains("{it} hosts.") or sentences.contains("now {it}'s.")
  ) else panic("no host is named")
  "{host} {(sentences.cut_text("starts at ").1 else panic("no time is given"))[..5]}"
}

fn History.hear(edit self, circle: MyCircle, mail: Received) {
  expect @listens(mail.to)
  for paragraph in mail.text.split_text("\n\n") {
    (heading, some(sentences)) = paragraph.cut('\n') else continue
    if heading.starts_with("You can turn off") { continue }
    date = day("2027-03-28")
        .through(day("2027-08-02"))
        .first_where(it => mail_wording.both_calendars(it) == heading)
      else panic("not a date")
    key = (copy mail.to, date)
    said = gist_of(sentences)
    expect said == truth(circle, date)

    // Each paragraph has a reason.
    days_left = time.days_between(circle.today, date)
    is_reminder = said != "off" and days_left <= 3 and not @reminded.has(key)
    host = Text(said.cut(' ').0)
    is_hosts = sentences.contains(" guest")
    is_correction = @last_told.get(key) is some(earlier) and earlier != said
    is_for_host = @reminded_hosts.any(
      it => it.1 == date and (it.0.lower_ascii() == mail.to or sentences.contains("on to {it.0}"))
    )
    expect is_reminder
      or is_hosts
      or is_correction
      or is_for_host
      or sentences.contains("the next gathering")
    if is_hosts {
      expect days_left <= 21
      @reminded_hosts.add((host, date))
    }

    if is_reminder { @reminded.add(key) }
    @last_told[key] = said
  }
}

fn History.check_mail(edit self, edit inbox: Inbox, leader: TestClient) {
  mails = inbox.after().filter(it => it.text.starts_with("News of"))
  circle = circle_of(leader)
  for mail in mails { @hear(circle, mail) }

  for (name, date), said in @last_told {
    if @listens(name) and truth(circle, date) is some(real) { expect said == real }
  }

  for gathering in circle.gatherings {
    (date, host) = (gathering.date, gathering.host.details.name)
    days_left = time.days_between(circle.today, date)
    if gathering.is_held or days_left > 21 { continue }
    is_hosts_choice =
      @listeners.get(host.lower_ascii()) is some(it) and it.is_off and not it.is_disabled
    expect is_hosts_choice or @reminded_hosts.has((host, date))
    for name, _ in @listeners {
      if days_left <= 3 and @listens(name) { expect @reminded.has((name, date)) }
    }
  }

  expect inbox.after(10m).is_empty()
}

test "whatever happens to a circle, what each member was last told is right" (events: Events)
    with scenarios {
  set_time_limit(120s)
  play(() => {
    id = mikael().id
    var history = History {}, inbox = Inbox()
    for name in ["almaz", "bekele", "chaltu"] { history.listeners[name] = Listener {} }

    skip_to_new_york("03-30T10:01")
    chaltu = signed_in("chaltu")
    history.check_mail(edit inbox, chaltu)
    for event in events {
      happen(edit history, id, chaltu, event)

      // The other events take no time, so they all come before the next sweep.
      if event is :mail_goes | :two_days_pass { history.check_mail(edit inbox, chaltu) }
    }

    history.check_mail(edit inbox, chaltu)
  })
}

fn happen(edit history: History, id: Text, chaltu: TestClient, event: Event) {
  circle = circle_of(chaltu)
  match event {
    :comes_or_goes(person) | :follows_the_leader_or_goes(person) => {
      edit listener = history.listeners[person.name]
      if listener.is_member {
        chaltu.send(Server.roster.remove(member_id(chaltu, person.title)))
      } else {
        if listener.is_disabled { return }
        ask_to_join(signed_in(person.name), "Mikael")
        if event is :comes_or_goes(_) {
          chaltu.send(Server.answering.welcome(seen_applicant(chaltu, person.title)))
        } else {
          welcome_after(chaltu, person.title, "Chaltu")
        }
      }

      listener.is_member = not listener.is_member
    }
    :is_disabled_or_enabled(person) => {
      edit listener = history.listeners[person.name]
      if listener.is_disabled { enable(person.name) } else { disable(person.name) }
      listener.is_disabled = not listener.is_disabled
    }
    :turns_off_or_on(person) => {
      edit listener = history.listeners[person.name]
      if listener.is_disabled { return }
      signed_in(person.name).send(Server.account.set_gets_reminders(listener.is_off))
      listener.is_off = not listener.is_off
    }
    :date_is_added_or_canceled(slot) => match truth(circle, day(slots[slot])) {
      some("off") => chaltu.send(Server.dates.add(id, [day(slots[slot])]))
      some(_) => chaltu.send(Server.dates.cancel(id, day(slots[slot])))
      none => {}
    }
    :order_moves_up => {
      order = order_of(chaltu)
      chaltu.send(Server.roster.reorder(Seen.of(order), order[1..] + order[..1]))
    }
    :time_changes => start_at(chaltu, if circle.profile.starts_at.hour == 16 { 19 } else { 16 })
    :elder_is_listed => {
      if circle.members.any(it => not it.has_account) { return }
      chaltu.send(Server.listing.add(id, true, home("Elder", 1, 30)))
    }
    :two_days_pass => move_clock(48h)
    :mail_goes => {}
  }
}
