import tasks
import test_tabs { BrowserTab, css, wait }
import server/scenarios { TestClient, kill, move_clock, start }
import ./account { joined, signed_in }
import ./asking { ask_to_join, id_of_circle }
import ./circle { Profile, Turn, day, profile_of }
import ./circles { change_profile, circle_of, founder, id_of_own_circle }
import ./dates
import ./households { change_home, home, newcomer }
import ./listing
import ./main { play, skip_to_new_york, skip_to_utc }
import ./matching { suggested_to }
import ./outbox { Inbox, gist, readers }
import ./people { disable, enable }
import ./roster { member_id }
import ./sample_circle {
  Mikael, almaz_with_dates, everyone, mikael, mikael_from_march, mikael_of_five,
}

pub fn seen_applicant(leader: TestClient, name: Str) -> Seen<Applicant> {
  waiting = leader.send(Server.answering.applications())
  Seen.of(waiting.first_where(it => it.applicant.name == name)?.applicant else panic("not waiting"))
}

// Returns a newcomer who has asked to join this leader's circle.
pub fn applicant_to(leader: TestClient, details: households.Details) -> TestClient {
  client = newcomer(details)
  ask_to_join(client, circle_of(leader).profile.name)
  client
}

pub fn welcomed_by(leader: TestClient, details: households.Details) -> TestClient {
  client = applicant_to(leader, details)
  leader.send(Server.answering.welcome(seen_applicant(leader, details.name)))
  client
}

// The initial of each coming gathering's host.
pub fn hosts_of(member: TestClient) -> Text {
  circle_of(member).gatherings.map(it => Text(it.host.details.name.first_bytes(1))).join("")
}

test "each welcome leaves the next three hosts alone, even after a gathering" with scenarios {
  play(() => {
    almaz = almaz_with_dates()
    _ = welcomed_by(almaz, home("Bekele", 2, 20))
    expect hosts_of(almaz) == "AAABAB"
    move_clock(48h)
    expect hosts_of(almaz) == "AABAB"

    hana = applicant_to(almaz, home("Hana", 3, 12))
    expect hana.send(Server.asking.waiting())?.circle.first_turn.when == :on(day("2027-07-02"))
    almaz.send(Server.answering.welcome(seen_applicant(almaz, "Hana")))
    expect hosts_of(hana) == "AABHA"
    expect hana.send(Server.asking.waiting()) is none
  })
}

test "a welcome on the evening of a gathering leaves the three hosts after it alone"
    with scenarios {
  play(() => {
    almaz = mikael_from_march().almaz
    _ = applicant_to(almaz, home("Hana", 1, 20))
    move_clock(36h)  // It's 9 at night, and Almaz hosted at 4. Bekele, Chaltu and she are next.
    almaz.send(Server.answering.welcome(seen_applicant(almaz, "Hana")))
    move_clock(4h)
    expect hosts_of(almaz) == "BCAHB"
  })
}

test "someone who asks on the evening of a gathering gets the first turn that they're shown"
    with scenarios {
  play(() => {
    chaltu = mikael_from_march(leader: "Chaltu").chaltu
    hana = newcomer(home("Hana", 3, 12))
    skip_to_utc("03-02T21:00")
    expect hana.send(Server.matching.matches()).suggestions[0].first_turn
      == Turn { gatherings_before: 3, when: :on(day("2027-07-02")) }
    ask_to_join(hana, "Mikael")
    chaltu.send(Server.answering.welcome(seen_applicant(chaltu, "Hana")))
    expect hosts_of(hana) == "ABCAHB"
  })
}

test "of two welcomes at once for the last places, only one is made" with scenarios {
  play(() => {
    almaz = almaz_with_dates(guest_room: 5)
    _ = (applicant_to(almaz, home("Hana", 3, 12)), applicant_to(almaz, home("Yonas", 3, 12)))
    welcomes = ["Hana", "Yonas"].map(
      name => almaz.new_call(Server.answering.welcome(seen_applicant(almaz, name)))
    )
    replies = tasks.map(welcomes, call => call.send())
    expect replies.count(it => it.contains("Not everyone would fit in the home of Almaz.")) == 1
    expect circle_of(almaz).people == 5
  })
}

test "a leader can't answer a request that has changed or been withdrawn" with scenarios {
  play(() => {
    almaz = almaz_with_dates()
    hana = applicant_to(almaz, home("Hana", 3, 12))
    welcoming = Server.answering.welcome(seen_applicant(almaz, "Hana"))
    change_home(hana, home("Hana", 9, 12))
    expect almaz.send(welcoming) fails e and e.message.contains("changed since you saw it")
    hana.send(Server.asking.withdraw(id_of_circle(hana, "Mikael")))
    expect almaz.send(welcoming) fails e and e.message.contains("answered or withdrawn")
  })
}

test "only the circle's own leader sees and answers its requests" with scenarios {
  play(() => {
    almaz = almaz_with_dates()
    bekele = welcomed_by(almaz, home("Bekele", 2, 20))
    hana = applicant_to(almaz, home("Hana", 3, 12))
    seen = seen_applicant(almaz, "Hana")
    choosing = Server.answering.hosts_to_follow(id_of_own_circle(almaz))
    for other in [bekele, hana, signed_in("admin")] {
      expect other.send(Server.answering.applications()) fails e and e.kind is :forbidden
      expect other.send(choosing) fails e and e.kind is :forbidden
      expect other.send(Server.answering.welcome(seen)) fails e and e.kind is :forbidden
      expect other.send(Server.answering.decline(seen, "")) fails e and e.kind is :forbidden
    }

    dawit = founder(home("Dawit", 2, 20), profile_of("Gabriel"))
    expect dawit.send(choosing) fails e and e.kind is :forbidden
    expect dawit.send(Server.answering.welcome(seen)) fails e and e.kind is :not_found
  })
}

test "a household that's declined can ask again after 30 days" with scenarios {
  play(() => {
    almaz = almaz_with_dates()
    hana = applicant_to(almaz, home("Hana", 3, 12))
    almaz.send(Server.answering.decline(seen_applicant(almaz, "Hana"), "After Fasika, please."))
    expect ask_to_join(hana, "Mikael") fails e and e.message.contains("30 days")
    move_clock(24h * 29)
    expect suggested_to(signed_in("hana")).is_empty()
    move_clock(24h)
    ask_to_join(signed_in("hana"), "Mikael")
  })
}

test "a welcome is made once, even if it's sent again after a crash" with scenarios {
  play(() => {
    almaz = almaz_with_dates()
    hana = applicant_to(almaz, home("Hana", 3, 12))
    welcoming = Server.answering.welcome(seen_applicant(almaz, "Hana"))
    same_call = almaz.with_header("idempotency-key", "k1")
    same_call.send(welcoming)
    kill()
    start([])
    same_call.send(welcoming)
    expect hosts_of(hana) == "AAAHAH"
  })
}

// ## Following a host

pub fn welcome_after(leader: TestClient, name: Str, host: Str) {
  leader.send(Server.answering.welcome(seen_applicant(leader, name), member_id(leader, host)))
}

fn choices_of(leader: TestClient) -> List<(Text, circle.When)> {
  hosts = leader.send(Server.answering.hosts_to_follow(id_of_own_circle(leader)))
  hosts.map(it => (copy it.name, it.first_turn.when))
}

test "following the last host is the same as going at the end" with scenarios {
  is_chosen = each(false, true)
  play(() => {
    chaltu = mikael_of_five().chaltu
    follows = if is_chosen { some(member_id(chaltu, "Eleni")) } else { none }
    chaltu.send(Server.answering.welcome(seen_applicant(chaltu, "Hana"), follows))
    expect hosts_of(chaltu) == "ABCDEHABCDE"
  })
}

test "a newcomer who follows a host gets the turn that the leader is shown, and is mailed it"
    with scenarios {
  play(() => {
    chaltu = mikael_of_five().chaltu
    hana = signed_in("hana")
    var inbox = Inbox()
    expect choices_of(chaltu) == [
      ("Almaz", :on(day("2027-10-02"))),
      ("Bekele", :on(day("2027-11-02"))),
      ("Chaltu", :on(day("2027-07-02"))),
      ("Dawit", :on(day("2027-08-02"))),
      ("Eleni", :on(day("2027-09-02"))),
    ]
    expect hana.send(Server.asking.waiting())?.circle.first_turn.when == :on(day("2027-09-02"))

    welcome_after(chaltu, "Hana", "Dawit")
    expect gist(inbox.after()) == [
      "hana: You've been welcomed to Mikael. Your likely first turn to host is on Monday 2 August 2027 (Hamle 26).",
    ]
    expect hosts_of(hana) == "ABCDHEABCDH"
  })
}

test "following one of the next two hosts leaves the next three alone" with scenarios {
  (host, hosts, first_turn) = each(
    ("Almaz", "ABCDEAHBCDE", "Saturday 2 October"),
    ("Bekele", "ABCDEABHCDE", "Tuesday 2 November"),
    ("Chaltu", "ABCHDEABCHD", "Friday 2 July"),
  )
  play(() => {
    chaltu = mikael_of_five().chaltu
    var inbox = Inbox()
    welcome_after(chaltu, "Hana", host)
    expect hosts_of(chaltu) == hosts
    expect inbox.after().map(it => it.text.contains("host is on {first_turn} 2027")) == [true]
  })
}

test "on a gathering's day a follower leaves the three hosts after it alone" with scenarios {
  at = each("00:00", "15:59", "16:00")
  play(() => {
    _ = mikael_of_five()
    skip_to_new_york("04-02T{at}")
    chaltu = signed_in("chaltu")
    expect choices_of(chaltu).has(("Chaltu", :on(day("2027-12-02"))))
    welcome_after(chaltu, "Hana", "Chaltu")
    expect hosts_of(chaltu) == "ABCDEABCHDE"
  })
}

test "a later newcomer can come between the two" with scenarios {
  play(() => {
    chaltu = mikael_of_five().chaltu
    welcome_after(chaltu, "Hana", "Dawit")
    _ = applicant_to(chaltu, home("Yonas", 1, 30))
    welcome_after(chaltu, "Yonas", "Dawit")
    expect hosts_of(chaltu) == "ABCDYHEABCD"
  })
}

test "a host with no account, or a disabled one, can be followed" with scenarios {
  play(() => {
    Mikael { id, chaltu, .. } = mikael_of_five()
    chaltu.send(Server.listing.add(id, true, home("Tsehay", 1, 30)))
    disable("dawit")
    expect choices_of(chaltu).map(it => copy it.0)[3..] == ["Dawit", "Eleni", "Tsehay"]
    welcome_after(chaltu, "Hana", "Dawit")
    _ = applicant_to(chaltu, home("Yonas", 1, 30))
    welcome_after(chaltu, "Yonas", "Tsehay")
    expect hosts_of(chaltu) == "ABCDHETYABC"
  })
}

test "as time passes, a welcome is only refused if the day's gathering has moved the turn shown"
    with scenarios {
  (shown, welcomed, host, hosts) = each(
    ("04-02T09:00", "04-02T15:59", "", "ABCDEHABCDE"),
    ("04-02T09:00", "04-02T16:00", "", "ABCDEABCDEA"),
    ("04-02T09:00", "04-03T09:00", "", "BCDEABCDEA"),
    ("04-02T09:00", "04-02T16:00", "Eleni", "ABCDEHABCDE"),
    ("04-02T16:00", "04-03T09:00", "", "BCDEAHBCDE"),
    ("04-01T09:00", "04-02T16:00", "", "ABCDEAHBCDE"),
  )
  play(() => {
    _ = mikael_of_five()
    skip_to_new_york("{shown}")
    chaltu = signed_in("chaltu")
    request = chaltu.send(Server.answering.applications())[0]
    follows = if host.is_empty() { none } else { some(member_id(chaltu, host)) }
    skip_to_new_york("{welcomed}")
    welcoming = Server.answering.welcome(Seen.of(request.applicant), follows, request.shown_at)
    expect chaltu.post_call(welcoming).status() == if hosts.has('H') { 200 } else { 400 }
    expect hosts_of(chaltu) == hosts
  })
}

type NonHost = has_left | is_excused | of_another_circle | the_newcomer | unknown

test "a welcome after someone who isn't one of the hosts is refused" with scenarios {
  non_host = each(NonHost.all)
  play(() => {
    Mikael { id, chaltu, .. } = mikael_of_five()
    (dawit, hana) = (signed_in("dawit"), signed_in("hana"))
    seen = seen_applicant(chaltu, "Hana")
    var chosen = member_id(chaltu, "Dawit"), inbox = Inbox()
    match non_host {
      :has_left => dawit.send(Server.roster.leave(id))
      :is_excused => chaltu.send(Server.roster.excuse(chosen))
      :of_another_circle => {
        chosen = member_id(founder(home("Zewdu", 2, 30), profile_of("Gabriel")), "Zewdu")
      }
      :the_newcomer => chosen = seen.value.id
      :unknown => chosen = ""
    }

    before = circle_of(chaltu)
    expect not chaltu.send(Server.answering.hosts_to_follow(id)).any(it => it.id == chosen)
    expect chaltu.send(Server.answering.welcome(seen, chosen)) fails e
      and e.message == "The household that you chose is no longer one of the hosts."
    expect circle_of(chaltu) == before and hana.send(Server.asking.waiting()) is not none
    expect inbox.after().is_empty()
  })
}

test "a follower keeps their place when their host leaves" with scenarios {
  play(() => {
    Mikael { id, chaltu, .. } = mikael_of_five()
    dawit = signed_in("dawit")
    welcome_after(chaltu, "Hana", "Dawit")
    dawit.send(Server.roster.leave(id))
    expect hosts_of(chaltu) == "ABCHEABCHEA"
  })
}

test "if the host leaves at the same moment, the newcomer follows him or keeps waiting"
    with scenarios {
  is_welcome_first = each(true, false)
  play(() => {
    Mikael { id, chaltu, .. } = mikael_of_five()
    (dawit, hana) = (signed_in("dawit"), signed_in("hana"))
    welcoming = Server.answering.welcome(seen_applicant(chaltu, "Hana"), member_id(chaltu, "Dawit"))
    var both = [chaltu.new_call(welcoming), dawit.new_call(Server.roster.leave(id))]
    if not is_welcome_first { both.reverse() }
    replies = tasks.map(both, it => it.send())
    is_refused = replies.any(it => it.contains("no longer one of the hosts"))
    expect hosts_of(chaltu) == if is_refused { "ABCEABCEABC" } else { "ABCHEABCHEA" }
    expect (hana.send(Server.asking.waiting()) is not none) == is_refused
  })
}

test "a host whose gathering goes to a follower is told, and the follower is reminded"
    with scenarios {
  play(() => {
    Mikael { id, chaltu, .. } = mikael_of_five()
    var inbox = Inbox()
    chaltu.send(Server.dates.add(id, ["05", "09", "13", "17", "21"].map(it => day("2027-03-{it}"))))
    expect readers(inbox.after(1h)) == ["almaz", "bekele", "chaltu", "dawit", "eleni"]

    welcome_after(chaltu, "Hana", "Dawit")
    march_21 = "Sunday 21 March 2027 (Megabit 12)"
    expect gist(inbox.after()).sorted() == [
      "eleni: News of Mikael: {march_21}\nThis gathering is now Hana's. It starts at 16:00.",
      "hana: News of Mikael: {march_21}\nHana hosts. It starts at 16:00. It's your turn to host. Expect 12 guests.",
      "hana: You've been welcomed to Mikael. Your likely first turn to host is on {march_21}.",
    ]
    expect inbox.after(11h).is_empty()
  })
}

// ## Through the page

test "a leader welcomes one household, and then has no room for the next"
    with scenarios, test_tabs {
  play(() => {
    almaz = almaz_with_dates(guest_room: 6)
    hana = applicant_to(almaz, home("Hana", 3, 12)).open_tab("/")
    yonas = applicant_to(almaz, home("Yonas", 4, 12)).open_tab("/")
    tab = almaz.open_tab("/")
    tab.click("Lead (2 waiting)")
    expect tab.is_visible("1 household · 2 people · Room for 6 more")
    expect tab.texts(css(".request p"))[..3] == [
      "3 people in Takoma, with room for 12 guests",
      "You'd be 5 people, and would fit in every hosting home.",
      "Their first turn: Wed, Jun 2, 2027. The next three hosts stay the same.",
    ]
    expect not tab.received_text().contains("Hana Street")

    tab.click("Welcome Hana")
    wait(5s)
    expect hana.is_visible("At the home of Almaz")
    expect yonas.has_text(css(".alert"), "Things have changed since you asked.")
    expect tab.is_visible("2 households · 5 people · Room for 3 more")
    expect tab.is_visible("You'd be 9 people, too many for the home of Almaz.")
    expect not tab.is_visible("Welcome Yonas")
    tab.click("Decline Yonas")
    tab.click("Send answer")
    expect tab.is_visible("Nobody is waiting for an answer.")
  })
}

fn first_turn_on(tab: BrowserTab) -> List<Text> { tab.texts(css(".request [role=status]")) }

fn turn_on(date: Str) -> List<Text> {
  ["Their first turn: {date}, 2027. The next three hosts stay the same."]
}

test "a request starts at the end, and is welcomed there" with scenarios, test_tabs {
  play(() => {
    chaltu = mikael_of_five().chaltu
    tab = chaltu.open_tab("/lead")
    expect tab.texts(css(".request option"))
      == ["At the end"]
        + ["Almaz", "Bekele", "Chaltu", "Dawit", "Eleni"].map(name => "After {name}")
    expect tab.value("Hana's place in the order") == ""
      and first_turn_on(tab) == turn_on("Thu, Sep 2")
    for place in ["After Dawit", "At the end"] { tab.type("Hana's place in the order", place) }
    expect first_turn_on(tab) == turn_on("Thu, Sep 2")
    tab.click("Welcome Hana")
    expect hosts_of(chaltu) == "ABCDEHABCDE"
  })
}

test "a leader who stops taking requests can still welcome one that's waiting"
    with scenarios, test_tabs {
  play(() => {
    chaltu = mikael().chaltu
    hana = applicant_to(chaltu, home("Hana", 3, 30))
    change_profile(chaltu, Profile { ..profile_of("Mikael"), is_open: false })
    expect ask_to_join(newcomer(home("Yonas", 1, 30)), "Mikael") fails e
      and e.message == "That circle isn't taking requests just now."
    waiting = hana.open_tab("/")
    expect waiting.is_visible("Waiting for an answer since Mar 1")
    expect waiting.count(css(".alert")) == 0

    tab = chaltu.open_tab("/lead")
    expect tab.has_text(css(".notice"), "The circle isn't taking new requests.")
    expect first_turn_on(tab) == turn_on("Fri, Jul 2")
    tab.click("Welcome Hana")
    expect hosts_of(chaltu) == "ABCHA"
  })
}

test "each request shows the first turn of its own choice" with scenarios, test_tabs {
  play(() => {
    chaltu = mikael_of_five().chaltu
    hana = signed_in("hana")
    _ = applicant_to(chaltu, home("Yonas", 1, 30))
    tab = chaltu.open_tab("/lead")
    tab.type("Hana's place in the order", "After Dawit")
    expect first_turn_on(tab) == turn_on("Mon, Aug 2") + turn_on("Thu, Sep 2")
    expect hana.open_tab("/").texts(css(".first-turn .date")) == ["Thu, Sep 2, 2027"]

    tab.type("Yonas's place in the order", "After Almaz")
    put_off = "The next three hosts stay the same, so they wait for a later turn of Almaz's."
    expect first_turn_on(tab)[1] == "Their first turn: Sat, Oct 2, 2027. {put_off}"
    tab.click("Welcome Hana")
    expect first_turn_on(tab) == ["Their first turn: Tue, Nov 2, 2027. {put_off}"]
    tab.click("Welcome Yonas")
    expect hosts_of(chaltu) == "ABCDHEAYBCD"
  })
}

test "a choice whose host has gone is refused, and doesn't become the end"
    with scenarios, test_tabs {
  is_excused = each(false, true)
  play(() => {
    Mikael { id, chaltu, .. } = mikael_of_five()
    dawit = signed_in("dawit")
    (tab, chosen) = (chaltu.open_tab("/lead"), member_id(chaltu, "Dawit"))
    tab.type("Hana's place in the order", "After Dawit")
    if is_excused {
      chaltu.send(Server.roster.excuse(chosen))
    } else {
      dawit.send(Server.roster.leave(id))
    }

    wait(5s)
    expect tab.value("Hana's place in the order") == chosen
    expect first_turn_on(tab) == ["Dawit is no longer one of the hosts. Choose another place."]
    tab.click("Welcome Hana")
    expect tab.screen().contains("The household that you chose is no longer one of the hosts.")
    expect hosts_of(chaltu) == "ABCEABCEABC"

    tab.type("Hana's place in the order", "After Chaltu")
    expect not tab.texts(css(".request option")).has("After Dawit")
    tab.click("Welcome Hana")
    expect hosts_of(chaltu) == "ABCHEABCHEA"
  })
}

type Interruption = reload | outage | other_tab

test "whatever interrupts a leader's choice, a welcome gives the turn that's on the screen"
    with scenarios, test_tabs {
  (interruption, date, hosts) = each(
    (Interruption.reload, "Mon, Aug 2", "ABCDHEABCDH"),
    (Interruption.outage, "Mon, Aug 2", "ABCDHEABCDH"),
    (Interruption.other_tab, "Thu, Sep 2", "ABCDEHABCDE"),
  )
  play(() => {
    chaltu = mikael_of_five().chaltu
    tab = chaltu.open_tab("/lead")
    tab.type("Hana's place in the order", "After Dawit")
    match interruption {
      :reload => tab.reload()
      :outage => tab.set_network(:offline)
      :other_tab => for topic in ["Dates", "Requests"] { tab.click(topic) }
    }

    wait(2m)
    expect first_turn_on(tab) == turn_on(date)
    expect tab.value("Hana's place in the order").is_empty() == (interruption is :other_tab)
    tab.set_network(:ok)
    tab.click("Welcome Hana")
    expect hosts_of(chaltu) == hosts
  })
}

test "with no dates, a request counts the gatherings before the first turn"
    with scenarios, test_tabs {
  play(() => {
    almaz = founder(home("Almaz", 2, 20), profile_of("Mikael"))
    _ = (welcomed_by(almaz, home("Bekele", 2, 20)), applicant_to(almaz, home("Hana", 3, 12)))
    tab = almaz.open_tab("/lead")
    expect first_turn_on(tab)[0].contains("No dates yet (after 4 gatherings).")
    tab.type("Hana's place in the order", "After Almaz")
    expect first_turn_on(tab)[0].contains("No dates yet (after 3 gatherings).")
  })
}

test "a page that's behind when a gathering begins gives no turn that it didn't show"
    with scenarios, test_tabs {
  play(() => {
    _ = mikael_of_five()
    skip_to_new_york("04-02T15:58")
    chaltu = signed_in("chaltu")
    tab = chaltu.open_tab("/lead")
    tab.set_network(:offline)
    wait(3m)
    expect first_turn_on(tab) == turn_on("Thu, Sep 2")
    tab.click("Welcome Hana")
    tab.set_network(:ok)
    wait(10s)
    expect hosts_of(chaltu) == "ABCDEABCDEA"
    expect tab.screen().contains("A gathering has begun since you saw this request")
    expect first_turn_on(tab) == turn_on("Sat, Oct 2")
    tab.click("Welcome Hana")
    expect hosts_of(chaltu) == "ABCDEAHBCDE"
  })
}

// ## Who is asking

const emails: List<Text> = ["hana@example.com", "mallory@example.com"]

// Returns an account whose household reads just like Hana's.
fn described_as_hana(account: Str) -> TestClient {
  client = joined(account)
  client.send(Server.households.create(home("Hana", 3, 30)))
  client
}

// This uses a new browser, since `received_text` has all that one was ever sent.
fn emails_sent_to(client: TestClient) -> List<Text> {
  tab = client.open_tab("/", browser: "device-{Random.below(1 << 30)}")
  for path in ["/lead", "/household"] { tab.visit(path) }
  received = tab.received_text()
  tab.close()
  emails.filter(email => received.contains(email))
}

test "two requests that read alike each show their own account's email address"
    with scenarios, test_tabs {
  set_time_limit(120s)
  play(() => {
    circle = mikael()
    askers = [described_as_hana("hana"), described_as_hana("mallory")]
    var inbox = Inbox()
    for asker in askers { ask_to_join(asker, "Mikael") }
    tab = circle.chaltu.open_tab("/lead")
    expect tab.texts(css(".request h3")) == ["Hana", "Hana"]
    expect tab.texts(css(".request .email")) == emails.map(email => "Asked by {email}")

    mails = inbox.after(1m)
    expect readers(mails) == ["chaltu", "chaltu"]
    expect not mails.any(it => emails.any(email => "{it.subject} {it.text}".contains(email)))
    for other in [circle.bekele, askers[0], askers[1]] { expect emails_sent_to(other).is_empty() }
  })
}

test "a newcomer is told that the leader will see their email address, before and while they ask"
    with scenarios, test_tabs {
  play(() => {
    _ = mikael()
    tab = described_as_hana("hana").open_tab("/")
    tab.click("Ask to join Mikael")
    expect tab.has_text(css("dialog"), "The leader will see your email address while you wait")
    tab.click("Send request")
    expect tab.is_visible("The leader can see your email address while you wait.")
  })
}

test "the email addresses go to a new leader, and only until each request is answered"
    with scenarios, test_tabs {
  set_time_limit(120s)
  play(() => {
    circle = mikael()
    (hana, mallory) = (described_as_hana("hana"), described_as_hana("mallory"))
    for asker in [hana, mallory] { ask_to_join(asker, "Mikael") }
    circle.chaltu.send(Server.roster.hand_over(member_id(circle.chaltu, "Bekele")))
    expect emails_sent_to(circle.bekele) == emails and emails_sent_to(circle.chaltu).is_empty()

    tab = circle.bekele.open_tab("/lead")
    tab.click(css(".request:last-of-type button", text: "Decline"))
    expect tab.has_text(css("dialog"), "Asked by mallory@example.com")
    tab.click("Send answer")
    expect emails_sent_to(circle.bekele) == ["hana@example.com"]
    tab.click("Welcome Hana")
    expect emails_sent_to(circle.bekele).is_empty() and not tab.screen().contains("@")
    expect hana.send(Server.circles.mine()) is not none
    expect mallory.send(Server.circles.mine()) is none
  })
}

type Asker = hana | mallory

type Step =
  | asks(Asker, is_of_mikael: Bool)
  | withdraws(Asker)
  | is_declined(Asker)
  | is_welcomed_and_leaves(Asker)
  | is_disabled_or_enabled(Asker)
  | mikael_is_handed_over

type Steps = List<Step> where it.size <= 10

test "whatever becomes of a request, just its leader is sent the email address, while it waits" (
  steps: Steps,
) with scenarios {
  set_time_limit(120s)
  play(() => {
    circle = mikael()
    dawit = founder(home("Dawit", 2, 30), profile_of("Gabriel"))
    var leaders = [circle.chaltu, dawit], deputy = circle.bekele
    var askers = Asker.all.map(it => described_as_hana(it.name))
    var asked: List<Int?> = [0, 0], is_disabled = [false, false]  // Each is an index of `leaders`.
    for asker in askers {
      ask_to_join(asker, "Mikael", asker.send(Server.account.my_name()))
    }

    for step in steps {
      match step {
        :asks(who, is_of_mikael) => {
          if is_disabled[Int(who)] { continue }
          id = if is_of_mikael { circle.id } else { id_of_own_circle(dawit) }
          reply = askers[Int(who)].post_call(Server.asking.ask(id, "{who.name}"))
          if reply.status() == 200 { asked[Int(who)] = Int(not is_of_mikael) }
        }
        :withdraws(who) | :is_declined(who) | :is_welcomed_and_leaves(who) => {
          if is_disabled[Int(who)] { continue }
          (asker, leader) = (askers[Int(who)], leaders[asked[Int(who)] else continue])
          id = id_of_own_circle(leader)
          waiting = leader.send(Server.answering.applications()).map(it => copy it.applicant)
          seen = Seen.of(waiting.first_where(it => it.note == who.name) else panic("not waiting"))
          match step {
            :withdraws(_) => asker.send(Server.asking.withdraw(id))
            :is_declined(_) => leader.send(Server.answering.decline(seen, ""))
            else => {
              leader.send(Server.answering.welcome(seen))
              asker.send(Server.roster.leave(id))
            }
          }

          asked[Int(who)] = none
        }
        :is_disabled_or_enabled(who) => {
          if is_disabled[Int(who)] {
            enable(who.name)
            askers[Int(who)] = signed_in(who.name)
          } else {
            disable(who.name)
          }

          is_disabled[Int(who)] = not is_disabled[Int(who)]
        }
        :mikael_is_handed_over => {
          id = circle_of(deputy).members.first_where(it => it.is_me)?.id else panic("not a member")
          leaders[0].send(Server.roster.hand_over(id))
          deputy = replace(edit leaders[0], deputy)
        }
      }

      for number, reader in [leaders[0], leaders[1], deputy, askers[0], askers[1]] {
        reply = reader.post_call(Server.answering.applications())
        for at, email in emails {
          expect reply.contains(email) == (asked[at] == number and not is_disabled[at])
        }
      }
    }
  })
}
