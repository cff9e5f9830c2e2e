import server/access_test { Customer }
import server/scenarios { Reply, TestClient, anonymous }
import server/two_worlds
import ./account { joined, signed_in }
import ./answering { applicant_to, seen_applicant, welcomed_by }
import ./asking { ask_to_join, id_of_circle }
import ./circle { day, profile_of }
import ./circles { circle_of, founder, id_of_own_circle }
import ./dates
import ./households { Details, change_home, home, newcomer }
import ./listing
import ./main { play }
import ./parish
import ./people { disable, invited }
import ./roster { member_id, order_of }
import ./sample_circle { Mikael, almaz_with_dates, mikael_from_march }

// This fails if a user can see or change what's another's, or use what's only for staff. It finds
// each export by itself. The list has those that are meant for everyone.
test "each route keeps users apart" with scenarios {
  set_time_limit(5m)
  access_test.run(play, set_up_users, [
    :shared("/_calls/account/join"),
    :shared("/_calls/reset/*"),
    :shared("/_calls/matching/*"),
    :shared("/_calls/parish/name"),
    :shared_input("/_calls/asking/ask", "circle_id"),
  ])
}

// The test above lets a `:shared` route send anything. This one plays a scene twice, changing only
// a secret, and fails if any route then sends an outsider something different. The tests after it
// do the same for each thing that the app hides.
test "only staff can tell the email address of someone who hasn't asked to join" with scenarios {
  set_time_limit(5m)
  two_worlds.run(play, worlds => {
    (admin, (bo, _), (almaz, _)) = (signed_in("admin"), invited("bo"), invited("almaz", :leader))
    _ = worlds.secretly_either(
      owner: admin,
      outsiders: [bo, almaz, anonymous()],
      () => admin.post_call(Server.people.invite("Ann", "ann@example.com", :member)),
      () => admin.post_call(Server.people.invite("Ann", "amy@example.com", :member)),
    )

    almaz.send(Server.households.create(home("Almaz", 2, 20)))
    almaz.send(Server.circles.start(profile_of("Mikael")))
    bo.send(Server.households.create(home("Bo", 2, 20)))
    ask_to_join(bo, "Mikael")
    ask_again(bo, "Mikael")
    almaz.send(Server.answering.welcome(seen_applicant(almaz, "Bo")))
    almaz.send(Server.listing.add(id_of_own_circle(almaz), true, home("Elder", 1, 20)))
    use_leaders_writes(almaz)
  })
}

// The leader is an outsider too, once the request no longer waits.
test "only the leader who is asked can tell whose account a request is from" with scenarios {
  set_time_limit(5m)
  is_welcomed = each(false, true)
  two_worlds.run(play, worlds => {
    almaz = almaz_with_dates()
    bystanders = bystanders_to(almaz)
    var outsiders = bystanders.all()
    if is_welcomed { outsiders.push(almaz) }
    (hana, mallory) = (joined("hana"), joined("mallory"))
    _ = worlds.secretly_either(
      owner: if is_welcomed { hana } else { almaz },
      outsiders: outsiders,
      () => ask_as_hana(hana, almaz, is_welcomed),
      () => ask_as_hana(mallory, almaz, is_welcomed),
    )

    bystanders.use_their_writes(almaz)
  })
}

fn ask_as_hana(client: TestClient, leader: TestClient, is_welcomed: Bool) -> Reply {
  client.send(Server.households.create(home("Hana", 3, 30)))
  reply = client.post_call(Server.asking.ask(id_of_circle(client, "Mikael"), ""))
  if is_welcomed {
    leader.send(Server.answering.welcome(seen_applicant(leader, "Hana")))
  }

  reply
}

test "nobody outside a circle can tell a member's address or phone" with scenarios {
  set_time_limit(5m)
  two_worlds.run(play, worlds => {
    almaz = almaz_with_dates()
    (id, outsiders) = (member_id(almaz, "Almaz"), outsiders_to(almaz))
    _ = worlds.secretly_either(
      owner: almaz,
      outsiders: outsiders,
      () => move_house(almaz, :elm),
      () => move_house(almaz, :oak),
    )

    for outsider in outsiders { guess_address(outsider, id, home("Almaz", 2, 20)) }
  })
}

// This covers asking/waiting, in which the first test finds nothing that's one user's alone.
test "only a circle's leader and the office can tell that a household has asked" with scenarios {
  set_time_limit(5m)
  two_worlds.run(play, worlds => {
    almaz = almaz_with_dates()
    bystanders = bystanders_to(almaz)
    hana = newcomer(home("Hana", 3, 12))
    asking_to_join = Server.asking.ask(id_of_circle(hana, "Mikael"), "We've just moved.")
    _ = worlds.secretly(
      owner: hana,
      outsiders: bystanders.all(),
      () => hana.post_call(asking_to_join),
    )

    bystanders.use_their_writes(almaz)
  })
}

// This covers notices/mine, for the same reason.
test "only a household that's declined can read the reply" with scenarios {
  set_time_limit(5m)
  two_worlds.run(play, worlds => {
    almaz = almaz_with_dates()
    bystanders = bystanders_to(almaz)
    hana = applicant_to(almaz, home("Hana", 3, 12))
    seen = seen_applicant(almaz, "Hana")
    _ = worlds.secretly_either(
      owner: hana,
      outsiders: bystanders.all(),
      () => almaz.post_call(Server.answering.decline(seen, "After Fasika, please.")),
      () => almaz.post_call(Server.answering.decline(seen, "We have too many children.")),
    )

    bystanders.use_their_writes(almaz)
  })
}

// A welcome is left out, since it makes them a member, whose address the leader may see.
test "a leader can't tell the address or phone of someone who has only asked" with scenarios {
  set_time_limit(5m)
  two_worlds.run(
    play,
    worlds => {
      almaz = almaz_with_dates()
      hana = applicant_to(almaz, home("Hana", 3, 12))
      (member, applicant) =
        (welcomed_by(almaz, home("Bekele", 3, 11)), applicant_to(almaz, home("Yonas", 1, 12)))
      _ = worlds.secretly_either(
        owner: hana,
        outsiders: [almaz, member, applicant],
        () => move_house(hana, :elm),
        () => move_house(hana, :oak),
      )

      guess_address(almaz, seen_applicant(almaz, "Hana").value.id, home("Hana", 3, 12))
      use_leaders_writes(almaz)
      ask_again(applicant, "Mikael")
      leave_and_return(member, "Bekele", almaz)
    },
    except: ["POST /_calls/answering/welcome"],
  )
}

test "nobody outside a circle can tell the address or phone of a household with no account"
    with scenarios {
  set_time_limit(5m)
  two_worlds.run(play, worlds => {
    (almaz, elder) = (almaz_with_dates(), home("Elder", 1, 20))
    almaz.send(Server.listing.add(id_of_own_circle(almaz), true, elder))
    id = member_id(almaz, "Elder")
    outsiders = outsiders_to(almaz)
    _ = worlds.secretly_either(
      owner: almaz,
      outsiders: outsiders,
      () => almaz.post_call(Server.listing.update(id, calls.Edit.of(elder, moved(elder, :elm)))),
      () => almaz.post_call(Server.listing.update(id, calls.Edit.of(elder, moved(elder, :oak)))),
    )

    for outsider in outsiders { guess_address(outsider, id, elder) }
  })
}

// They move before they go, so this also fails if the circle keeps a copy of what it once could
// see.
test "a circle can't tell the address or phone of a household that has gone" with scenarios {
  set_time_limit(5m)
  two_worlds.run(play, worlds => {
    Mikael { almaz, bekele, chaltu, .. } = mikael_from_march()
    (id, applicant) = (member_id(almaz, "Bekele"), applicant_to(almaz, home("Hana", 1, 12)))
    _ = worlds.secretly_either(
      owner: bekele,
      outsiders: [almaz, chaltu, applicant],
      () => move_and_leave(bekele, :elm),
      () => move_and_leave(bekele, :oak),
    )

    for outsider in [almaz, chaltu] { guess_address(outsider, id, home("Bekele", 3, 11)) }
    use_leaders_writes(almaz)
    ask_again(applicant, "Mikael")
  })
}

// The first test finds no id that its disabled user could use beforehand, so this gives them some.
test "a leader who is disabled or removed can no longer read or change the circle" with scenarios {
  is_disabled = each(true, false)
  play(() => {
    Mikael { almaz, bekele, .. } = mikael_from_march()
    (circle_id, id) = (id_of_own_circle(almaz), member_id(almaz, "Chaltu"))
    almaz.send(Server.roster.excuse(id))
    if is_disabled {
      disable("almaz")
    } else {
      almaz.send(Server.roster.hand_over(member_id(almaz, "Bekele")))
      bekele.send(Server.roster.remove(member_id(bekele, "Almaz")))
    }

    (before, refusal) = (circle_of(bekele), if is_disabled { 401 } else { 403 })
    expect not almaz.post_call(Server.circles.mine()).contains("Street")
    expect almaz.post_call(Server.answering.applications()).status() == refusal
    expect almaz.post_call(Server.roster.resume_hosting(id)).status() == refusal
    expect almaz.post_call(Server.roster.remove(id)).status() == refusal
    expect almaz.post_call(Server.dates.cancel(circle_id, day("2027-04-02"))).status() == refusal
    expect almaz.post_call(Server.roster.close(circle_id)).status() == refusal
    expect circle_of(bekele) == before
  })
}

// Those who have no part in another household's request to the leader's circle.
data Bystanders { member: TestClient, applicant: TestClient, other_leader: TestClient }

fn bystanders_to(leader: TestClient) -> Bystanders {
  Bystanders {
    member: welcomed_by(leader, home("Bekele", 3, 11)),
    applicant: applicant_to(leader, home("Yonas", 1, 12)),
    other_leader: founder(home("Dawit", 2, 20), profile_of("Gabriel")),
  }
}

fn Bystanders.all(self) -> List<TestClient> { [@member, @applicant, @other_leader] }

fn Bystanders.use_their_writes(self, leader: TestClient) {
  use_leaders_writes(@other_leader)
  ask_again(@applicant, "Mikael")
  leave_and_return(@member, "Bekele", leader)
}

fn leave_and_return(member: TestClient, name: Str, leader: TestClient) {
  member.send(Server.roster.leave(id_of_own_circle(member)))
  ask_to_join(member, circle_of(leader).profile.name)
  leader.send(Server.answering.welcome(seen_applicant(leader, name)))
}

fn ask_again(applicant: TestClient, circle_name: Str) {
  applicant.send(Server.asking.withdraw(id_of_circle(applicant, circle_name)))
  ask_to_join(applicant, circle_name)
}

fn move_and_leave(client: TestClient, street: Street) -> Reply {
  expect move_house(client, street).status() == 200
  client.post_call(Server.roster.leave(id_of_own_circle(client)))
}

// Returns a former member, an applicant, another circle's leader, an admin and a visitor.
fn outsiders_to(leader: TestClient) -> List<TestClient> {
  former_member = welcomed_by(leader, home("Bekele", 3, 11))
  former_member.send(Server.roster.leave(id_of_own_circle(former_member)))
  applicant = applicant_to(leader, home("Hana", 3, 12))
  other_leader = founder(home("Dawit", 2, 20), profile_of("Gabriel"))
  use_leaders_writes(other_leader)

  admin = signed_in("admin")
  admin.send(
    Server.parish.name_leader(id_of_circle(applicant, "Mikael"), member_id(leader, "Almaz"))
  )
  [former_member, applicant, other_leader, admin, anonymous()]
}

// These only work if several of their arguments agree, so a test can't make them up.
fn use_leaders_writes(leader: TestClient) {
  (first, second) = (day("2027-12-05"), day("2027-12-12"))
  leader.send(Server.dates.add(id_of_own_circle(leader), [first]))
  leader.send(Server.dates.move(id_of_own_circle(leader), first, second))
  leader.send(Server.dates.cancel(id_of_own_circle(leader), second))
  leader.send(Server.roster.reorder(calls.Seen.of(order_of(leader)), order_of(leader)))
}

// An edit is refused unless it began from what's saved. This guess is right in one of the worlds.
fn guess_address(outsider: TestClient, id: Str, details: Details) {
  guess = calls.Edit.of(moved(details, :elm), details)
  _ = outsider.post_call(Server.listing.update(id, guess))
  _ = outsider.post_call(Server.households.update(guess))
}

table Street | address: Str    | phone: Str {
  elm        | "1 Elm Road"    | "555-0111"
  oak        | "22 Oak Avenue" | "555-0122"
}

fn moved(details: Details, street: Street) -> Details {
  Details { ..details, address: street.address, phone: street.phone }
}

fn move_house(client: TestClient, street: Street) -> Reply {
  saved = client.send(Server.households.mine()) else panic("they have no household")
  client.post_call(Server.households.update(calls.Edit.of(saved, moved(saved, street))))
}

// List what a lower role may use after `except`, so that a route that's added later is refused too.
const only_for_admins = """
  /_calls/people/* except /_calls/people/list /_calls/people/invite /_calls/people/withdraw
  /_calls/people/set_disabled
  """

// This is called for each of two users, on one server. If the test can't make an export work, it
// prints a line to add here, and a release waits for that.
fn set_up_users(name: Str) -> Customer {
  (user, signed_out, admin) =
    (founder(home(name, 2, 20), profile_of(name)), joined("old-{name}"), signed_in("admin"))
  expect signed_out.post("/_calls/sign_out", "").status() == 204
  ((clerk, _), (leaver, leaver_id)) =
    (invited("clerk-{name}", :staff), invited("left-{name}", :staff))
  others = fill_circle(user, name)

  // The test tries the first welcome again once the leaver is disabled, so it can't be theirs.
  leaver.send(Server.households.create(home("left-{name}", 2, 20)))
  ask_to_join(leaver, name)
  user.send(Server.answering.welcome(seen_applicant(user, "left-{name}")))

  // The test takes a name of one word for an id, and would stop at one that another user may take.
  for number, person in [user] + others {
    change_home(person, home("{name} family {number}", 2, 30))
  }

  // A welcome only works once, so the test would give up on one that it made up itself, when it
  // sent it again with each optional argument. With no room for that one, it tries the set-up's.
  change_home(others[1], home("{name} family 2", 2, 1))

  Customer {
    people: [user] + others,
    staff: [copy admin, copy clerk],  // They may see every user's data.
    staff_only: ["/_calls/people/*", "/_calls/mail_trouble/*"]
      + ["overview", "time_zones", "update", "name_leader", "close_circle"].map(
        call => "/_calls/parish/{call}"
      ),
    refused: [(signed_out, "/_calls/account/my_name"), (clerk, only_for_admins)],
    leavers: [(leaver, admin.new_call(Server.people.set_disabled(leaver_id, true)))],
  }
}

// Takes a circle through each kind of change. Returns a member, and someone who is waiting.
fn fill_circle(leader: TestClient, name: Str) -> List<TestClient> {
  member = applicant_to(leader, home("member-{name}", 2, 20))
  request = leader.send(Server.answering.applications())[0]
  seen = calls.Seen.of(request.applicant)
  leader.send(Server.answering.welcome(seen, member_id(leader, name), request.shown_at))
  leave_and_return(member, "member-{name}", leader)
  use_leaders_writes(leader)

  elder = home("elder-{name}", 1, 20)
  leader.send(Server.listing.add(id_of_own_circle(leader), true, elder))
  elder_id = member_id(leader, elder.name)
  _ = leader.send(Server.listing.update(elder_id, calls.Edit.of(elder, home(elder.name, 2, 20))))

  _ = applicant_to(leader, home("declined-{name}", 2, 20))
  leader.send(Server.answering.decline(seen_applicant(leader, "declined-{name}"), ""))
  applicant = applicant_to(leader, home("new-{name}", 2, 20))
  ask_again(applicant, name)
  [member, applicant]
}
