import server/access_test { Customer }
import server/scenarios { Reply, TestClient, anonymous }
import server/two_worlds
import ./account { joined, signed_in }
import ./answering { almaz_with_dates, applicant_to, seen_applicant, welcomed_by }
import ./asking { ask_to_join, id_of_circle }
import ./listing
import ./roster { member_id }
import ./circle { profile_of }
import ./circles { founder }
import ./households { change_home, home, newcomer }
import ./main { play }
import ./people { invited }

// This fails if a user can see or change what's another's, or use what's only for staff. It finds
// each export by itself, so keep it when you replace the example. If the app is meant to share
// something, list that here.
test "each route keeps users apart" with scenarios {
  set_time_limit(5m)
  access_test.run(play, set_up_users, [
    :shared("/_calls/account/join"),
    :shared("/_calls/reset/*"),
    :shared("/_calls/matching/*"),
    :shared("/_calls/parish/name"),
    :shared_input("/_calls/asking/ask", "circle_id"),
  ])
}

// The test above lets a `:shared` route send anything. This one plays a scene twice, changing only
// a secret, and fails if any route then sends an outsider something different. Copy it for each
// thing that your app hides, such as a private title or a bid.
test "only staff can tell what a member's email address is" with scenarios {
  set_time_limit(5m)
  two_worlds.run(play, worlds => {
    (admin, (bo, _)) = (signed_in("admin"), invited("bo"))
    _ = worlds.secretly_either(
      owner: admin,
      outsiders: [bo, anonymous()],
      () => admin.post_call(Server.people.invite("Ann", "ann@example.com", :member)),
      () => admin.post_call(Server.people.invite("Ann", "amy@example.com", :member)),
    )
  })
}

test "nobody outside a circle can tell a member's address or phone" with scenarios {
  set_time_limit(5m)
  two_worlds.run(play, worlds => {
    almaz = almaz_with_dates()
    former_member = welcomed_by(almaz, home("Bekele", 3, 11))
    former_member.send(Server.roster.leave())
    applicant = applicant_to(almaz, home("Hana", 3, 12))
    other_leader = founder(home("Dawit", 2, 20), profile_of("Gabriel"))
    _ = worlds.secretly_either(
      owner: almaz,
      outsiders: [former_member, applicant, other_leader, signed_in("admin"), anonymous()],
      () => move_house(almaz, "1 Elm Road", "555-0111"),
      () => move_house(almaz, "22 Oak Avenue", "555-0122"),
    )
  })
}

// A welcome is left out, since it makes them a member, whose address the leader may see.
test "a leader can't tell the address or phone of someone who has only asked" with scenarios {
  set_time_limit(5m)
  two_worlds.run(
    play,
    worlds => {
      almaz = almaz_with_dates()
      hana = applicant_to(almaz, home("Hana", 3, 12))
      _ = worlds.secretly_either(
        owner: hana,
        outsiders: [almaz],
        () => move_house(hana, "1 Elm Road", "555-0111"),
        () => move_house(hana, "22 Oak Avenue", "555-0122"),
      )
    },
    except: ["POST /_calls/answering/welcome"],
  )
}

fn move_house(client: TestClient, address: Str, phone: Str) -> Reply {
  saved = client.send(Server.households.mine()) else panic("they have no household")
  moved = households.Details { ..saved, address, phone }
  client.post_call(Server.households.update(calls.Edit.of(saved, moved)))
}

// List what a lower role may use after `except`, so that a route that's added later is refused too.
const only_for_admins = """
  /_calls/people/* except /_calls/people/list /_calls/people/invite /_calls/people/withdraw
  /_calls/people/set_disabled
  """

// This is called for each of two users, on one server. If the test can't make an export work, it
// prints a line to add here, and a release waits for that.
fn set_up_users(name: Str) -> Customer {
  (user, signed_out, admin) =
    (founder(home(name, 2, 20), profile_of(name)), joined("old-{name}"), signed_in("admin"))
  change_home(user, home(name, 2, 30))
  others = fill_circle(user, name)
  expect signed_out.post("/_calls/sign_out", "").status() == 204
  ((clerk, _), (leaver, leaver_id)) =
    (invited("clerk-{name}", :staff), invited("left-{name}", :staff))
  Customer {
    people: [user] + others,
    staff: [copy admin, copy clerk],  // They may see every user's data.
    staff_only: ["/_calls/people/*"]
      + ["overview", "time_zones", "update", "name_leader", "close_circle"].map(
        call => "/_calls/parish/{call}"
      ),
    refused: [(signed_out, "/_calls/account/my_name"), (clerk, only_for_admins)],
    leavers: [(leaver, admin.new_call(Server.people.set_disabled(leaver_id, true)))],
  }
}

// Takes a circle through each kind of change. Returns a member, and someone who is waiting.
fn fill_circle(leader: TestClient, name: Str) -> List<TestClient> {
  member = welcomed_by(leader, home("member-{name}", 2, 20))
  order = [member_id(leader, name), member_id(leader, "member-{name}")]
  leader.send(Server.roster.reorder(calls.Seen.of(order), order))

  elder = home("elder-{name}", 1, 20)
  leader.send(Server.listing.add(true, elder))
  elder_id = member_id(leader, elder.name)
  _ = leader.send(Server.listing.update(elder_id, calls.Edit.of(elder, home(elder.name, 2, 20))))

  _ = applicant_to(leader, home("declined-{name}", 2, 20))
  leader.send(Server.answering.decline(seen_applicant(leader, "declined-{name}"), ""))
  applicant = applicant_to(leader, home("new-{name}", 2, 20))
  applicant.send(Server.asking.withdraw(id_of_circle(applicant, name)))
  ask_to_join(applicant, name)
  [member, applicant]
}
