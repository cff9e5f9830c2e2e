// A leader's routes for requests to join. applicants.stet builds what they see, and admission.stet
// places the newcomer.
import calls { Seen }
import zone { LocalTime }
import server/backend { Now, User }
import server/http
import ./access
import ./admission
import ./applicants { Applicant, Application, HostToFollow }
import ./brief
import ./circle
import ./notices
import ./request { Note }
import ./state { database, State }
import ./valid

// A query that takes the State can't read the accounts, so this one reads both itself.
export query applications(user: User, call: http.Request, now: Now) -> List<Application> {
  accounts = database.members()
  database.read(call, db => applicants.list_for_leader(user, db, accounts, now))
}

// These are the same for every request. They come in the order of their next turns.
export query hosts_to_follow(
  user: User,
  db: State,
  now: Now,
  circle_id: Text,
) -> List<HostToFollow> {
  claim if succeeds {
    db.circles.row(circle_id) is some(circle)
      and (every id: Text {
        result.any(it => it.id == id) == circle.rotation.order.has(id)
      })
      and result.all(it => applicants.shows_followers_turn(it, circle, db.clock(now)))
  }

  place = access.leaders_place_in(db, user, now, circle_id)
  prove every id: Text { place.circle.is_host(id) == db.circle(circle_id).is_host(id) }
  place.circle.rotation.hosts_by_next_turn().map(id => applicants.host_to_follow(db, place, id))
}

// `follows` is the id of the host that they come after. With none, they go at the end. `shown_at`
// is that of the application on the leader's screen.
export mutation welcome(
  user: User,
  edit db: State,
  now: Now,
  seen: Seen<Applicant>,
  follows: Text? = none,
  shown_at: LocalTime? = none,
) {
  claim if succeeds {
    any circle_id: Text {
      brief.leads(old db, user.id, circle_id)
        and brief.admits(old db, db, circle_id, seen.value.id, follows is none, (old db).clock(now))
    }
  }

  // They go where the leader chose, and get the turn that was shown. The others keep their
  // sequence.
  claim every circle_id: Text {
    if succeeds
        and valid.is_valid(old db)
        and brief.leads(old db, user.id, circle_id)
        and (old db).circles.row(circle_id) is some(earlier) {
      db.circles.row(circle_id) is some(later)
        and brief.is_placed(earlier, later, seen.value.id, follows, shown_at, (old db).clock(now))
    }
  }

  // A server that welcomed nobody would keep every rule, so this says when it has to.
  claim every circle_id: Text {
    if brief.leads(old db, user.id, circle_id)
        and applicants.may_be_welcomed(old db, circle_id, seen.value)
        and (old db).circles.row(circle_id) is some(earlier) {
      succeeds == brief.may_be_placed(earlier, follows, shown_at, (old db).clock(now))
    }
  }

  place = access.leaders_place(db, user, now)
  id = seen.value.id
  seen.check_unchanged(applicants.facts_of(db, place, id))
  larger = admission.place_newcomer(db.circle(place.circle_id), id, follows, shown_at, place.clock)
  proof circle.joining_fits_as_foreseen(db, db.circle(place.circle_id), larger, id)
  db.settle_request(id, place.circle_id, :welcomed)
  admission.admit(edit db, place.circle_id, larger)
  prove brief.admits(old db, db, place.circle_id, id, follows is none, (old db).clock(now))
}

export mutation decline(user: User, edit db: State, now: Now, seen: Seen<Applicant>, reply: Note) {
  place = access.leaders_place(db, user, now)
  id = seen.value.id
  seen.check_unchanged(applicants.facts_of(db, place, id))
  db.settle_request(id, place.circle_id, :declined(place.clock.date, reply))
  notices.add(edit db, id, place.circle_id, :declined(place.clock.date, reply))
}
