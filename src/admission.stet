// Adding a household to a circle, whether it's welcomed or listed.
import calls
import zone { LocalTime }
import ./brief
import ./circle { Circle }
import ./fit
import ./state { State }

// Returns the circle with the newcomer after the host that `follows` names, or else at the end.
// Fails if that place is no longer what the leader was shown.
pub fn place_newcomer(
  saved: Circle,
  id: Text,
  follows: Text?,
  shown_at: LocalTime?,
  clock: LocalTime,
) -> Circle {
  claim succeeds == brief.may_be_placed(saved, follows, shown_at, clock)
  claim if succeeds {
    result == Circle { ..saved.as_of(clock), members: result.members, rotation: result.rotation }
      and result.members == saved.members + [id]
      and (every host: Text { result.is_host(host) == (saved.is_host(host) or host == id) })
      and brief.keeps_next_three(saved, result, clock)
      and if follows is none { brief.hosts_after_everyone(saved, result, id, clock) }
  }

  claim if succeeds and saved.is_sound() and not saved.members.has(id) {
    result.is_sound() and brief.is_placed(saved, result, id, follows, shown_at, clock)
  }

  if follows is some(host) {
    // This gives no name, since the id could be anyone's.
    if not saved.is_host(host) {
      fail calls.invalid("The household that you chose is no longer one of the hosts.")
    }

    larger = saved.as_of(clock).with_follower(id, host, clock)
    proof circle.following_keeps_turns(saved, larger, id, host, clock)
    proof circle.turn_shown_stands(saved, larger, id, follows, shown_at else clock, clock)
    return larger
  }

  if shown_at is some(then) and saved.has_end_moved(then, clock) {
    fail calls.invalid(
      "A gathering has begun since you saw this request, so their first turn has moved. Look again."
    )
  }

  larger = saved.as_of(clock).with_member(id, clock)
  proof circle.joining_keeps_turns(saved, larger, id, true, clock)
  proof circle.the_end_is_as_shown(saved, larger, id, clock)
  proof circle.turn_shown_stands(saved, larger, id, follows, shown_at else clock, clock)
  larger
}

// Saves a circle that has a new member, or fails if anyone wouldn't fit. There may have been room
// when they asked, and none now.
pub fn admit(edit db: State, circle_id: Str, larger: Circle) {
  claim succeeds == brief.everyone_fits(old db.households, larger.members, larger.rotation.order)

  db.circles.put(circle_id, larger)
  if not fit.is_roomy(db.homes(larger)) {
    names = fit.names_too_small(db, larger).join(", or of ")
    fail calls.invalid("Not everyone would fit in the home of {names}.")
  }
}
