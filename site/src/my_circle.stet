// What a member sees of their own circle.
import avatar { Avatar }
import icons { Icon }
import locale
import time { Date }
import widgets/dialog
import ../../share/ethiopian
import ../../src/member_view { Gathering, Member, MyCircle }
import ../../src/roster
import ./host_ring { HostRing }
import ./wording

pub view CircleHome(circle: MyCircle) {
  me = circle.members.first_where(it => it.is_me) else return

  <title>{circle.profile.name}</title>
  <hgroup><h1>{circle.profile.name}</h1><p>{wording.summary(circle.profile)}</p></hgroup>
  <CrowdingAlert circle={circle}/>
  <div class="card overview">
    <div class="stack">
      <p class="eyebrow">
        if circle.gatherings.any(it => it.is_held and it.date == circle.today) {
          "Today's gathering"
        } else {
          "Next gathering"
        }
      </p>
      if circle.gatherings.first() is some(next) {
        <NextGathering gathering={next} today={circle.today}/>
      } else {
        <p class="date">"No dates yet"</p>
        <p class="muted">"Each turn will show here once the leader has entered the dates."</p>
      }
      <dl>
        <div>
          <dt>"Your next turn to host"</dt>
          <dd>
            if me.next_turn is some(turn) { {wording.turn_as_label(turn)} } else { "Excused" }
          </dd>
        </div>
        if me.next_turn is not none {
          <div><dt>"Prepare for"</dt><dd>{wording.guests(me.guests)}</dd></div>
        }
      </dl>
    </div>
    <HostRing circle={circle}/>
  </div>

  <div class="columns">
    <section>
      <h2>"Coming gatherings"</h2>
      if circle.gatherings.is_empty() { <p class="empty">"There are none on the calendar."</p> }
      <ul class="list gatherings">
        for gathering in circle.gatherings { <GatheringRow gathering={gathering}/> }
      </ul>
    </section>
    <section>
      <h2>"Our households"</h2>
      <ul class="list members">
        for member in circle.members { <MemberRow member={member}/> }
      </ul>
      <p class="with-icon muted">
        <Icon name={icons.lock}/>"Only this circle's members can see these addresses."
      </p>
    </section>
  </div>
  if not me.is_leader {
    <p>
      <button on.click={await leave(circle.id, circle.profile.name)}>"Leave this circle"</button>
    </p>
  }
}

fn leave(id: Str, name: Str) {
  detail = "You'll give up your turn, and will have to ask if you want to come back."
  if await dialog.confirm("Leave {name}?", detail: detail, accept: "Leave", is_destructive: true) {
    await Server.roster.leave(id)
  }
}

pub view CrowdingAlert(circle: MyCircle) {
  if circle.too_small.is_empty() { return }
  <p class="alert warning">
    "At {wording.people(circle.people)}, the circle no longer fits in the home of {circle.too_small.join(", or of ")}. Nobody new can join until it does, or the leader excuses them from hosting."
  </p>
}

view NextGathering(gathering: Gathering, today: Date) {
  host = gathering.host.details

  <div>
    <p class="date">{locale.date(gathering.date, :full)}</p>
    <p class="muted">
      "{ethiopian.month_and_day(gathering.date)} · {how_soon(time.days_between(today, gathering.date))}"
    </p>
  </div>
  <p class="with-icon">
    <Icon name={icons.map_pin}/>
    <span class="place">
      <strong>
        if gathering.host.is_me { "At your home" } else { "At the home of {host.name}" }
      </strong>
      if not host.address.is_blank() { <span>{host.address}</span> }
    </span>
  </p>
}

table how_soon(days: Int) -> Text {
  0    => "Today"
  1    => "Tomorrow"
  else => "In {days} days"
}

view GatheringRow(gathering: Gathering) {
  <li>
    <div>
      <span>{gathering.host.details.name}</span>
      <small>{wording.both_calendars(gathering.date)}</small>
    </div>
    if gathering.is_held {
      <span class="badge">"Has begun"</span>
    } else if gathering.host.is_me {
      <span class="badge primary">"Your turn"</span>
    }
  </li>
}

view MemberRow(member: Member) {
  details = member.details

  <li>
    <Avatar name={details.name}/>
    <div>
      <span>{details.name}</span>
      <small>
        if details.address.is_blank() { "No address yet" } else { {details.address} }
      </small>
      if not details.phone.is_blank() { <small>{details.phone}</small> }
    </div>
    if member.is_leader { <span class="badge">"Leader"</span> }
    if member.next_turn is none { <span class="badge">"Doesn't host"</span> }
  </li>
}
