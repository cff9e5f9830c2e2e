// The households that are waiting for a leader's answer.
import avatar { Avatar }
import calls
import icons { Icon }
import locale
import widgets/dialog
import widgets/toasts
import ../../src/answering
import ../../src/applicants { Applicant, Application, HostToFollow }
import ../../src/member_view { MyCircle }
import ./wording

pub view Requests(applications: [Application], circle: MyCircle) {
  live hosts = Server.answering.hosts_to_follow(circle.id)

  if not circle.profile.is_open {
    <p class="notice">"The circle isn't taking new requests. You can change that under Details."</p>
  }
  if applications.is_empty() { <p class="empty">"Nobody is waiting for an answer."</p> }
  for application in applications key application.applicant.id {
    <RequestCard application={application} hosts={@hosts else []}/>
  }
}

view RequestCard(application: Application, hosts: [HostToFollow]) {
  live applicant = application.applicant
  live decision = calls.deciding_on(@applicant)
  var is_declining = false
  var chosen: Choice? = none  // This is none for the end of the order.

  <article class="card stack form-card request">
    <div class="row">
      <Avatar name={@applicant.name}/>
      <h3>{@applicant.name}</h3>
      <small class="muted end">
        "Asked on {locale.date(application.asked_on, :month_and_day)}"
      </small>
    </div>
    <AskedBy email={application.email}/>
    <p class="muted">
      "{wording.people(@applicant.people)} in {@applicant.neighborhood}, with room for {wording.guests(@applicant.guest_room)}"
    </p>
    if not @applicant.note.is_blank() { <blockquote>{@applicant.note}</blockquote> }
    <Outlook application={application}/>
    if application.too_small.is_empty() {
      <PlaceField name={@applicant.name} hosts={hosts} chosen={edit @chosen}/>
      <FirstTurn application={application} hosts={hosts} chosen={@chosen}/>
    }
    <div class="row">
      if application.too_small.is_empty() {
        <button
          class="primary"
          aria-label="Welcome {@applicant.name}"
          on.click={
            name = copy @applicant.name
            await Server.answering.welcome(@decision.seen, @chosen?.id, application.shown_at)
            toasts.show("You've welcomed {name}.", kind: :success)
          }
        >
          "Welcome them"
        </button>
      }
      <button aria-label="Decline {@applicant.name}" on.click={@is_declining = true}>
        "Decline"
      </button>
    </div>
    if @is_declining {
      <DeclineDialog
        applicant={@applicant}
        email={application.email}
        on.close={@is_declining = false}
      />
    }
  </article>
}

// Anyone can describe a household just like another's, so this is what tells two apart.
view AskedBy(email: Str) {
  <div class="email">"Asked by " <strong>{email}</strong></div>
}

// What a welcome would mean for the circle.
view Outlook(application: Application) {
  total = wording.people(application.people_after)

  if application.too_small.is_empty() {
    <p class="with-icon">
      <Icon name={icons.house}/>"You'd be {total}, and would fit in every hosting home."
    </p>
  } else {
    <p class="alert warning">
      "You'd be {total}, too many for the home of {application.too_small.join(", or of ")}."
    </p>
  }
}

// A host for the newcomer to follow. The name is kept for when they no longer host.
data Choice { key id: Text, name: Text }

// A chosen host who has gone stays listed, so that a choice never becomes "At the end" by itself.
fn choices_among(hosts: [HostToFollow], chosen: Choice?) -> List<Choice> {
  var choices = hosts.map(it => Choice { id: it.id, name: it.name })
  if chosen is some(host) and not hosts.any(it => it.id == host.id) { choices.push(host) }
  choices
}

view PlaceField(name: Str, hosts: [HostToFollow], edit chosen: Choice?) {
  choices = choices_among(hosts, @chosen)

  <label>
    "{name}'s place in the order"
    <select
      value={@chosen?.id else ""}
      on.change={@chosen = choices.first_where(it => it.id == value)}
    >
      <option value="">"At the end"</option>
      for choice in choices { <option value={choice.id}>"After {choice.name}"</option> }
    </select>
  </label>
}

view FirstTurn(application: Application, hosts: [HostToFollow], chosen: Choice?) {
  followed = hosts.first_where(it => it.id == chosen?.id)

  if chosen is some(host) and followed is none {
    <p class="alert warning" role="status">
      "{host.name} is no longer one of the hosts. Choose another place."
    </p>
  } else {
    turn = followed?.first_turn else application.first_turn
    <p class="with-icon" role="status">
      <Icon name={icons.calendar}/>
      "Their first turn: {wording.turn_as_label(turn)}"
      if turn.when is :unscheduled { " (after {wording.gatherings(turn.gatherings_before)})" }
      ". The next three hosts stay the same"
      if followed is some(host) and host.is_put_off {
        ", so they wait for a later turn of {host.name}'s"
      }
      "."
    </p>
  }
}

view DeclineDialog(applicant: Applicant, email: Str, on.close) {
  live decision = calls.deciding_on(applicant)

  <dialog.AlertDialog aria-label="Decline a request" on.close={on.close()}>
    <form on.submit={await Server.answering.decline(@decision.seen, form)}>
      <h2>"Decline {applicant.name}?"</h2>
      <AskedBy email={email}/>
      <label>"A kind word for them (optional)" <textarea name="reply" rows="3"></textarea></label>
      <footer>
        <button type="button" on.click={on.close()}>"Cancel"</button>
        <button class="primary">"Send answer"</button>
      </footer>
    </form>
  </dialog.AlertDialog>
}
