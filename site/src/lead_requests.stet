// The households that are waiting for a leader's answer.
import avatar { Avatar }
import calls
import icons { Icon }
import locale
import widgets/dialog
import widgets/toasts
import ../../src/answering { Applicant, Application }
import ../../src/circles { MyCircle }
import ./wording

pub view Requests(applications: [Application], circle: MyCircle) {
  if not circle.profile.is_open {
    <p class="notice">"The circle isn't taking new requests. You can change that under Details."</p>
  }
  if applications.is_empty() { <p class="empty">"Nobody is waiting for an answer."</p> }
  for application in applications key application.applicant.id {
    <RequestCard application={application}/>
  }
}

view RequestCard(application: Application) {
  live applicant = application.applicant
  live decision = calls.deciding_on(@applicant)
  var is_declining = false

  <article class="card stack form-card request">
    <div class="row">
      <Avatar name={@applicant.name}/>
      <h3>{@applicant.name}</h3>
      <small class="muted end">
        "Asked on {locale.date(application.asked_on, :month_and_day)}"
      </small>
    </div>
    <p class="muted">
      "{wording.people(@applicant.people)} in {@applicant.neighborhood}, with room for {wording.guests(@applicant.guest_room)}"
    </p>
    if not @applicant.note.is_blank() { <blockquote>{@applicant.note}</blockquote> }
    <Outlook application={application}/>
    <div class="row">
      if application.too_small.is_empty() {
        <button
          class="primary"
          aria-label="Welcome {@applicant.name}"
          on.click={
            name = copy @applicant.name
            await Server.answering.welcome(@decision.seen)
            toasts.show("You've welcomed {name}.", kind: :success)
          }
        >
          "Welcome them"
        </button>
      }
      <button aria-label="Decline {@applicant.name}" on.click={@is_declining = true}>
        "Decline"
      </button>
    </div>
    if @is_declining {
      <DeclineDialog applicant={@applicant} on.close={@is_declining = false}/>
    }
  </article>
}

// What a welcome would mean for the circle.
view Outlook(application: Application) {
  total = wording.people(application.people_after)

  if application.too_small.is_empty() {
    <p class="with-icon">
      <Icon name={icons.house}/>"You'd be {total}, and would fit in every hosting home."
    </p>
    <p class="with-icon">
      <Icon name={icons.calendar}/>
      "Their first turn: {wording.turn(application.first_turn.when)}. The next three hosts stay the same."
    </p>
  } else {
    <p class="alert warning">
      "You'd be {total}, too many for the home of {application.too_small.join(", or of ")}."
    </p>
  }
}

view DeclineDialog(applicant: Applicant, on.close) {
  live decision = calls.deciding_on(applicant)

  <dialog.AlertDialog aria-label="Decline a request" on.close={on.close()}>
    <form on.submit={await Server.answering.decline(@decision.seen, form)}>
      <h2>"Decline {applicant.name}?"</h2>
      <label>"A kind word for them (optional)" <textarea name="reply" rows="3"></textarea></label>
      <footer>
        <button type="button" on.click={on.close()}>"Cancel"</button>
        <button class="primary">"Send answer"</button>
      </footer>
    </form>
  </dialog.AlertDialog>
}
