// One circle as a newcomer sees it, with when they'd first host.
import icons { Icon }
import locale
import widgets/dialog
import ../../share/ethiopian
import ../../src/asking
import ../../src/circle { When }
import ../../src/matching { Suggestion }
import ./wording

pub view SuggestionCard(circle: Suggestion, has_room: Bool = true, children: view()) {
  <article class="card suggestion" aria-label={circle.profile.name}>
    <div class="about stack">
      <div>
        <div class="row">
          <h3>{circle.profile.name}</h3>
          if circle.is_nearby { <span class="badge success">"Your neighborhood"</span> }
        </div>
        <p class="muted">{wording.summary(circle.profile)}</p>
      </div>
      if not circle.profile.about.is_blank() { <p>{circle.profile.about}</p> }
      <p class="with-icon">
        <Icon name={icons.users}/>
        "{wording.households(circle.households)}, {wording.people(circle.people)}, led by {circle.leader}"
      </p>
      if has_room {
        <p class="with-icon">
          <Icon name={icons.house}/>
          "You'd fit in every hosting home, and have {wording.guests(circle.people)} in yours"
        </p>
      }
      <div class="row">children()</div>
    </div>
    if has_room { <FirstTurn circle={circle}/> }
  </article>
}

view FirstTurn(circle: Suggestion) {
  turn = circle.first_turn

  <div class="first-turn">
    <p class="eyebrow">"Your likely first turn to host"</p>
    <p class="date">{wording.turn_as_label(turn)}</p>
    <p class="muted">
      if turn.when is :on(date) { "{ethiopian.month_and_day(date)} · " }
      "After {wording.gatherings(turn.gatherings_before)} as a guest"
    </p>
    <ol aria-hidden="true">
      for i, when in circle.before_first_turn key i {
        <li><span class="bead"></span>{month_of(when)}</li>
      }
      <li class="yours"><span class="bead"><Icon name={icons.house}/></span>"You"</li>
    </ol>
  </div>
}

fn month_of(when: When) -> Text {
  match when {
    :on(date) | :around(date) => locale.date(date, :short_month)
    :unscheduled => ""
  }
}

pub view AskButton(circle: Suggestion) {
  var is_asking = false

  <button
    class="primary"
    aria-label="Ask to join {circle.profile.name}"
    on.click={@is_asking = true}
  >
    "Ask to join"
  </button>
  if @is_asking {
    <dialog.AlertDialog aria-label="Your request" on.close={@is_asking = false}>
      <form on.submit={await Server.asking.ask(circle.id, form)}>
        <h2>"Ask {circle.leader} for a place"</h2>
        <p class="muted">
          "The leader will see your email address while you wait, and your household's name, neighborhood, size and room for guests. Your home address and phone stay hidden until you're welcomed."
        </p>
        <label>"A few words about you (optional)" <textarea name="note" rows="4"></textarea></label>
        <footer>
          <button type="button" on.click={@is_asking = false}>"Cancel"</button>
          <button class="primary">"Send request"</button>
        </footer>
      </form>
    </dialog.AlertDialog>
  }
}
