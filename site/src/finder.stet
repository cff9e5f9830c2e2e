// What a household without a circle sees: the ones that it could join, and its request.
import locale
import ../../src/asking { Waiting }
import ../../src/households { Details }
import ../../src/matching { Matches, Obstacle }
import ../../src/notices { ShownNotice }
import ./suggestion_card { AskButton, SuggestionCard }
import ./wording

pub view Finder(home: Details, matches: Matches, waiting: Waiting?, notices: [ShownNotice]) {
  live others = matches.suggestions.filter(it => it.id != waiting?.circle.id)
  live unsuited =
    matches.mismatches.filter(it => it.obstacle is not :declined(_) and it.id != waiting?.circle.id)

  <title>"Find your mahber"</title>
  <hgroup>
    <h1>"Selam, {home.name}"</h1>
    <p>
      "{wording.people(home.people)} in {home.neighborhood}, with room for {wording.guests(home.guest_room)}. "
      <a href="/household">"Change"</a>
    </p>
  </hgroup>
  for notice in notices {
    obstacle = matches.mismatches.first_where(it => it.id == notice.circle_id)?.obstacle
    <RequestNotice notice={notice} obstacle={obstacle}/>
  }
  if waiting is some(request) { <WaitingCard request={request}/> }

  if waiting is none or not @others.is_empty() {
    <h2>
      if waiting is none {
        "Circles with a place for you"
      } else {
        "Other circles with a place for you"
      }
    </h2>
    if @others.is_empty() {
      <p class="empty">
        "No circle has a place for you just now. The parish office can see that you're looking."
      </p>
    }
    if waiting is not none {
      <p class="muted">"To ask one of these instead, withdraw your request first."</p>
    }
  }
  for circle in @others {
    <SuggestionCard circle={circle}>
      if waiting is none { <AskButton circle={circle}/> }
    </SuggestionCard>
  }

  if not @unsuited.is_empty() {
    <details>
      <summary>"Why aren't the parish's other circles suggested?"</summary>
      <ul class="list mismatches">
        for mismatch in @unsuited {
          <li><div>{mismatch.profile.name}<small>{explain(mismatch.obstacle)}</small></div></li>
        }
      </ul>
    </details>
  }
}

view WaitingCard(request: Waiting) {
  <h2>"Your request"</h2>
  <SuggestionCard circle={request.circle} has_room={request.obstacle is none}>
    if not request.can_answer {
      <p class="alert warning">
        "{request.circle.profile.name} can't answer just now. You can wait, or withdraw your request and ask another circle."
      </p>
    }
    if request.obstacle is some(obstacle) {
      <p class="alert warning">"Things have changed since you asked. {explain(obstacle)}"</p>
    }
    <p class="status warning">
      "Waiting for an answer since {locale.date(request.asked_on, :month_and_day)}"
    </p>
    <button on.click={await Server.asking.withdraw(request.circle.id)}>"Withdraw request"</button>
  </SuggestionCard>
  <p class="muted">"The leader can see your email address while you wait."</p>
}

// `obstacle` is what keeps them from asking that circle again.
view RequestNotice(notice: ShownNotice, obstacle: Obstacle?) {
  <div class="notice stack">
    match notice.ending {
      :closed => <p><strong>"{notice.circle_name} closed before it answered."</strong></p>
      :declined(day, reply) => {
        <p><strong>"{notice.circle_name} couldn't welcome you this time."</strong></p>
        if not reply.is_blank() { <blockquote>{reply}</blockquote> }
        <p class="muted">
          if obstacle is some(:declined(until)) {
            {explain(:declined(until))}
          } else {
            "They answered on {locale.date(day)}."
          }
        </p>
      }
    }
  </div>
}

fn explain(obstacle: Obstacle) -> Text {
  match obstacle {
    :closed => "It isn't taking requests just now."
    :cannot_answer => "It can't answer requests just now."
    :circle_is_full => "One of its homes couldn't hold everyone if you joined."
    :own_home_too_small(guests) => "Your home would need room for {wording.guests(guests)}."
    :declined(until) => "You can ask them again from {locale.date(until)}."
  }
}
