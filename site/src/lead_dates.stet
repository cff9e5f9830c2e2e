// Entering, moving and canceling a circle's dates.
import locale
import time { Date }
import widgets/dialog
import ../../share/patterns { Pattern }
import ../../src/member_view { Gathering, MyCircle }
import ../../src/dates
import ./layout { Field }
import ./wording

pub view Dates(circle: MyCircle) {
  <div class="columns">
    <div class="stack">
      if circle.gatherings.is_empty() {
        <p class="empty">"There are no dates on the calendar yet."</p>
      }
      <ul class="list dates">
        for gathering in circle.gatherings {
          <DateRow circle_id={circle.id} gathering={gathering}/>
        }
      </ul>
    </div>
    <div class="stack">
      <YearOfDates circle={circle}/>
      <form
        class="card"
        on.submit={
          await add_one(circle.id, form)
          form.reset()
        }
      >
        <Field label="Or add one date" name="date" type="date" required/>
        <footer><button>"Add date"</button></footer>
      </form>
    </div>
  </div>
}

fn add_one(circle_id: Str, date: Date) { await Server.dates.add(circle_id, [date]) }

// A new year of dates starts this long after the last one, in case that was moved a little earlier.
const days_between_years = 15

view YearOfDates(circle: MyCircle) {
  var pattern = Pattern.sunday_after
  live earliest = circle.today.plus_days(Int(circle.is_too_late_for_today)) else circle.today
  live first = circle.gatherings.last()?.date.plus_days(days_between_years) else @earliest
  live proposed = patterns.year_of_dates(@pattern, circle.profile.patron, @first)

  <form class="card" on.submit={await Server.dates.add(circle.id, @proposed)}>
    <h3>"Add a year of dates"</h3>
    <label>
      "When do you meet?"
      <select value={edit @pattern}>
        for choice in Pattern.all { <option value={choice.name}>{choice.label}</option> }
      </select>
    </label>
    if @proposed.first() is some(start) and @proposed.last() is some(end) {
      <p class="muted">
        "{wording.gatherings(@proposed.size)}, from {locale.date(start)} to {locale.date(end)}"
      </p>
    }
    <footer><button class="primary">"Add these dates"</button></footer>
  </form>
}

view DateRow(circle_id: Text, gathering: Gathering) {
  var is_moving = false
  live day = locale.date(gathering.date)

  <li>
    <div>
      <span>{wording.both_calendars(gathering.date)}</span>
      <small>{gathering.host.details.name}</small>
    </div>
    if gathering.is_held {
      <span class="badge">"Has begun"</span>
    } else {
      <button class="small ghost" aria-label="Move {@day}" on.click={@is_moving = true}>
        "Move"
      </button>
      <button
        class="small ghost"
        aria-label="Cancel {@day}"
        on.click={await cancel(circle_id, gathering.date)}
      >
        "Cancel"
      </button>
    }
    if @is_moving {
      <dialog.AlertDialog aria-label="Move a gathering" on.close={@is_moving = false}>
        <form
          on.submit={
            await Server.dates.move(circle_id, gathering.date, form)
            @is_moving = false
          }
        >
          <h2>"Move the gathering of {@day}"</h2>
          <Field
            label="New date"
            hint="Hosts keep their order, even if this passes another date."
            name="to"
            type="date"
            required
          />
          <footer>
            <button type="button" on.click={@is_moving = false}>"Keep it"</button>
            <button class="primary">"Move it"</button>
          </footer>
        </form>
      </dialog.AlertDialog>
    }
  </li>
}

fn cancel(circle_id: Str, date: Date) {
  is_sure = await dialog.confirm(
    "Cancel the gathering of {locale.date(date)}?",
    detail: "Nobody loses a turn. Its host, and everyone after them, moves to the following date.",
    accept: "Cancel it",
    decline: "Keep it",
    is_destructive: true,
  )
  if is_sure { await Server.dates.cancel(circle_id, date) }
}
