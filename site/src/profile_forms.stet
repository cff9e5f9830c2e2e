// The forms that start a circle and change its details.
import editing { Draft }
import locale
import router
import time { TimeOfDay }
import widgets/dialog
import widgets/toasts
import ../../src/roster
import ../../share/ethiopian { Patron }
import ../../share/refusals
import ../../src/circle { Profile }
import ../../src/circles
import ./household_forms { NeighborhoodField }
import ./layout { Field, Shell }

view StartCircleScreen() at "/start" in Shell {
  var draft = Draft<Profile>.blank()

  <title>"Start a circle"</title>
  <hgroup>
    <h1>"Start a circle"</h1>
    <p>"Describe your mahber here. Its households, order and dates come next."</p>
  </hgroup>
  <form
    class="card form-card"
    edits={edit @draft}
    key={1}
    on.submit={
      await Server.circles.start(form)
      router.push("/lead")
    }
  >
    <ProfileFields draft={edit @draft}/>
    <footer><button class="primary">"Start this circle"</button></footer>
  </form>
}

pub view ProfileEditor(circle_id: Text, profile: Profile) {
  var draft = Draft.of(profile)

  <form
    class="card form-card"
    edits={edit @draft}
    key={circle_id}
    on.submit={
      await Server.circles.update(form) catch e {
        if e.code != refusals.would_begin_gathering { fail e }
        starts_at = @draft.starts_at.value() else panic("the form was just sent")
        if not await confirm_beginning(starts_at) { return }
        await Server.circles.update(form, may_begin: true)
      }

      toasts.show("The circle's details are saved.", kind: :success)
    }
  >
    <ProfileFields draft={edit @draft}/>
    <footer><button class="primary">"Save"</button></footer>
  </form>
  <p>
    <button
      on.click={
        if await confirm_closing(profile.name) {
          await Server.roster.close(circle_id)
          router.push("/")
        }
      }
    >
      "Close this circle"
    </button>
  </p>
}

fn confirm_beginning(starts_at: TimeOfDay) -> Bool {
  await dialog.confirm(
    "Begin today's gathering now?",
    detail: "{locale.time(starts_at)} has already come, so saving it begins today's gathering at once. This can't be undone, and nobody will be emailed about today's gathering.",
    accept: "Begin it now",
    is_destructive: true,
  )
}

pub fn confirm_closing(name: Str) -> Bool {
  await dialog.confirm(
    "Close {name} for good?",
    detail: "Its dates, its order and its households that have no account are deleted. The others can look for a new circle.",
    accept: "Close it",
    is_destructive: true,
  )
}

view ProfileFields(edit draft: Draft<Profile>) {
  <div class="field-pair">
    <Field label="Circle name" value={edit @draft.name} required/>
    <div class="field">
      <label>
        "Monthly feast"
        <select value={edit @draft.patron} required>
          <option value="">"Choose one"</option>
          for patron in Patron.all {
            <option value={patron.name}>"{patron.title} (day {patron.feast_day})"</option>
          }
        </select>
      </label>
    </div>
  </div>
  <div class="field-pair">
    <NeighborhoodField draft={edit @draft.neighborhood}/>
    <Field label="Gatherings start at" type="time" value={edit @draft.starts_at} required/>
  </div>
  <div class="field">
    <label>
      "A few words for newcomers" <textarea rows="3" value={edit @draft.about}></textarea>
    </label>
    <small class="muted">"Anyone with an account can read this, so leave addresses out."</small>
  </div>
  <label>
    <input type="checkbox" role="switch" checked={edit @draft.is_open}/>"Take requests to join"
  </label>
}
