// A user's own account.
import ../../src/account
import ./layout { Field, Shell }

view AccountScreen() at "/account" in Shell {
  live is_staff = await Server.account.is_staff()
  live gets_reminders = await Server.account.gets_reminders()
  var is_changed = false

  <title>"Your account"</title>
  if @is_staff { <a href="/people">"People"</a> }
  <h1>"Your account"</h1>
  <ReminderSwitch saved={@gets_reminders}/>
  <form
    class="card form-card"
    on.submit={
      @is_changed = false
      await Server.account.change_password(form)
      form.reset()
      @is_changed = true
    }
  >
    <Field
      label="Current password"
      name="old_password"
      type="password"
      required
      autocomplete="current-password"
    />
    <Field
      label="New password"
      name="new_password"
      type="password"
      required
      autocomplete="new-password"
    />
    <button class="primary">"Change password"</button>
    <p role="status">
      if @is_changed { "Your password has been changed." }
    </p>
  </form>
}

view ReminderSwitch(saved: Bool) {
  live is_on = Server.account.set_gets_reminders.pending.last()?.args.is_on else saved

  <div class="card form-card stack">
    <label>
      <input
        type="checkbox"
        checked={@is_on}
        on.change={Server.account.set_gets_reminders(checked)}
      />
      "Email me reminders and corrections"
    </label>
    <p class="muted">
      "A reminder comes three days before each gathering, and three weeks before your turn to host. If you lead a circle, this also covers those that you're asked to pass on. Email about requests, answers and your place in a circle always comes."
    </p>
  </div>
}
