import tasks
import test_tabs { css }
import server/scenarios {
  Behavior, PeerResponse, checkpoint, kill, move_clock, set_peer, set_peer_behavior, start,
  stored_rows, wait,
}
import ./account { signed_in }
import ./asking { ask_to_join }
import ./circle { day }
import ./circles { start_at }
import ./dates
import ./households { home, newcomer }
import ./mail_trouble
import ./main { play, skip_to_new_york }
import ./outbox { Inbox, gist, readers }
import ./parish { set_zone }
import ./people { disable, enable }
import ./roster { member_id, put_in_order }
import ./sample_circle { mikael }

fn failing_now() -> Int { signed_in("admin").send(Server.mail_trouble.failing()) }

test "after an outage only what's still true is sent, and the office is warned meanwhile"
    with scenarios, test_tabs {
  set_time_limit(120s)
  play(() => {
    circle = mikael()
    (hana, yonas) = (newcomer(home("Hana", 3, 30)), newcomer(home("Yonas", 1, 30)))
    var inbox = Inbox()
    skip_to_new_york("03-11T12:00")
    set_peer("smtp", :down)
    skip_to_new_york("03-12T09:00")
    wait(55m)
    expect failing_now() == 0

    skip_to_new_york("03-12T12:00")
    for asker in [hana, yonas] { ask_to_join(asker, "Mikael") }
    hana.send(Server.asking.withdraw(circle.id))
    wait(2h)
    office = signed_in("admin").open_tab("/parish")
    expect office.has_text(css(".alert"), "Email has been failing for over an hour. 2 emails")

    skip_to_new_york("03-13T10:00")
    put_in_order(circle.chaltu, ["Bekele", "Almaz", "Chaltu"])
    kill()
    start([])
    skip_to_new_york("03-13T12:00")
    set_peer("smtp", :ok)
    expect gist(inbox.after()) == [
      "bekele: News of Mikael: Friday 2 April 2027 (Megabit 24)\nBekele hosts. It starts at 16:00. It's your turn to host. Expect 6 guests.",
      "chaltu: Yonas, 1 person in Takoma, asks to join Mikael.",
    ]
    expect office.count(css(".alert")) == 0
    office.close()  // After a restart a tab polls, which a long jump of the clock piles up.
    expect inbox.after(8h).is_empty()
  })
}

test "a letter is tried for three days, and the warning lasts until another mail goes"
    with scenarios {
  (outage, expected) = each((71h, 1), (74h, 0))
  play(() => {
    circle = mikael()
    var inbox = Inbox()
    set_peer("smtp", :down)
    circle.chaltu.send(Server.roster.remove(member_id(circle.chaltu, "Almaz")))
    wait(outage)
    expect failing_now() == 1
    set_peer("smtp", :ok)
    expect inbox.after().size == expected and failing_now() == 1 - expected

    circle.chaltu.send(Server.roster.remove(member_id(circle.chaltu, "Bekele")))
    expect readers(inbox.after()) == ["bekele"] and failing_now() == 0
  })
}

test "an address that's refused is tried again, and holds up no other" with scenarios {
  response: PeerResponse = each(:status(550), :status(450))
  play(() => {
    _ = mikael()
    var inbox = Inbox()
    set_peer_behavior("smtp", Behavior { response, path: "almaz@example.com" })
    skip_to_new_york("03-30T09:00")
    expect readers(inbox.after()) == ["bekele", "chaltu"]
    expect inbox.after(2h).is_empty() and failing_now() == 1
    set_peer_behavior("smtp", Behavior { path: "almaz@example.com" })
    expect readers(inbox.after()) == ["almaz"] and failing_now() == 0
  })
}

// ## Mail that's given up

test "the warning stays when reminders run out of time, until another mail has gone"
    with scenarios, test_tabs {
  set_time_limit(120s)
  play(() => {
    _ = mikael()
    var inbox = Inbox()
    skip_to_new_york("03-12T09:00")
    expect readers(inbox.after()) == ["almaz"]
    skip_to_new_york("03-29T12:00")
    set_peer("smtp", :down)
    for at in ["03-30T09:00", "04-02T15:05", "04-02T16:00", "04-10T09:00"] {
      skip_to_new_york(at)
      expect inbox.after().is_empty()
      if at != "03-30T09:00" { expect failing_now() == 3 }
    }

    kill()
    start([])
    office = signed_in("admin").open_tab("/parish")
    expect office.has_text(css(".alert"), "3 emails haven't gone")
    office.close()

    skip_to_new_york("04-10T12:00")
    set_peer("smtp", :ok)
    expect inbox.after(1h).is_empty() and failing_now() == 3
    skip_to_new_york("04-11T09:00")
    expect readers(inbox.after()) == ["bekele"]
    expect signed_in("admin").open_tab("/parish").count(css(".alert")) == 0
  })
}

type Lost = hosts_reminder | members_reminder | correction | cancellation | letter
type Later = restart | forty_days_pass | almaz_is_disabled | almaz_turns_off | zone_changes
type Laters = List<Later> where it.size <= 3

const outages: [PeerResponse; 4] = [:down, :stall, :drop, :status(550)]

type Outage = Int where 0 <= it < 4

// Has this mail to Almaz fail until there's no time left for it. No other is due afterward.
fn lose(lost: Lost, outage: PeerResponse) {
  id = mikael(dates: [day("2027-04-02")]).id
  var inbox = Inbox()
  (worked_until, fails_from, is_over_at) = match lost {
    :hosts_reminder => ("03-11T09:00", "03-12T09:00", "04-02T16:00")
    :members_reminder => ("03-12T09:00", "03-30T09:00", "04-02T16:00")
    :correction => ("03-30T09:00", "04-02T14:40", "04-02T15:00")
    :cancellation => ("03-30T09:00", "04-02T09:00", "04-03T00:00")
    :letter => ("03-30T09:00", "04-05T09:00", "04-08T09:15")
  }

  skip_to_new_york(worked_until)
  _ = inbox.after(6m)
  set_peer("smtp", outage)
  skip_to_new_york(fails_from)
  chaltu = signed_in("chaltu")
  match lost {
    :hosts_reminder | :members_reminder => {}
    :correction => start_at(chaltu, 15)
    :cancellation => chaltu.send(Server.dates.cancel(id, day("2027-04-02")))
    :letter => chaltu.send(Server.roster.remove(member_id(chaltu, "Almaz")))
  }

  // A relay that stalls keeps each try waiting for ten minutes.
  wait(16m, jumps: 16)
  skip_to_new_york(is_over_at)
  wait(45m, jumps: 45)
}

fn stays_warned(lost: Lost, outage: PeerResponse, laters: [Later]) {
  lose(lost, outage)
  set_peer("smtp", :ok)
  var inbox = Inbox()
  unsent = failing_now()
  expect unsent > 0
  for later in laters {
    match later {
      :restart => {
        kill()
        start([])
      }
      :forty_days_pass => move_clock(24h * 40)
      :almaz_is_disabled => {
        disable("almaz")
        enable("almaz")
      }
      :almaz_turns_off => signed_in("almaz").send(Server.account.set_gets_reminders(false))
      :zone_changes => set_zone("Africa/Addis_Ababa")
    }

    expect inbox.after().is_empty() and failing_now() == unsent
  }

  chaltu = signed_in("chaltu")
  chaltu.send(Server.roster.remove(member_id(chaltu, "Bekele")))
  expect readers(inbox.after(1m)) == ["bekele"] and failing_now() == 0
}

test "whatever mail is given up, and whatever follows, only another mail ends the warning" (
  lost: Lost,
  outage: Outage,
  laters: Laters,
) with scenarios {
  set_time_limit(120s)
  play(() => stays_warned(lost, outages[outage], laters))
}

test "the warning of a letter outlasts its job, and its reader's account" with scenarios {
  set_time_limit(120s)
  (outage, later) = (each(outages), each(Later.forty_days_pass, :almaz_is_disabled))
  play(() => stays_warned(:letter, outage, [later]))
}

test "a failing reminder that's no longer needed isn't given up" with scenarios {
  is_canceled = each(true, false)
  play(() => {
    circle = mikael(dates: [day("2027-04-02")])
    set_peer("smtp", :down)
    skip_to_new_york("03-12T09:00")
    wait(2h)
    expect failing_now() == 1
    if is_canceled {
      circle.chaltu.send(Server.dates.cancel(circle.id, day("2027-04-02")))
    } else {
      circle.almaz.send(Server.account.set_gets_reminders(false))
    }

    wait(15m, jumps: 15)
    skip_to_new_york("04-03T09:00")
    wait(15m, jumps: 15)
    expect failing_now() == 0 and stored_rows("unsent").is_empty()
  })
}

test "one date's reminder is given up even though the same mail is still tried for another"
    with scenarios {
  play(() => {
    circle = mikael(dates: [day("2027-03-03"), day("2027-03-04")])
    var inbox = Inbox()
    set_peer("smtp", :down)
    _ = inbox.after()
    skip_to_new_york("03-03T16:00")
    _ = inbox.after()
    circle.chaltu.send(Server.dates.cancel(circle.id, day("2027-03-04")))
    expect inbox.after().is_empty() and failing_now() == 3
  })
}

test "a mail that goes just after a reminder's time has run out ends the warning" with scenarios {
  play(() => {
    _ = mikael()
    var inbox = Inbox()
    set_peer("smtp", :down)
    skip_to_new_york("04-02T15:55")
    wait(5m + 30s)
    set_peer("smtp", :ok)
    ask_to_join(newcomer(home("Hana", 3, 30)), "Mikael")
    expect inbox.after().map(it => copy it.subject) == ["Mikael: Hana asks to join"]
    expect failing_now() == 0
  })
}

// ## Mail that was just going

test "news that may have arrived is corrected, and news that was refused isn't" with scenarios {
  (response, expected): (PeerResponse, List<Text>) =
    each((:drop, ["almaz", "bekele"]), (:status(451), ["bekele"]), (:status(554), ["bekele"]))
  play(() => {
    circle = mikael()
    set_peer("smtp", response)
    skip_to_new_york("03-12T09:00")
    wait(30s)
    put_in_order(circle.chaltu, ["Bekele", "Almaz", "Chaltu"])
    set_peer("smtp", :ok)
    var inbox = Inbox()
    expect readers(inbox.after()) == expected
  })
}

test "changes that several people make while a mail is going are corrected after it"
    with scenarios {
  play(() => {
    circle = mikael()
    var inbox = Inbox()
    set_peer("smtp", :slow(20s))
    skip_to_new_york("03-30T09:00")
    wait(5s)
    _ = tasks.all(
      () => circle.almaz.send(Server.roster.leave(circle.id)),
      () => start_at(circle.chaltu, 15),
      () => disable("bekele"),
    )

    mailed = inbox.after(1m)
    expect readers(mailed) == ["almaz", "bekele", "chaltu", "chaltu"]
    expect mailed[3].text.contains("is now Bekele's. It now starts at 15:00. Please pass this on")
    expect inbox.after().is_empty()
  })
}

test "whatever fails, each mail arrives, and only one that was just going is repeated"
    with scenarios {
  set_time_limit(5m)
  play(() => {
    circle = mikael()
    var inbox = Inbox()
    skip_to_new_york("03-12T08:59")
    wait(58s)
    removal = Server.roster.remove(member_id(circle.chaltu, "Bekele"))
    since = checkpoint()
    simulate(() => {
      _ = circle.chaltu.post_call(removal)
      wait(4s)
    })

    _ = circle.chaltu.post_call(removal)
    mailed = readers(inbox.after(30m))

    // Each restart may catch a mail as it goes, and so may a try that the relay didn't confirm.
    restarts = since.output().lines().count(line => line.starts_with("ready"))
    most = 1 + restarts + Int(since.was_logged("will be retried"))
    expect ["almaz", "bekele"].all(name => 1 <= mailed.count(it => it == name) <= most)
    expect not mailed.has("chaltu")
    kill()
    start([])
    expect inbox.after().is_empty()
  })
}
