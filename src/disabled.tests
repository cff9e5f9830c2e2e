// What becomes of a household while its account is disabled.
import tasks
import test_tabs { css, wait }
import server/scenarios { stored_rows }
import ./account { joined, signed_in }
import ./answering { applicant_to, hosts_of, seen_applicant }
import ./asking { ask_to_join, id_of_circle }
import ./circles { circle_of, id_of_own_circle }
import ./households { home, newcomer }
import ./main { play }
import ./matching { suggested_to }
import ./older_data { disable_as_before }
import ./parish
import ./people { disable, enable, id_of }
import ./roster { member_id }
import ./sample_circle { Mikael, mikael_from_march }

test "an account is listed as disabled until it's enabled or deleted" with scenarios {
  play(() => {
    (office, _) = (signed_in("admin"), joined("hana"))
    office.send(Server.people.invite("yonas", "yonas@example.com", :member))
    for name in ["hana", "yonas"] { disable(name) }
    expect stored_rows("disabled").size == 2
    enable("hana")
    office.send(Server.people.withdraw(id_of(office, "yonas")))
    expect stored_rows("disabled").is_empty()
  })
}

test "a disabled account's request can't be seen or answered until it's enabled" with scenarios {
  play(() => {
    chaltu = mikael_from_march(leader: "Chaltu").chaltu
    office = signed_in("admin")
    ask_to_join(newcomer(home("Hana", 3, 12)), "Mikael", "We've just moved.")
    seen = seen_applicant(chaltu, "Hana")
    disable("hana")
    expect chaltu.send(Server.answering.welcome(seen)) fails e and e.kind is :not_found
    expect chaltu.send(Server.answering.decline(seen, "")) fails e and e.kind is :not_found
    expect chaltu.send(Server.answering.applications()).is_empty()
    expect chaltu.send(Server.circles.leadership()) == :leads(0)
    overview = office.send(Server.parish.overview())
    expect overview.circles[0].waiting == 0 and overview.seekers.is_empty()

    enable("hana")
    expect seen_applicant(chaltu, "Hana").value.note == "We've just moved."
    expect office.send(Server.parish.overview()).seekers.map(it => copy it.asked) == ["Mikael"]
    chaltu.send(Server.answering.welcome(seen))
    expect hosts_of(chaltu) == "ABCHAB"
  })
}

test "a disabled member keeps their turns, and can be removed but not made leader" with scenarios {
  play(() => {
    chaltu = mikael_from_march(leader: "Chaltu").chaltu
    id = member_id(chaltu, "Bekele")
    naming = Server.parish.name_leader(id_of_own_circle(chaltu), id)
    disable("bekele")
    expect chaltu.send(Server.roster.hand_over(id)) fails e and e.message.contains("disabled")
    expect signed_in("admin").send(naming) fails e and e.message.contains("disabled")
    expect hosts_of(chaltu) == "ABCABC"
    chaltu.send(Server.roster.remove(id))
    expect hosts_of(chaltu) == "ACACAC"
  })
}

test "only the leader is told that a member's account is disabled" with scenarios {
  play(() => {
    Mikael { almaz, chaltu, .. } = mikael_from_march(leader: "Chaltu")
    before = circle_of(almaz)
    disable("bekele")
    expect circle_of(chaltu).members.map(it => it.is_disabled) == [false, true, false]
    expect circle_of(almaz) == before
  })
}

test "someone can withdraw while the leader is disabled, and ask again once she's enabled"
    with scenarios {
  play(() => {
    chaltu = mikael_from_march(leader: "Chaltu").chaltu
    (hana, office) = (applicant_to(chaltu, home("Hana", 3, 12)), signed_in("admin"))
    disable_as_before("chaltu")
    expect hana.send(Server.asking.waiting())?.can_answer == false
    hana.send(Server.asking.withdraw(id_of_circle(hana, "Mikael")))
    expect suggested_to(hana).is_empty()
    enable("chaltu")
    expect not office.send(Server.parish.overview()).circles[0].needs_leader
    ask_to_join(hana, "Mikael")
    expect hana.send(Server.asking.waiting())?.can_answer == true
  })
}

test "a welcome that races with a disabling is either made first or refused" with scenarios {
  is_welcome_first = each(true, false)
  play(() => {
    chaltu = mikael_from_march(leader: "Chaltu").chaltu
    office = signed_in("admin")
    _ = applicant_to(chaltu, home("Hana", 3, 12))
    welcoming = chaltu.new_call(Server.answering.welcome(seen_applicant(chaltu, "Hana")))
    disabling = office.new_call(Server.people.set_disabled(id_of(office, "hana"), true))
    calls = if is_welcome_first { [welcoming, disabling] } else { [disabling, welcoming] }
    statuses = tasks.map(calls, call => call.send().status()).sorted()
    expect (statuses, hosts_of(chaltu)) is ([200, 200], "ABCHAB") | ([200, 404], "ABCABC")
    expect chaltu.send(Server.answering.applications()).is_empty()
  })
}

test "a circle whose leader is disabled takes no requests until the office names another"
    with scenarios, test_tabs {
  set_time_limit(120s)
  play(() => {
    Mikael { almaz, chaltu, .. } = mikael_from_march(leader: "Chaltu")
    hana = applicant_to(chaltu, home("Hana", 3, 12)).open_tab("/")
    yonas = newcomer(home("Yonas", 1, 12))
    disable("chaltu")
    disable("bekele")
    expect suggested_to(yonas).is_empty()
    expect ask_to_join(yonas, "Mikael") fails e and e.message.contains("can't answer just now")
    wait(5s)
    expect hana.has_text(css(".alert"), "Mikael can't answer just now.")
    expect hana.is_visible("Withdraw request")

    office = signed_in("admin").open_tab("/parish")
    expect office.texts(css("#circles .badge")) == ["Needs a leader"]
    office.click("Options for Mikael")
    expect not office.is_visible("Make Bekele leader")
    office.click("Make Almaz leader")
    office.click("Change leader")
    expect office.count(css("#circles .badge")) == 0
    expect suggested_to(yonas) == ["Mikael"] and hosts_of(almaz) == "ABCABC"

    tab = almaz.open_tab("/lead")
    expect tab.is_visible("Welcome Hana")
    tab.click("Households")
    expect tab.texts(css(".roster li")).map(it => it.contains("Account disabled"))
      == [false, true, true]
    tab.click("Options for Bekele")
    expect tab.is_visible("Remove from circle") and not tab.is_visible("Make leader")
  })
}
