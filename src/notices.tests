// What a newcomer is told of a request that ended without a welcome.
import test_tabs { css }
import server/scenarios { move_clock }
import ./account { signed_in }
import ./answering { applicant_to, seen_applicant }
import ./asking { ask_to_join }
import ./circles { id_of_own_circle }
import ./households { home }
import ./main { play, set_clock }
import ./parish
import ./roster { led_by_chaltu }

test "a newcomer who stays away still learns of a decline, and of a closing"
    with scenarios, test_tabs {
  play(() => {
    (_, _, chaltu) = led_by_chaltu()
    circle_id = id_of_own_circle(chaltu)
    _ = applicant_to(chaltu, home("Hana", 3, 12))
    chaltu.send(Server.answering.decline(seen_applicant(chaltu, "Hana"), "Try us after Fasika"))

    set_clock("2027-04-15T09:00")
    april = signed_in("hana").open_tab("/", browser: "april")
    expect april.is_visible("Try us after Fasika")
    april.click("Ask to join Mikael")
    april.click("Send request")
    expect april.count(css(".notice")) == 0
    april.close()

    signed_in("admin").send(Server.parish.close_circle(circle_id))
    set_clock("2027-06-01T09:00")
    june = signed_in("hana").open_tab("/", browser: "june")
    expect june.texts(css(".notice strong")) == ["Mikael closed before it answered."]
  })
}

test "a decline is still shown if its circle closes" with scenarios, test_tabs {
  play(() => {
    (_, _, chaltu) = led_by_chaltu()
    hana = applicant_to(chaltu, home("Hana", 3, 12))
    chaltu.send(Server.answering.decline(seen_applicant(chaltu, "Hana"), "Try us after Fasika"))
    chaltu.send(Server.roster.close(id_of_own_circle(chaltu)))
    expect hana.open_tab("/").texts(css(".notice > *")) == [
      "Mikael couldn't welcome you this time.",
      "Try us after Fasika",
      "They answered on Mar 1, 2027.",
    ]
  })
}
