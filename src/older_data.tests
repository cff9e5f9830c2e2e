import server/members
import server/saved_state
import server/scenarios { kill, main_host, start, stored_rows }
import ./account { joined, signed_in }
import ./circle { day }
import ./main { play }
import ./people { id_of }
import ./request { Notice, Request }
import ./state { small_parish }

// Restarts the server, with the account disabled as a build without the list would have left it.
pub fn disable_as_before(name: Str) {
  id = id_of(signed_in("admin"), name)
  kill()
  main_host().run_function(() => {
    with saved_state.Store = database.open_in("data", state.store_options) {
      database.change(rules.no_caller(), (_, tx) => {
        members.disable(edit tx, id, members.allowed_by_app(), database)
      })
    }
  })

  expect stored_rows("disabled").is_empty()
  start([])
}

test "an account that an earlier build disabled is listed at the next start" with scenarios {
  play(() => {
    _ = (joined("hana"), joined("yonas"))
    disable_as_before("hana")
    expect stored_rows("disabled").size == 1
  })
}

test "a decline that an earlier build saved gets its notice once, unless they've moved on" {
  var db = small_parish()
  db.notices.clear()
  asked_on = each("2027-03-01", "2027-03-30", "2027-03-31")
  db.requests.put(("y", "9"), Request { asked_on: day(asked_on), note: "" })
  add_old_declines(edit db)
  notice = Notice { circle_name: "Mikael", ending: :declined(day("2027-03-01"), "") }
  expect db.notices.all().to_list()
    == if asked_on == "2027-03-31" { [] } else { [(("y", "1"), notice)] }

  db.notices.clear()
  db.remove_requests_to("9")
  add_old_declines(edit db)
  expect db.notices.size() == 0
}

test "a start looks for the declines of earlier builds" with scenarios {
  play(() => {
    expect stored_rows("has_notices_of_old_declines").map(it => copy it.value) == ["true"]
  })
}
