import tasks
import test_tabs { css, open_tab }
import server/scenarios { anonymous, becomes_true, checkpoint, wait }
import ./account
import ./helpers/accounts {
  driver, id_of, invited, join_by_form, joined, mailed_code, secretary, signed_in,
}
import ./main { play }
import ./people
import ./reset

test "a newcomer waits, and their screen opens when they're let in" with scenarios, test_tabs {
  play(() => {
    tab = open_tab("/")
    join_by_form(tab, "ama")
    expect tab.is_visible("Ask the secretary to let you in")

    office = secretary().open_tab("/office/people")
    expect office.is_visible("People (1 waiting)")
    office.click("Let in ama@example.com")
    expect not office.is_visible("Waiting to be let in")
    expect becomes_true(15s, () => tab.is_visible("There's no line to join yet"))
    expect not tab.is_visible("Office")
  })
}

test "the secretary invites someone, promotes them, demotes them, and disables them"
    with scenarios, test_tabs {
  play(() => {
    (office, since) = (secretary().open_tab("/office/people"), checkpoint())
    office.type("Their name", "ama")
    office.type("Their email", "ama@example.com")
    office.click("Invite")
    anonymous().send(Server.reset.set_password(mailed_code("ama", since), "a-password"))
    ama = signed_in("ama")
    expect ama.send(Server.account.me()).role is :driver

    wait(5s)
    office.click("Make ama@example.com a secretary")
    office.click(css("dialog .primary"))
    expect ama.send(Server.people.list()).size == 2
    office.click("Make ama@example.com a driver")
    expect ama.send(Server.people.list()) fails e and e.kind is :forbidden
    office.click("Disable ama@example.com")
    expect ama.send(Server.people.list()) fails e and e.kind is :signed_out
  })
}

test "only the secretary lets someone in, or gives a role" with scenarios {
  play(() => {
    (kofi, mal) = (driver("kofi"), joined("mal"))
    id = id_of(secretary(), "mal")
    for caller in [kofi, mal] {
      expect caller.send(Server.people.let_in(id)) fails e and e.kind is :forbidden
      expect caller.send(Server.people.set_role(id, :secretary)) fails e and e.kind is :forbidden
    }
  })
}

test "a late press of Let in doesn't demote a new secretary" with scenarios {
  play(() => {
    (ama, id) = invited("ama", :secretary)
    secretary().send(Server.people.let_in(id))
    expect ama.send(Server.account.me()).role is :secretary
  })
}

test "a secretary can disable another, even the first, but not themselves" with scenarios {
  play(() => {
    ((ama, ama_id), first) = (invited("ama", :secretary), secretary())
    ama.send(Server.people.set_disabled(id_of(ama, "secretary"), true))
    expect first.send(Server.people.list()) fails e and e.kind is :signed_out
    expect ama.send(Server.people.set_disabled(ama_id, true)) fails e and e.kind is :forbidden
  })
}

test "when two secretaries remove each other at once, one is left" with scenarios {
  is_disabling = each(true, false)
  play(() => {
    simulate(only: [], () => {
      both = [invited("ama", :secretary), invited("esi", :secretary)]
      replies = tasks.map_index(2, i => {
        (caller, other_id) = (both[i].0, both[1 - i].1)
        if is_disabling {
          return caller.post_call(Server.people.set_disabled(other_id, true))
        }

        caller.post_call(Server.people.set_role(other_id, :driver))
      })

      expect replies.count(reply => reply.status() == 200) == 1
    })
  })
}

// The office finds a trip's driver by their account, so that has to stay.
test "an invitation can be withdrawn, but not an account that has been used" with scenarios {
  play(() => {
    ((_, kofi_id), office, since) = (invited("kofi"), secretary(), checkpoint())
    office.send(Server.people.invite("ama", "ama@example.com", :driver))
    code = mailed_code("ama", since)
    office.send(Server.people.withdraw(id_of(office, "ama")))
    expect anonymous().send(Server.reset.set_password(code, "a-password")) fails _
    expect office.send(Server.people.withdraw(kofi_id)) fails e and e.code == "in_use"
    expect office.send(Server.people.list()).map(it => it.name) == ["Secretary", "kofi"]
  })
}
