import test_tabs { open_tab }
import server/scenarios { TestClient, anonymous, checkpoint }
import ./account { mailed_code, signed_in }
import ./main { play }
import ./page_steps { choose, table_rows }
import ./people
import ./reset
import ./roles { Role }
import ./sample_kitchen { milk_kitchen }

// Returns someone whom the first manager has invited, and their account's id.
pub fn invited(name: Str, role: Role = :cook) -> (TestClient, Text) {
  (admin, since) = (signed_in("admin"), checkpoint())
  admin.send(Server.people.invite(name, "{name}@example.com", role))
  anonymous().send(Server.reset.set_password(mailed_code(name, since), "a-password"))
  (signed_in(name), id_of(admin, name))
}

fn id_of(staff: TestClient, name: Str) -> Text {
  everyone = staff.send(Server.people.list())
  copy (everyone.first_where(it => it.email == "{name}@example.com") else panic("not listed")).id
}

test "a manager invites another, demotes them, and disables them" with scenarios, test_tabs {
  play(() => {
    (office, since) = (signed_in("admin").open_tab("/account"), checkpoint())
    choose(office, "Account", "People")
    office.type("Their name", "ann")
    office.type("Their email", "ann@example.com")
    office.type("Their role", "manager")
    office.click("Invite")
    anonymous().send(Server.reset.set_password(mailed_code("ann", since), "a-password"))

    ann = signed_in("ann")
    expect ann.send(Server.people.list()).size == 2
    office.click("Make ann@example.com cook")
    expect ann.send(Server.people.list()) fails e and e.kind is :forbidden
    office.click("Disable ann@example.com")
    expect ann.send(Server.people.list()) fails e and e.kind is :signed_out
  })
}

test "a cook can't invite anyone, give a role or disable an account" with scenarios {
  play(() => {
    ((ann, ann_id), (_, bo_id)) = (invited("ann"), invited("bo"))
    for call in [
      Server.people.invite("cy", "cy@example.com", :cook),
      Server.people.set_role(ann_id, :manager),
      Server.people.set_disabled(bo_id, true),
    ] {
      expect ann.send(call) fails e and e.kind is :forbidden
    }
  })
}

test "a manager can disable another, even the first, but not themselves" with scenarios {
  play(() => {
    ((ann, ann_id), first) = (invited("ann", :manager), signed_in("admin"))
    ann.send(Server.people.set_disabled(id_of(ann, "admin"), true))
    expect first.send(Server.people.list()) fails e and e.kind is :signed_out
    expect ann.send(Server.people.set_disabled(ann_id, true)) fails e and e.kind is :forbidden
  })
}

test "a manager renames a cook and themselves, and the log follows" with scenarios, test_tabs {
  play(() => {
    kitchen = milk_kitchen()
    office = kitchen.manager.open_tab("/people")
    for (person, name) in [("ann", "Evening cook"), ("admin", "Marta")] {
      office.click("Rename {person}@example.com")
      office.type("Name", name)
      office.click("Change name")
    }

    expect kitchen.manager.send(Server.account.me()).name == "Marta"
    office.click("Log")
    expect table_rows(office) == [
      "Milk | Delivered | 5 liters | Evening cook | Mar 1, 2027, 9:00 AM | Food bank",
      "Milk | Delivered | 9 liters | Evening cook | Mar 1, 2027, 9:00 AM | Hill Dairy",
    ]
  })
}

test "a name isn't changed by a cook, from an old screen, or for no account" with scenarios {
  play(() => {
    (manager, (ann, ann_id), (_, bo_id)) = (signed_in("admin"), invited("ann"), invited("bo"))
    change = Edit<UserName>.of("ann", "Manager")
    for id in [ann_id, copy bo_id] {
      expect ann.send(Server.people.rename(id, change)) fails e and e.kind is :forbidden
    }

    expect manager.send(Server.people.rename(bo_id, change)) fails e
      and e.code == "changed_elsewhere"
    expect manager.send(Server.people.rename("nobody", change)) fails e and e.kind is :not_found
  })
}
