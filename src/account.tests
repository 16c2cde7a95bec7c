// Scenes get their users from `signed_in`, and from `invited` in people.tests.
import test_tabs { BrowserTab, css, open_tab }
import server/scenarios {
  Checkpoint, TestClient, anonymous, as_user, becomes_true, checkpoint, last_as_reply,
}
import ./main { play }
import ./people { invited }

// Returns the code in the newest mail to them, which starts with a link that ends in it.
pub fn mailed_code(name: Str, since: Checkpoint) -> Text {
  to_them: Text = "MAIL {name.lower_ascii()}@example.com"
  expect becomes_true(20s, () => not since.outgoing_calls(to_them).is_empty())
  line = copy last_as_reply(since.outgoing_calls(to_them)).body.lines()[0]
  Text(line.cut('#').1 else line)
}

// The settings in `play` add the first manager, who is `signed_in("admin")`.
pub fn signed_in(name: Str) -> TestClient {
  signing_in = Server.account.sign_in("{name}@example.com", "a-password")
  as_user(name).with_login(anonymous().post_call(signing_in))
}

pub fn sign_in_by_form(tab: BrowserTab, name: Str, password: Str) {
  tab.type("Email", "{name}@example.com")
  tab.type("Password", password)
  tab.click("Sign in")
}

test "signing in takes the right password, which its owner can change" with scenarios, test_tabs {
  play(() => {
    (_, tab) = (invited("ann"), open_tab("/"))
    sign_in_by_form(tab, "ann", "a-wrong-one")
    expect tab.is_visible("Those details don't match an account.")
    sign_in_by_form(tab, "ann", "a-password")
    tab.visit("/account")
    tab.type("Current password", "a-password")
    tab.type("New password", "another-password")
    tab.click("Change password")
    expect tab.is_visible("Your password has been changed.")
  })
}

test "the first manager gives their own name" with scenarios, test_tabs {
  play(() => {
    manager = signed_in("admin")
    tab = manager.open_tab("/account")
    tab.type("Your name", "Marta")
    tab.click("Change name")
    expect manager.send(Server.account.me()) == Me { name: "Marta", is_manager: true }
  })
}

test "a cook sees their name, and can't change it" with scenarios, test_tabs {
  play(() => {
    ann = invited("ann").0
    for name in ["Manager", "Annie", "ann"] {
      expect ann.send(Server.account.rename(Edit<UserName>.of("ann", name))) fails e
        and e.message == "Only a manager can change a name."
    }

    tab = ann.open_tab("/account")
    expect tab.texts(css(".own-name")) == ["ann"] and not tab.is_visible("Change name")
  })
}
