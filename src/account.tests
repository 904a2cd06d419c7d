import test_tabs { BrowserTab, open_tab }
import server/scenarios
import ./helpers/accounts { invited }
import ./main { play }

pub fn sign_in_by_form(tab: BrowserTab, login: Str, password: Str) {
  tab.type("Username or email", login)
  tab.type("Password", password)
  tab.click("Sign in")
}

test "signing in takes the right password, which its owner can change" with scenarios, test_tabs {
  play(() => {
    (_, tab) = (invited("ann"), open_tab("/"))
    sign_in_by_form(tab, "ann@example.com", "a-wrong-one")
    expect tab.is_visible("Those details don't match an account.")
    sign_in_by_form(tab, "ann@example.com", "a-password")
    tab.click("Your account")
    tab.type("Current password", "a-password")
    tab.type("New password", "another-password")
    tab.click("Change password")
    expect tab.is_visible("Your password has been changed.")
  })
}
