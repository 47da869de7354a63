// The forms that scenes in more than one file fill in.
import test_tabs { BrowserTab }

pub fn sign_in_by_form(tab: BrowserTab, name: Str, password: Str) {
  tab.type("Email", "{name}@example.com")
  tab.type("Password", password)
  tab.click("Sign in")
}

pub fn enter_by_form(tab: BrowserTab, serial: Str, weight: Str) {
  tab.type("Serial number", serial)
  tab.type("Weight (kg)", weight)
  tab.click("Enter blade")
}
