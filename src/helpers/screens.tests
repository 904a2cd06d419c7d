// Opens, reads and works the page's screens.
import test_tabs { BrowserTab, css }
import server/scenarios { wait }
import ./school { id_in, Lesson }

pub fn click_all(tab: BrowserTab, targets: [Str]) {
  for target in targets { tab.click(target) }
}

pub fn heading(tab: BrowserTab) -> Text { tab.texts(css("h1")).join(" ") }

pub fn sign_in_by_form(tab: BrowserTab, login: Str, password: Str) {
  tab.type("Username or email", login)
  tab.type("Password", password)
  tab.click("Sign in")
}

pub fn join_by_form(tab: BrowserTab, name: Str, username: Str) {
  tab.type("Your name", name)
  tab.type("Choose a username", username)
  tab.type("Choose a password", "a-password")
  tab.click("Join")
}

pub fn open_lesson(lesson: Lesson) -> BrowserTab {
  lesson.room.teacher.open_tab("/classes/{lesson.room.id}/lesson")
}

pub fn open_results(lesson: Lesson) -> BrowserTab {
  lesson.room.teacher.open_tab("/classes/{lesson.room.id}/results")
}

pub fn open_report(lesson: Lesson, name: Str) -> BrowserTab {
  lesson.room.teacher.open_tab("/classes/{lesson.room.id}/results/{id_in(lesson.room, name)}")
}

// Has the signer look at their message, and returns its words.
pub fn reveal_message(signer: BrowserTab) -> Text {
  signer.click("Show my message")
  wait(2s)
  signer.texts(css(".secret"))[0]
}

pub fn send_answer(watcher: BrowserTab, words: Str) {
  watcher.click(words)
  watcher.click("Send my answer")
  wait(2s)
}
