// The example in README.md, step by step, with nothing but the page.
import test_tabs { BrowserTab, css, open_tab }
import server/scenarios { wait }
import ./helpers/screens {
  click_all, heading, join_by_form, reveal_message, send_answer, sign_in_by_form,
}
import ./main { play }

with scenarios, test_tabs

fn new_pupil(name: Str, code: Str) -> BrowserTab {
  tab = open_tab("/", browser: name)
  tab.click("I'm new, and I have a class code")
  tab.type("Class code", code)
  join_by_form(tab, name, name.lower_ascii())
  tab
}

// The set hides its words, so a picture is known by its label.
fn shown_picture(signer: BrowserTab) -> Text {
  _ = reveal_message(signer)
  signer.attribute(css(".secret .stage"), "aria-label") else panic("no picture is shown")
}

test "a new teacher and two pupils play a first round, and she reads its results" {
  set_time_limit(2m)
  play(() => {
    teacher = open_tab("/")
    sign_in_by_form(teacher, "admin@example.com", "a-password")
    click_all(teacher, ["Message sets", "Add ready-made sets", "Classes"])
    teacher.type("New class", "Oak")
    teacher.click("Add class")
    code = copy teacher.texts(css(".class-code"))[0]
    (ann, ben) = (new_pupil("Ann", code), new_pupil("Ben", code))

    click_all(teacher, ["Lesson", "Start round"])
    expect teacher.is_visible("Where is the cat? · 0 of 2 turns answered")
    wait(2s)
    send_answer(ben, shown_picture(ann))
    expect heading(ann) == "Your signing landed!"
    for tab in [ann, ben] { tab.click("Next") }

    signed = shown_picture(ben)
    picked = if signed == "Cat on the box" { "Cat in the box" } else { "Cat on the box" }
    send_answer(ann, picked)
    expect (heading(ann), heading(ben)) == ("A mix-up", "A mix-up")

    teacher.click("Results")
    expect teacher.texts(css(".row-link")) == ["Ann", "Ben"]
    expect teacher.texts(css(".score")) == ["1 of 1", "0 of 1", "0 of 1", "1 of 1"]
    expect teacher.count(css(".flagged li")) == 0
    teacher.click("Mix-ups")
    expect teacher.texts(css(".taken-for")) == ["{signed} taken for {picked}"]
  })
}
