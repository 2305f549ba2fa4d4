import test_tabs { css, open_tab, role }
import ./steps { answer_shown, counts, go_to, heading, invent, open_sample, open_survey }

with test_tabs

test "the first study in README.md goes as it's shown there" {
  tab = open_tab("/")
  tab.paste(
    "Paste the answers",
    """
      The bus is always late. The fares are too dear.
      The drivers are kind.
      I can't afford the fares.
      """,
  )
  tab.click("Start reading")
  for key in ["d", "d", "t", "F", "a", "r", "e", "s", "enter"] { tab.press(key) }
  expect tab.is_visible("Queued 2 earlier answers for “Fares”.")
  tab.press("d")
  tab.click("Look back for Fares")
  expect tab.texts(css(".offered")).join("") == "Thefaresaretoodear."
  tab.press("y")
  expect answer_shown(tab) == "The drivers are kind."
  tab.press("n")
  tab.click("See the findings")
  expect counts(tab) == ["Fares 2 of 3 (67%) Complete"]
  expect tab.texts(css("blockquote")) == ["The fares are too dear.", "I can't afford the fares."]
}

test "the help lists this screen's keys, which do nothing while it's open" {
  tab = open_sample()
  tab.press("?")
  expect tab.has_text(role(:dialog), "Tag as Fares")
  tab.press("d")
  tab.click("Close")
  expect heading(tab) == "Answer 19 of 49"
}

test "whatever has a tooltip can be reached by Tab, on every screen" {
  tab = open_sample()
  for screen in ["Read", "Look back", "Findings", "Answers"] {
    go_to(tab, screen)
    tips = tab.count(css("[data-tip]"))
    expect tips > 0 and tips == tab.count(css("button[data-tip], [data-tip][tabindex='0']"))
  }
}

test "every screen fits a phone, even with very long words" {
  set_time_limit(120s)
  tab = open_survey("id,why\nA,{"w".repeat(80)}\nB,{"m".repeat(80)}")
  tab.resize(360, 740)
  tab.press("d")
  invent(tab, "W".repeat(50))
  tab.press("d")
  for screen in ["Read", "Look back", "Findings", "Answers"] {
    go_to(tab, screen)
    expect not tab.overflows_horizontally(css("html"))
  }
}

test "nothing that's done at random breaks the page" {
  set_time_limit(120s)
  open_sample().run_random_steps(80)
}
