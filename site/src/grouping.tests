// Importing the columns to compare by.
import test_tabs { BrowserTab, css, open_tab, role }
import ./steps {
  bus_file, drop_file, offer_areas, open_bus_study, open_with_areas, read_back, stored_study,
}

with test_tabs

fn stored_areas(tab: BrowserTab) -> List<Text> {
  read_back(tab).columns["Area"].map((person, area) => "{person.label()} {area}")
}

test "no column is compared by at first, and one that is can't be coded or be the id" {
  tab = open_tab("/")
  drop_file(tab, "buses.csv", bus_file)
  expect ["Area", "Like", "Change"].all(header => not tab.is_checked("Compare by {header}"))
  expect not tab.is_visible("Compare by id") and tab.count(css("form .alert")) == 0
  tab.click(role(:checkbox, "Area"))
  expect tab.is_visible("8 answers from 5 respondents")
  tab.click("Compare by Area")
  expect not tab.is_checked(role(:checkbox, "Area"))
    and tab.is_visible("4 answers from 4 respondents")
  expect tab.texts(css("form .alert")) == ["3 people gain or change a value."]
  if each(true, false) {
    tab.click(role(:checkbox, "Area"))
  } else {
    tab.type("Who answered", "Area")
  }

  tab.click("Start reading")
  expect read_back(tab).columns.size == 0
}

test "a later file with nothing to code gives values by id, in one Undo step" {
  tab = open_bus_study()
  (before, answers) = (stored_study(tab), read_back(tab).answers)
  offer_areas(tab, "id,Area\nA,\nB, Village \nE,Town\nZ,Coast")
  expect tab.texts(css("form .alert")) == [
    "2 people gain or change a value.",
    "1 person has been given two different values in a column. The first is “B”. The last value stands.",
  ]
  tab.click("Add them")
  expect stored_areas(tab) == ["A Town", "B Village", "C Village", "D Village", "E Town"]
  expect read_back(tab).answers == answers
  tab.click("Undo")
  expect stored_study(tab) == before
}

test "an import can't go on if it would add no answer and change no value" {
  tab = open_tab("/")
  drop_file(tab, "areas.csv", "id,Area\nA,Town")
  tab.click("Compare by Area")
  expect tab.is_disabled("Start reading")

  // The second has no ids, so its row isn't anyone who's in the study.
  later = open_bus_study()
  offer_areas(later, each("id,Area\nA,Town\nZ,Coast", "Area\nCoast"))
  expect later.is_visible("0 people gain or change a value.") and later.is_disabled("Add them")
}

test "a row with no id has its own value, and one with no answer has none" {
  tab = open_with_areas("Area,Why\nCoast,\n\u{a0}Town ,Late\nVillage,Slow")
  expect stored_areas(tab) == ["#2 Town", "#3 Village"]
}
