// What the field for inventing or finding a theme does with a name.
import test_tabs { BrowserTab, css, open_tab, role }
import ./steps { invent }

with test_tabs

// The first answer has this theme, and the second is in hand.
fn open_with(theme: Str) -> BrowserTab {
  tab = open_tab("/")
  tab.type("Paste the answers", "I feel unsafe at night\nI feel safe on the bus")
  tab.click("Start reading")
  invent(tab, theme)
  tab.press("d")
  tab
}

fn tagged(tab: BrowserTab) -> List<Text> { tab.texts(css(".tags .theme-name")) }

fn themes(tab: BrowserTab) -> List<Text> { tab.texts(css(".theme .name")) }

test "Enter invents Safe, though there's a theme Unsafe" {
  tab = open_with("Unsafe")
  invent(tab, "Safe")
  expect tagged(tab) == ["Safe"] and themes(tab) == ["Unsafe", "Safe"]
  expect tab.texts(css(".count")) == ["1+", "1+"]
}

test "typing a theme's whole name, or choosing it from the list, tags it and invents nothing" {
  tab = open_with("Unsafe")
  way = each("name", "click", "arrow")
  tab.type("Invent or find a theme", if way == "name" { "unsafe" } else { "Uns" })
  if way == "arrow" { tab.press("down") }
  if way == "click" { tab.click(role(:option, "Unsafe")) } else { tab.press("enter") }
  expect tagged(tab) == ["Unsafe"] and themes(tab) == ["Unsafe"]
}

test "Enter takes a theme only by its whole name, and any that matches in part is listed" {
  set_time_limit(120s)
  tab = open_with("Café prices")
  is_in_hand = each(true, false)
  if not is_in_hand { tab.press("d") }
  for typed in ["Café", "prices", "é pr", "Cafe prices", "Café prices", " CAFÉ PRICES "] {
    tab.type("Invent or find a theme", typed)
    expect tab.texts(role(:option)).has("Café prices")
    tab.press("enter")
    is_new = typed is not "Café prices" | " CAFÉ PRICES "
    name: Text = if is_new { typed } else { "Café prices" }
    expect themes(tab) == if is_new { ["Café prices", name] } else { [name] }
    expect tagged(tab) == if is_in_hand { [name] } else { [] }
    if is_new or is_in_hand { tab.click("Undo") }
  }
}
