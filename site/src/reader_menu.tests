import test_tabs { BrowserTab, css, open_tab, role }
import ./helpers { enter_name, heading, next, open_shop_pip, open_step, pick }

with test_tabs

fn current(tab: BrowserTab) -> Text { tab.name_of(css("#readers")) }

test "each child has her own sounds and her own place" {
  tab = open_shop_pip()
  next(tab, times: 2)
  enter_name(tab, "Add a reader", "Omar")
  expect current(tab) == "Reader: Omar" and tab.count(css(".tile :checked")) == 0
  tab.click("Tick all up to here: First sounds")
  tab.click("Start reading")
  next(tab)
  expect heading(tab) == "Sentence 2 of 8" and tab.is_enabled("Back")
  pick(tab, "Reader 1")
  expect heading(tab) == "Sentence 3 of 8" and tab.is_disabled("Back")
}

test "the name goes on the take-home page" {
  tab = open_shop_pip()
  next(tab)
  enter_name(tab, "Name this reader", "  Zoë ")
  open_step(tab, "Take home")
  expect tab.texts(css(".paper h2")) == ["Zoë’s reading page"]
}

test "a blank name can't be saved, and a canceled one is forgotten" {
  tab = open_tab("/")
  pick(tab, "Add a reader")
  tab.type(css("dialog input"), "  ")
  expect tab.is_disabled("Save")
  tab.type(css("dialog input"), "Om")
  tab.click("Cancel")
  pick(tab, "Add a reader")
  expect tab.value(css("dialog input")) == "" and current(tab) == "Reader: Reader 1"
}

test "removing asks first, and removing the last child leaves a fresh page" {
  tab = open_shop_pip()
  pick(tab, "Remove this reader")
  tab.press("escape")
  expect heading(tab) == "Sentence 1 of 8"
  pick(tab, "Remove this reader")
  tab.click(role(:button, "Remove"))
  expect tab.texts(css(".count")) == ["0 words to sound out"] and tab.count(css(":checked")) == 0
}

test "the child who was asked about is removed, though another tab has chosen another" {
  (tab, other) = (open_tab("/"), open_tab("/"))
  enter_name(tab, "Name this reader", "Ada")
  enter_name(tab, "Add a reader", "Omar")
  pick(tab, "Remove this reader")
  pick(other, "Ada")
  tab.click(role(:button, "Remove"))
  tab.click(css("#readers"))
  expect tab.texts(role(:menuitemradio)) == ["Ada"]
}

test "a child who is added while a dialog asks about a removed one is left alone" {
  (tab, other) = (open_tab("/"), open_tab("/"))
  enter_name(tab, "Add a reader", "Omar")
  item = each("Remove this reader", "Rename this reader")
  pick(tab, item)
  pick(other, "Remove this reader")
  other.click(role(:button, "Remove"))
  enter_name(other, "Add a reader", "Ada")
  tab.click(role(:button, if item == "Remove this reader" { "Remove" } else { "Save" }))
  tab.click(css("#readers"))
  expect tab.texts(role(:menuitemradio)) == ["Reader 1", "Ada"]
}

test "a pasted name has its letters apart on the take-home page" {
  tab = open_shop_pip()
  next(tab)
  enter_name(tab, "Name this reader", "Soﬁa")
  open_step(tab, "Take home")
  expect tab.texts(css(".paper h2")) == ["Sofia’s reading page"]
}
