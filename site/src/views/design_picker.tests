import test_tabs { BrowserTab, css, open_tab }

with test_tabs

fn designs_offered(tab: BrowserTab, field: Str, typed: Str) -> List<Text> {
  tab.type(field, typed)
  tab.texts(css("[role=option]"))
}

test "both forms offer a design for part of its name, but only Add screen does for all of it" {
  set_time_limit(3m)
  tab = open_tab("/")
  tab.click("Add job")
  expect designs_offered(tab, "Design to print", "dot’s") == ["Dot's Diner"]
  expect designs_offered(tab, "Design to print", "dot’s diner").is_empty()
  tab.click("Cancel")
  tab.click("Add screen")
  expect designs_offered(tab, "Design on it", "dot’s") == ["Dot's Diner"]
  expect designs_offered(tab, "Design on it", "dot’s diner") == ["Dot's Diner"]
}
