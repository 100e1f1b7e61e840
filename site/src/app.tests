import test_tabs { open_tab, role, wait }

with test_tabs

test "the page opens on the sleeping giant" {
  tab = open_tab("/")
  wait(100ms)
  expect tab.is_visible(role(:img, "A giant asleep in a striped nightshirt"))
}
