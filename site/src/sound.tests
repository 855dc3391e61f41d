import test_tabs
import ./player { open_still }

test "turning the sound off is remembered" with test_tabs {
  tab = open_still()
  tab.click("Turn sound off")
  tab.reload()
  tab.click("Turn sound on")
  expect tab.is_visible("Turn sound off")
}
