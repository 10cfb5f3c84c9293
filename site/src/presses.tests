// A press that comes while a field is still being typed in.
import json
import test_tabs { BrowserTab, css, open_blank_tab, role }
import ./driver { totals }
import ./rules/samples { care, installed }
import ./rules/sheet { Sheet }

with test_tabs

table Device   | width: Int | height: Int | has_touch: Bool {
  desktop      | 1280       | 900         | false
  small_window | 360        | 700         | false
  phone        | 360        | 700         | true
}

fn open_on(device: Device, sheet: Sheet) -> BrowserTab {
  tab = open_blank_tab()
  if device.has_touch { tab.add_touch_screen() }
  tab.resize(device.width, device.height)
  tab.visit("/")
  tab.store(:local, "sheet", json.encode(sheet))
  tab
}

// The pointer stays where it went down, as a person's does.
fn press(tab: BrowserTab, device: Device, target: Str) {
  if device.has_touch { return tab.tap(target) }
  tab.hover(target)
  tab.pointer_down()
  tab.pointer_up()
}

fn step(number: Int) -> Text { css("[role=tab]:nth-child({number})") }

fn open_step(tab: BrowserTab) -> Text { tab.texts(css("[role=tab][aria-selected=true]")).join("") }

// Birch is $18,600, and Ash leaves Support out.
fn quotes() -> Sheet { installed([care(1_200_00, :yearly)]) }

test "a step opens at the first click after an estimate is typed" {
  tab = open_on(:desktop, quotes())
  tab.click(step(3))
  tab.type("Low", "100")
  tab.type("High", "200")
  press(tab, :desktop, "Questions")
  expect open_step(tab) == "Questions" and totals(tab)[0] == "$20,100 – $20,200"
}

test "on a small screen, a gap's buttons and Next open at the first press" {
  set_time_limit(2m)
  device = each(Device.small_window, Device.phone)
  (button, opened) = each(
    ("They've given a price", css("dialog form")),
    ("It's already in a line…", role(:menuitem, "Lump sum")),
    ("Next: Side by side", css(".box.gap")),
  )
  tab = open_on(device, quotes())
  tab.click(step(3))
  tab.type("Low", "1,000")
  tab.type("High", "2,000")
  press(tab, device, button)
  expect tab.is_visible(opened) and totals(tab)[0] == "$21,000 – $22,000"
}

test "a need is put back at the first press, and the name that was being typed is kept" {
  set_time_limit(2m)
  device = each(Device.desktop, Device.phone)
  tab = open_on(device, quotes())
  tab.click("Needs")
  tab.click("Remove Support")
  tab.type("Name of Install", "Fitting")
  press(tab, device, "Put it back")
  tab.reload()
  expect tab.texts(css(".need")) == ["Fitting", "Support"] and tab.browser_messages().is_empty()
}
