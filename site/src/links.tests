import test_tabs { BrowserTab, css, open_tab, wait }
import ./page_helpers {
  earn_three_stars, open_uncoached, own_listed, set_up, start_rinsing, syrah_entries, tally,
}
import ./rules/samples { fridays_syrah }

with test_tabs

fn syrah_address() -> Text { "/#{code_of(fridays_syrah())}" }

fn is_refused(tab: BrowserTab) -> Bool {
  tab.texts(css(".toast")).any(text => text.contains("That link is cut short"))
}

test "a link starts the very job in another browser, without its stars, and lists it once" {
  set_time_limit(4m)
  name = "Zoë's \"B&B\" #2 <b>"
  sender = open_tab("/")
  set_up(sender, [("Name", name)])
  earn_three_stars(sender)
  sender.click("Copy link")
  link = sender.copied() else ""
  expect link.starts_with("http") and sender.texts(css("dialog .address")) == [link]

  address = "/#{link.cut('#').1 else ""}"
  expect link.ends_with(address)
  phone = open_tab(address, browser: "phone")
  expect own_listed(phone) == ["{name} ☆☆☆"] and phone.attribute(name, "aria-current") == "page"
  expect not is_refused(phone) and not phone.is_checked("Coach me")
  phone.click("Edit job")
  for (label, text) in syrah_entries {
    expect phone.value(label) == if label == "Name" { name } else { text }
  }

  expect own_listed(open_tab(address, browser: "phone")) == ["{name} ☆☆☆"]
  expect own_listed(open_tab(address)) == ["{name} ★★★"]
}

test "a link that's cut short or can't be read is refused, and First racking shows" {
  whole = syrah_address()
  tab = open_tab(each(whole[..whole.size - 1], whole[..40], whole[..3], "/#%E0%A4%", "/#.é"))
  expect is_refused(tab) and tab.stored_keys(:local).is_empty()
  expect tab.attribute("First racking", "aria-current") == "page"
}

test "a reload doesn't bring back a deleted job from its link" {
  tab = open_tab(syrah_address())
  tab.click("Delete job")
  tab.click("Delete it")
  tab.reload()
  expect own_listed(tab).is_empty() and not is_refused(tab)
}

test "a link that's pasted into an open page asks before it gives up an attempt" {
  tab = open_uncoached()
  start_rinsing(tab)
  tab.visit(syrah_address())
  tab.click("Keep going")
  expect own_listed(tab).size == 1 and tab.is_visible("Stop pump")
  tab.visit(syrah_address())
  tab.click("Give it up")
  expect tab.has_text(css(".brief"), "Rack the Syrah")
  tab.visit("/#nonsense")
  expect is_refused(tab) and tab.has_text(css(".brief"), "Move the Pinot Noir")
}

test "time stands still while the link is shown" {
  tab = open_tab(syrah_address())
  start_rinsing(tab)
  tab.click("Copy link")
  wait(10s)
  expect tab.is_visible("Link copied") and tally(tab) == ["0 L", "0 L"]
  tab.click("Done")
  wait(1100ms)
  expect tally(tab) == ["5 L", "0 L"]
}
