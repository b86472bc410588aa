import test_tabs { BrowserTab, css, open_tab }
import ../rules/fixtures { out }
import ../testing {
  books, change_plan, choose_backup, expect_reserve_and_offer, log_drive, open_log, words_in,
}

with test_tabs

test "a new traverse replaces the sample, until that's undone" {
  tab = open_tab("/")
  tab.click("Start your own")
  tab.type("Name", "Dome C resupply")
  tab.type("Departure", "2026-11-20")
  tab.type("Fuel loaded (L)", "500000")
  tab.click("Start the traverse")
  expect words_in(tab, "h1, #position") == "Dome C resupply | Leaving McMurdo on Nov 20"
  expect books(tab) == ["0 L", "0 L", "0 L", "500,000 L"] and not tab.is_visible("Start your own")
  tab.click("Undo")
  expect tab.is_visible("Start your own")
}

test "there's a warning before a real log is replaced" {
  tab = open_log([out(100, 5000)])
  tab.click("New traverse")
  expect words_in(tab, "dialog .alert").starts_with("This replaces the current log.")
  tab.click("Cancel")
  expect books(tab)[0] == "5,000 L"
}

test "a sample that the leader has made their own gets that warning too" {
  tab = open_tab("/")
  tab.click("Plan")
  tab.type("Name", "Dome C resupply")
  tab.click("Save the plan")
  log_drive(tab, 16, "50", "5000")
  tab.click("New traverse")
  expect words_in(tab, "dialog").contains("This replaces the current log.")
}

test "legs can be added and removed, and the log is kept" {
  tab = open_log([out(100, 5000)])
  tab.click("Plan")
  tab.click("Add a leg before leg 2")
  tab.type("End of leg 2", "Col")
  tab.type("Length of leg 2", "300")
  tab.type("Snow on leg 2", "Blue ice")
  tab.double_click("Remove leg 1")
  expect words_in(tab, "dialog").contains("500 km from the base")
  tab.click("Save the plan")
  expect tab.attribute(css(".ground [data-surface=ice]"), "style") == "width: 40%;"
  log_drive(tab, 2, "200", "8000")
  expect words_in(tab, "#position") == "Day 2, Dec 2: at Col, outbound"
}

test "a plan that makes no sense is refused with a reason" {
  (field, text, reason) = each(
    ("Name", " ", "Enter a name."),
    ("Margin on the burn (%)", "101", "Enter from 0 to 100 percent."),
    ("Length of leg 1", "4900", "The route has to be 1 to 5,000 km long."),
    ("A day in camp (L)", "5100", "A day's drive has to burn more than a day in camp."),
    ("Cargo for the station (t)", "-1", "Enter from 0 to 10,000 whole tonnes."),
    ("Cargo for the station (t)", "2.5", "Enter a whole number."),
    ("Cargo for the station (t)", "10001", "Enter from 0 to 10,000 whole tonnes."),
    ("Cargo to bring home (t)", "-1", "Enter from 0 to 10,000 whole tonnes."),
    ("Cargo to bring home (t)", "2.5", "Enter a whole number."),
    ("Cargo to bring home (t)", "10001", "Enter from 0 to 10,000 whole tonnes."),
    (
      "With empty sleds (L)",
      "100",
      "A drive with empty sleds has to burn more than a day in camp.",
    ),
    (
      "With empty sleds (L)",
      "5101",
      "A drive with empty sleds can't burn more than one with the full load.",
    ),
    ("Fuel loaded (L)", "4000", "That would make day 1 impossible."),
  )

  tab = open_log([out(100, 5000)])
  tab.click("Plan")
  tab.type(field, text)
  tab.click("Save the plan")
  expect words_in(tab, "dialog").contains(reason)
}

test "an empty figure holds the full-load drive above it, until it's cleared" {
  tab = open_log([])
  for accepted in ["101", "5100", "3600"] {
    tab.click("Plan")
    tab.type("With empty sleds (L)", accepted)
    tab.click("Save the plan")
    expect tab.count(css("dialog")) == 0
  }

  tab.click("Plan")
  tab.type("A day's drive (L)", "3500")
  tab.click("Save the plan")
  expect words_in(tab, "dialog").contains("can't burn more than one with the full load.")
  tab.type("With empty sleds (L)", "")
  tab.click("Save the plan")
  expect tab.count(css("dialog")) == 0
}

test "a plan that's open doesn't undo another tab's change" {
  first = open_log([])
  first.click("Plan")
  first.type("Name", "Renamed")
  second = open_tab("/")
  second.click("Plan")
  second.type("Fuel loaded (L)", "60000")
  second.click("Save the plan")

  // The first press only points out the other change.
  first.click("Save the plan")
  expect words_in(first, "h1") == "Test run"
  first.click("Save the plan")
  expect words_in(second, "h1, #balance h2") == "Renamed | 60,000 L loaded"
}

// Whether all of it is in the window, and not under the dialog's buttons or beyond its edge.
fn is_in_sight(tab: BrowserTab, target: Str) -> Bool {
  (box, frame) = (tab.bounding_box(target), tab.bounding_box(css("dialog")))
  (footer, button) = (tab.bounding_box(css("dialog footer")), tab.bounding_box("Save the plan"))
  limit = if box.y >= footer.y { button.y } else { footer.y }
  frame.y <= box.y and box.y + box.height <= min(limit, frame.y + frame.height)
}

fn sample_plan_in_a_small_window() -> BrowserTab {
  (width, height) = each((1366, 768), (390, 800))
  tab = open_tab("/")
  tab.resize(width, height)
  tab.click("Plan")
  expect tab.bounding_box(css("dialog")).y >= 0.0
  tab
}

test "when the log rules out a change, the reason is in sight each time, and the typing stays" {
  tab = sample_plan_in_a_small_window()
  tab.type("Fuel loaded (L)", "64000")
  for _ in 0..2 {
    tab.scroll_by(css("dialog"), 0.0, -5000.0)
    tab.click("Save the plan")
    expect is_in_sight(tab, css("dialog [role=alert]", showing: "That would make day 6 impossible"))
    expect tab.value("Fuel loaded (L)") == "64000"
  }
}

test "whatever is wrong with a plan, and wherever the dialog is scrolled, the reason is in sight" {
  set_time_limit(120s)

  tab = sample_plan_in_a_small_window()
  for (field, text, reason) in [
    ("Fuel loaded (L)", "64000", "That would make day 6 impossible."),
    ("A storm day (L)", "lots", "Enter a whole number."),
    ("Name", " ", "Enter a name."),
    ("Days at the station", "61", "Enter from 0 to 60 days."),
    ("Length of leg 1", "4900", "The route has to be 1 to 5,000 km long."),
    ("A day in camp (L)", "9000", "A day's drive has to burn more than a day in camp."),
    ("With empty sleds (L)", "9900", "can't burn more than one with the full load."),
  ] {
    sound = tab.value(field)
    tab.type(field, text)
    for scrolled in [-5000.0, 5000.0, -5000.0] {
      tab.scroll_by(css("dialog"), 0.0, scrolled)
      tab.click("Save the plan")
      shown = css("dialog :is(.alert.danger, .field-error, .form-error)")
      expect tab.count(shown) == 1 and tab.has_text(shown, reason) and is_in_sight(tab, shown)
      expect tab.value(field) == text
    }

    tab.type(field, sound)
  }
}

test "the reason that a correction is refused is in sight too" {
  tab = open_tab("/")
  tab.resize(390, 500)
  tab.click("Correct day 6")
  for text in ["640000", "9320 L"] {
    tab.type("Fuel drawn (L)", text)
    tab.press("enter")
    (reason, frame) =
      (tab.bounding_box(css("dialog [data-tone=refusal]")), tab.bounding_box(css("dialog")))
    expect frame.y <= reason.y and reason.y + reason.height <= frame.y + frame.height
  }
}

test "the cargo and the empty figure are kept by a reload, a backup and a new traverse" {
  typed = [
    ("Weight without fuel (t)", "20"),
    ("Cargo for the station (t)", "20"),
    ("Cargo to bring home (t)", "10"),
    ("With empty sleds (L)", "3600"),
  ]

  tab = open_log([out(100, 5100)])
  for (field, text) in typed { change_plan(tab, field, text) }
  expect_reserve_and_offer(tab, "14,211", "20,757")

  tab.click("Save a backup")
  spare = open_tab("/", browser: "spare")
  expect_reserve_and_offer(spare, "81,021", "289,318")
  choose_backup(spare, tab.downloads()[0].body)
  tab.reload()

  for it in [tab, spare] {
    expect_reserve_and_offer(it, "14,211", "20,757")
    it.click("New traverse")
    for (field, text) in typed { expect it.value(field) == text }
  }
}
