// What the convoy can get from its depots, from the form to the files.
import test_tabs { BrowserTab, css }
import ./rules/fixtures { back, halt, out, storm, three_days_out_leaving, two_days_out }
import ./testing { books, correct, in_dialog, log_drive, open_log, words_in }

with test_tabs

test "a depot that's laid while backtracking is waiting once the convoy drives on" {
  tab = open_log(two_days_out)
  tab.click("Drove back")
  tab.type("Left in a depot (L)", "3000")
  log_drive(tab, 3, "20", "1000")
  tab.click("Depots")
  expect words_in(tab, "#depots tbody tr") == "km 180 Day 3 3,000 L 3,000 L left behind."

  tab.click("Drove on")
  log_drive(tab, 4, "120", "5300")
  expect words_in(tab, "#offer .value") == "23,324 L"
  expect words_in(tab, "#offer > :not(.note)").ends_with("The return reserve is 7,431 L.")
  expect words_in(tab, "#depots tbody tr").contains("Not counted yet. Due about")
  expect tab.count(css(".sights .depot:not(.abandoned)")) == 1

  tab.click("Drove back")
  log_drive(tab, 5, "130", "5000")
  expect books(tab) == ["21,245 L", "0 L", "0 L", "28,755 L"]
}

const taken = "Taken from day 2's depot (L)"

// The convoy has 110 L aboard, and is camped on 10,200 L.
fn stormbound() -> BrowserTab {
  unloading = halt(100, 23_890, depot: 10_200)
  tab = open_log([out(300, 15_100), unloading, storm(200), storm(200), storm(200)])
  tab.click("Storm")
  tab.type("Fuel drawn (L)", "200")
  tab
}

fn after_taking_1000_liters() -> BrowserTab {
  tab = stormbound()
  tab.type(taken, "1000")
  tab.click("Log day 6")
  tab
}

test "a storm day can take fuel from the camp's depot, up to what it holds" {
  tab = stormbound()
  tab.click("Log day 6")
  expect words_in(tab, ".preview") == "The convoy has only 110 L within reach."
  tab.type(taken, "10201")
  tab.click("Log day 6")
  expect words_in(tab, ".preview") == "The depot from day 2 holds only 10,200 L."
  tab.type(taken, "1000")
  tab.click("Log day 6")
  tab.reload()
  expect books(tab) == ["16,000 L", "23,890 L", "9,200 L", "910 L"]
}

test "what's taken shows as picked up, and only the rest is counted on" {
  tab = after_taking_1000_liters()
  expect words_in(tab, "#logbook tbody").starts_with("6 Dec 6 Storm – 200 took 1,000 – 910")
  tab.click("Save as CSV")
  expect tab.downloads()[0].text().lines()[6] == "6,2026-12-06,Storm,0,300,200,0,1000,0,910,"
  expect (tab.attribute(css("#way-out polyline.logged"), "points") else "").ends_with(
    "300,110 300,1110 300,910"
  )

  // The way home starts with 910 L and the depot's 9,200, and the stay's last day takes 110.
  expect (tab.attribute(css("#way-home polyline.projected"), "points") else "").starts_with(
    "0,10000 100,"
  )
  tab.click("Depots")
  expect words_in(tab, "#depots tbody tr")
    == "Dome Day 2 10,200 L 9,200 L remains. In tonight's camp, and counted for the way home."
}

test "a later pickup gives only the rest" {
  tab = after_taking_1000_liters()
  tab.click("Drove back")
  tab.type("Distance (km)", "100")
  tab.type("Recovered from day 2's depot (L)", "9201")
  log_drive(tab, 7, "100", "3100")
  expect words_in(tab, ".preview") == "The depot from day 2 holds only 9,200 L."
  tab.type("Recovered from day 2's depot (L)", "")
  expect tab.attribute("Recovered from day 2's depot (L)", "placeholder")
    == "All 9,200\u{a0}L at Dome"
  tab.click("Log day 7")
  expect books(tab) == ["19,100 L", "23,890 L", "0 L", "7,010 L"]
  expect words_in(tab, "#logbook tbody").contains("100 3,100 took 9,200 – 7,010")
}

test "a correction keeps what was taken, and can't leave a later day too little to take" {
  tab = after_taking_1000_liters()
  correct(tab, 6, "burned", "300")
  expect books(tab) == ["16,100 L", "23,890 L", "9,200 L", "810 L"]

  tab.click("Correct day 5")
  tab.type(in_dialog("taken"), "9201")
  expect words_in(tab, "dialog .preview")
    == "That would make day 6 impossible. The depot from day 2 holds only 999 L."
}

test "an amount that was typed for a storm day isn't dropped from a drive without a word" {
  tab = stormbound()
  tab.type(taken, "1000")
  tab.click("Drove back")
  tab.type("Distance (km)", "5")
  expect words_in(tab, ".preview")
    == "Fuel can only be taken from day 2's depot on a storm day or a halt in its camp."
  tab.type(taken, "")
  tab.click("Log day 6")
  expect books(tab) == ["16,000 L", "23,890 L", "0 L", "10,110 L"]
}

test "a halt can take from each depot in its camp, even on the way home, until it's empty" {
  tab = open_log([
    out(100, 5000, depot: 900),
    out(100, 5000),
    back(20, 1000, depot: 500),
    halt(100, depot: 300),
  ])

  tab.click("Halt")
  expect tab.count(css("[name=taken]")) == 2
  tab.type("Fuel drawn (L)", "100")
  tab.type("Taken from day 3's depot (L)", "500")
  tab.type("Taken from day 4's depot (L)", "100")
  tab.click("Log day 5")
  expect books(tab) == ["11,200 L", "0 L", "1,100 L", "37,700 L"]
  tab.click("Halt")
  expect tab.count(css("[name=taken]")) == 1
  tab.click("Depots")
  expect tab.texts(css("#depots tbody tr"))[1..]
    == ["km 180 Day 3 500 L Picked up.", "km 180 Day 4 300 L 200 L left behind."]
}

test "a convoy that's camped on a full depot at the station has the fuel to get home" {
  tab = open_log(three_days_out_leaving(35_400))
  expect tab.count(css("#warning")) == 0
  expect words_in(tab, "#offer > :not(.note)").ends_with("The return reserve is 0 L.")
  expect words_in(tab, "#tightest dd").starts_with("21,522 L | On reaching Coast")
  expect words_in(tab, "#report p")
    == "Test run. Day 3, Dec 3: at Dome, with 52 L aboard. Can hand over 52 L. Home about Dec 9."
  expect books(tab) == ["14,548 L", "0 L", "35,400 L", "52 L"]

  // The stay takes 220 L of the depot's fuel.
  line = tab.attribute(css("#way-home polyline.projected"), "points") else ""
  expect line.starts_with("0,35180 100,") and line.ends_with(" 300,21522")
  tab.click("Depots")
  expect words_in(tab, "#depots tbody tr")
    == "Dome Day 3 35,400 L In tonight's camp, and counted for the way home."
}

test "a small depot at the station is just part of the reserve" {
  tab = open_log(three_days_out_leaving(5000))
  expect words_in(tab, "#offer .value") == "24,844 L"
  expect words_in(tab, "#offer > :not(.note)").ends_with("The return reserve is 5,608 L.")
}

test "a depot in tonight's camp pays for turning back, but not for driving on" {
  expect words_in(open_log([out(100, 5100, depot: 44_500)]), "#warning")
    == "The fuel runs out on the way out, by km 200. To keep the reserve, turn back from this camp."
}
