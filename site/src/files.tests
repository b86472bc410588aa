import test_tabs { css, open_tab }
import ./rules/entry { Entry }
import ./rules/fixtures { back, halt, out, recovering, three_days_out }
import ./testing { books, choose_backup, open_log, open_stored, saved_text, words_in }

with test_tabs

fn backup_of_one_day() -> List<u8> {
  tab = open_log([out(100, 5100, depot: 3000)])
  tab.click("Save a backup")
  tab.downloads()[0].body
}

test "a backup opens on another device" {
  backup = backup_of_one_day()
  spare = open_tab("/", browser: "spare")
  choose_backup(spare, backup)
  expect books(spare) == ["5,100 L", "0 L", "3,000 L", "41,900 L"]
}

test "a real log is replaced only after asking, and never by a bad file" {
  backup = backup_of_one_day()
  tab = open_log([out(50, 2000), out(50, 2000)])
  for bad in [backup.replace("5100,", "51000,"), concat(["not a log"])] {
    choose_backup(tab, bad)
    expect tab.count(css("dialog")) == 0 and books(tab)[0] == "4,000 L"
  }

  choose_backup(tab, backup)
  tab.click("Cancel")
  expect books(tab)[0] == "4,000 L"
  choose_backup(tab, backup)
  tab.click("Replace it")
  expect books(tab)[0] == "5,100 L"
}

test "the files are named for the last day, and the spreadsheet starts with its headings" {
  tab = open_log(three_days_out + [halt(100, 20_000)])
  tab.click("Save a backup")
  tab.click("Save as CSV")
  expect tab.downloads().map(file => file.name) == ["traverse-day-4.json", "traverse-day-4.csv"]
  expect tab.downloads()[1].body.starts_with(
    "\u{feff}Day,Date,Conditions,Driven (km),Camp (km),Burned (L),Left in depot (L),Picked up (L),Delivered (L),Aboard (L),Note\r\n"
  )
}

test "the spreadsheet has a row for each day" {
  tab = open_log([Entry { ..out(100, 5100, depot: 3000), note: "Cold" }, back(40, 1500)])
  tab.click("Save as CSV")
  expect tab.downloads()[0].body.utf8_lossy().lines()[1..] == [
    "1,2026-12-01,Firm snow,100,100,5100,3000,0,0,41900,Cold",
    `2,2026-12-02,"Firm snow, homeward",40,60,1500,0,3000,0,43400,`,
  ]
}

test "each row of the spreadsheet accounts for the change in what's aboard" {
  short = recovering(back(100, 3000), 1, 700)
  tab = open_log([out(300, 15_000, depot: 1000), halt(100, 20_000), short])
  tab.click("Save as CSV")
  expect tab.downloads()[0].body.utf8_lossy().lines()[1..] == [
    "1,2026-12-01,Firm snow,300,300,15000,1000,0,0,34000,",
    "2,2026-12-02,Halt,0,300,100,0,0,20000,13900,",
    `3,2026-12-03,"Firm snow, homeward",100,200,3000,0,700,0,11600,`,
  ]
}

test "a damaged log isn't passed off as a first visit, or erased" {
  tab = open_stored("damaged")
  expect words_in(tab, ".alert").starts_with("The log in this browser couldn't be read")
  tab.click("Start your own")
  tab.click("Start the traverse")
  expect tab.stored(:unsent, "traverse.unread") == "damaged"
}

test "a damaged log can be downloaded from the notice" {
  tab = open_stored("damaged")
  tab.click("Download its text")
  expect tab.downloads().map(file => file.text()) == ["damaged"]
}

test "whatever the damage, the download is the stored text, which stays as it is" {
  good = saved_text([out(100, 5100)])
  text = each(
    "",
    "\u{feff} Dôme \u{0} \"<&>\" 🚜\r\n\n",
    good.first_bytes(good.size - 1),
    good.replace("5100,", "51000,"),
    good.repeat(100),
  )

  tab = open_stored(text)
  tab.click("Download its text")
  expect tab.downloads()[0].body == text.bytes and tab.stored(:unsent, "traverse") == text
}

test "a tab that slept through another's fresh start still downloads the damaged text" {
  tab = open_stored("damaged")
  tab.store(:unsent, "traverse.unread", "damaged", is_heard: false)
  tab.store(:unsent, "traverse", saved_text([]), is_heard: false)
  tab.click("Download its text")
  expect tab.downloads()[0].text() == "damaged"
}

test "a damaged log can be downloaded after a full device has failed to replace it" {
  tab = open_stored("damaged")
  tab.set_storage_full(true)
  tab.click("Start your own")
  tab.click("Start the traverse")
  tab.click("Download its text")
  expect tab.downloads()[0].text() == "damaged"
}
