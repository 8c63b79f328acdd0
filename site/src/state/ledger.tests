import json
import random
import test_tabs { BrowserTab, css, open_tab, role, wait }
import ../rules/house { Minimum }
import ../rules/inquiries { Inquiry }
import ../rules/sheet
import ../testing/files { pair_file, week_file }
import ../testing/page { change_nights, money, offer_rows, open_books, open_rows, says, select }
import ../testing/sample { drawn, open_sample, sample_books }

with test_tabs

fn book_weeks(tab: BrowserTab) {
  select(tab, "Weeks")
  tab.click("Book Weeks in")
}

test "booking an inquiry makes its moves, and that lasts through a reload" {
  tab = open_sample()
  book_weeks(tab)
  expect tab.is_visible("Weeks is booked into Fern.")
  tab.reload()
  expect drawn(tab, css(".stay", text: "Weeks")) == "Fern 2..9"
  expect drawn(tab, css(".stay", text: "b")) == "Clover 3..5"
  expect tab.texts(css(".row-link b")) == ["Brief", "Late"] and money(tab) == "€445"
}

test "a booking can be undone and redone" {
  tab = open_sample()
  expect tab.is_disabled("Undo the last change")
  book_weeks(tab)
  tab.click("Undo")
  expect money(tab) == "€525" and tab.count(css(".row-link")) == 3
  tab.click("Redo")
  expect money(tab) == "€445"
  tab.click("Undo the last change")
  expect money(tab) == "€525" and tab.is_disabled("Undo the last change")
}

test "an undo doesn't move the selection to another guest, or leave its toast behind" {
  tab = open_sample()
  book_weeks(tab)
  select(tab, "Brief")
  expect tab.is_visible("Undo")
  tab.click("Undo the last change")
  expect not tab.is_visible("Weeks wanted 7 nights") and not tab.is_visible("Undo")
}

test "two tabs can't book the same inquiry, or undo each other's work" {
  first = open_sample()
  second = open_tab("/")
  select(second, "Weeks")
  expect second.is_visible("Book Weeks in")
  book_weeks(first)
  expect money(second) == "€445" and not second.is_visible("Book Weeks in")

  second.store(:local, "books", none)
  expect first.is_disabled("Undo the last change")
}

test "saved books that double-book a room aren't believed" {
  tab = open_sample()
  saved = tab.stored(:local, "books") else ""
  clashing = saved.replace(`"guest":"D","room":"clover"`, `"guest":"D","room":"fern"`)
  expect clashing != saved
  tab.store(:local, "books", clashing)
  tab.reload()
  expect tab.count(css(".stay")) > 400
}

test "the inquiry that's booked is the one that was selected last" {
  var twins = sample_books()
  twins.refused.push(Inquiry { ..twins.refused[0], guest: "Twin" })
  tab = open_books(twins)
  select(tab, "Weeks")
  tab.click("After")
  select(tab, "Twin")
  tab.click("Book Twin in")
  expect drawn(tab, css(".stay", text: "Twin")) == "Fern 2..9"
  expect tab.texts(css(".row-link b")) == ["Brief", "Weeks", "Late"]
}

test "a shuffle on show in one tab follows the other tab's change, and doesn't erase it" {
  first = open_sample()
  second = open_tab("/")
  select(second, "Weeks")
  second.click("After")
  first.type("Spring minimum", "4 nights")
  expect second.is_visible("The year's stranded nights: 7 → 6")
  second.click("Book Weeks in")
  expect first.value("Spring minimum") == "4" and money(first) == "€955"
}

// Saves the sample without Late's inquiry, as another tab that this one hasn't yet heard from.
fn save_unheard(tab: BrowserTab) -> Text {
  var theirs = sample_books()
  _ = theirs.refused.pop()
  saved = json.encode(theirs)
  tab.store(:local, "books", saved, is_heard: false)
  saved
}

test "trying a minimum doesn't erase what another tab saved a moment ago" {
  tab = open_sample()
  _ = save_unheard(tab)
  tab.type("Spring minimum", "4 nights")
  tab.reload()
  expect tab.texts(css(".row-link b")) == ["Weeks", "Brief"]
}

test "no way of changing the books saves over work that this tab hasn't seen" {
  tab = open_sample()
  tab.type("Summer minimum", "5 nights")
  tab.type("Summer minimum", "6 nights")
  tab.click("Undo the last change")
  clicks = each<List<Text>>(
    ["Show the biggest missed booking", "Book Weeks in"],
    ["Gap in Fern on 25 Feb", "Make the swap"],
    ["Undo the last change"],
    ["Redo"],
    ["Data", "Start over", "Replace"],
    ["Data", "Make up another year", "Replace"],
  )

  saved = save_unheard(tab)
  for target in clicks { tab.click(target) }

  expect tab.stored(:local, "books") == saved
  expect tab.texts(css(".row-link b")) == ["Weeks", "Brief"]
  expect tab.is_visible("Another tab has just changed the books, so nothing was done here.")
  expect tab.is_disabled("Undo the last change") and tab.is_disabled("Redo")

  // Now that it has caught up, the tab can make changes again.
  tab.type("Spring minimum", "4 nights")
  tab.reload()
  expect money(tab) == "€1,035" and tab.texts(css(".row-link b")) == ["Weeks", "Brief"]
}

test "changes that can't be saved still add up, and can be undone" {
  tab = open_sample()
  tab.set_storage_full(true)
  book_weeks(tab)
  tab.type("Spring minimum", "4 nights")
  expect money(tab) == "€955" and tab.has_text(role(:alert), "couldn't be saved")
  tab.click("Undo the last change")
  expect money(tab) == "€445"
}

test "unsaved changes are saved with the next change that fits" {
  set_time_limit(120s)
  tab = open_tab("/")
  tab.set_storage_full(true)
  tab.type("Summer minimum", "2 nights")
  tab.type("Winter minimum", "3 nights")
  expect money(tab) == "€21,055"
  tab.click("Undo the last change")
  expect money(tab) == "€17,275"
  tab.set_storage_full(false)
  tab.type("Winter minimum", "3 nights")
  tab.reload()
  expect money(tab) == "€21,055"
}

const unsaved = "Your changes couldn't be saved on this device."
const gone = "Another tab has saved the books, so this tab's unsaved changes are gone."

test "a file that another tab opens wins over a change that couldn't be saved" {
  set_time_limit(120s)
  first = open_tab("/")
  first.set_storage_full(true)
  first.type("Summer minimum", "2 nights")
  expect money(first) == "€17,275" and says(first, unsaved)
  first.set_storage_full(false)
  second = open_tab("/")
  offer_rows(second, pair_file)

  // The message has to wait for me to come back from the other tab.
  wait(1m)
  first.type("Winter minimum", "3 nights")
  expect money(second) == "€380" and says(first, gone)
  for tab in [first, second] {
    expect money(tab) == "€380" and tab.texts(css(".stay")) == ["Ada", "Ben"]
    tab.reload()
    expect money(tab) == "€380" and tab.texts(css(".stay")) == ["Ada", "Ben"]
  }
}

test "the notice of a failed save doesn't cover the news that the changes are gone" {
  tab = open_sample()
  tab.resize(each(320, 800), 740)
  tab.set_storage_full(true)
  tab.type("Spring minimum", "4 nights")
  tab.store(:local, "books", sample_with(5))
  wait(1s)
  news = tab.bounding_box(css(".toast", showing: gone))
  expect not news.overlaps(tab.bounding_box(css("#notices")))

  // The toasts go back down once the notice has gone.
  tab.click(css("#notices button"))
  expect tab.bounding_box(css(".toast", showing: gone)).y > news.y + 50.0
}

test "undoing a change that couldn't be saved doesn't erase another tab's work" {
  set_time_limit(120s)
  first = open_tab("/")
  offer_rows(first, pair_file)
  second = open_tab("/")
  first.set_storage_full(true)
  for button in ["Data", "Start over", "Replace"] { first.click(button) }

  expect money(first) == "€28,720" and says(first, unsaved)
  first.set_storage_full(false)
  second.click("Stays")
  change_nights(second, "Ada", "5")
  expect first.is_disabled("Undo the last change") and not first.is_visible("Undo")
  for tab in [first, second] {
    expect money(tab) == "€190"
    tab.reload()
    expect money(tab) == "€190"
  }
}

// The slow model of a tab, from the owner's words. Its years differ only in spring's minimum, and
// `known` is what was saved when the tab last looked.
data Model {
  saved: Minimum = 3,
  known: Minimum = 3,
  shown: Minimum = 3,
  past: List<Minimum> = [],
  future: List<Minimum> = [],
  is_full: Bool = false,
  has_failed: Bool = false,
  is_newly_unsaved: Bool = false,
  has_lost_changes: Bool = false,
}

type Event = set(Minimum) | undo | redo | fill_or_free | other_tab(Minimum, is_heard: Bool) | reload

fn Model.catch_up(edit self) {
  if @saved == @known { return }
  self = Model {
    saved: @saved,
    known: @saved,
    shown: @saved,
    is_full: @is_full,
    has_lost_changes: @has_failed and @shown != @saved,
  }
}

fn Model.follow(edit self, event: Event) {
  (@is_newly_unsaved, @has_lost_changes) = (false, false)
  match event {
    :fill_or_free => @is_full = not @is_full
    :reload => self = Model { saved: @saved, known: @saved, shown: @saved, is_full: @is_full }
    :other_tab(nights, is_heard) => {
      @saved = nights
      if is_heard { @catch_up() }
    }
    else => @try_change(event)
  }
}

fn Model.try_change(edit self, event: Event) {
  was = @shown
  @catch_up()
  if @shown != was { return }
  if event is :set(nights) {
    @shown = nights
    @past.push(was)
    @future.clear()
  } else if event is :undo {
    @shown = @past.pop() else return
    @future.push(was)
  } else {
    @shown = @future.pop() else return
    @past.push(was)
  }

  is_unsaved = @is_full and @shown != @saved
  @is_newly_unsaved = is_unsaved and not @has_failed
  @has_failed = is_unsaved
  if not is_unsaved { (@saved, @known) = (@shown, @shown) }
}

// Returns none for an event that can't happen now, or that no tab could notice.
fn Model.draw(self, edit rng: random.Rng) -> Event? {
  nights: Minimum = 1 + rng.below(5)
  match rng.below(20) {
    0..=5 if nights != @shown => :set(nights)
    6..=8 if not @past.is_empty() => :undo
    9..=12 if not @future.is_empty() => :redo
    13..=14 if not @is_full or rng.chance(0.4) => :fill_or_free
    15..=18 if nights != @saved and nights != @known => :other_tab(nights, rng.chance(0.5))
    19 if rng.chance(0.3) => :reload
    else => none
  }
}

fn sample_with(spring: Minimum) -> Text {
  var year = sample_books()
  year.minimums.spring = spring
  json.encode(year)
}

fn dismiss_messages(tab: BrowserTab) {
  // A toast doesn't go by itself while the pointer is on it.
  tab.hover(css("h1"))
  wait(6s)
  for button in [css("#notices button"), css(".toast[data-kind=warning] button")] {
    if tab.is_visible(button) { tab.click(button) }
  }
}

test "whatever fails to save, another tab's work wins, and otherwise no change is lost" {
  set_time_limit(240s)
  var rng = random.new(each(0..3))
  var model = Model {}
  var clashes = 0
  tab = open_sample()
  for _ in 0..120 {
    event = model.draw(edit rng) else continue
    model.follow(event)
    match event {
      :set(nights) => tab.type("Spring minimum", nights.with_noun("night", "nights"))
      :undo => tab.click("Undo the last change")
      :redo => tab.click("Redo")
      :fill_or_free => tab.set_storage_full(model.is_full)
      :other_tab(nights, is_heard) => {
        tab.store(:local, "books", sample_with(nights), is_heard: is_heard)
      }
      :reload => tab.reload()
    }

    expect tab.stored(:local, "books") == sample_with(model.saved)
    expect tab.value("Spring minimum") == "{model.shown}"
    expect tab.is_disabled("Undo the last change") == model.past.is_empty()
    expect tab.is_disabled("Redo") == model.future.is_empty()

    // Each message is dismissed, so that an old one can't pass for a new one.
    expect says(tab, gone) == model.has_lost_changes
    expect says(tab, unsaved) == model.is_newly_unsaved
    if model.has_lost_changes or model.is_newly_unsaved { dismiss_messages(tab) }
    clashes += Int(model.has_lost_changes)
  }

  expect clashes >= 2
}

const unreadable = "The year that was saved in this browser can't be read"

test "the page says so if the saved year can't be read" {
  tab = open_sample()
  expect not tab.has_text(css("main"), unreadable)
  tab.store(:local, "books", `{"calendar":`)
  tab.reload()
  expect tab.has_text(css("main"), unreadable)
}

test "an open tab keeps its own year when the saved one becomes unreadable" {
  tab = open_rows(week_file)
  tab.store(:local, "books", "\{")
  expect says(tab, unreadable) and money(tab) == "€410"
  tab.type("Winter minimum", "3 nights")
  expect not says(tab, unreadable)
  tab.reload()
  expect money(tab) == "€410" and tab.stored(:local, "books.unread") == "\{"
}

test "whatever is wrong with the saved year, it's announced, and kept when it's replaced" {
  (good, bad) = each(
    (`"guest":"D","room":"clover"`, `"guest":"D","room":"fern"`),
    (`"room":"belfry"`, `"room":"attic"`),
    (`"end":365`, `"end":366`),
    (`"winter":2`, `"winter":0`),
    (`"refused"`, `"turned_away"`),
  )

  tab = open_sample()
  damaged = json.encode(sample_books()).replace(good, bad)
  tab.store(:local, "books", damaged)
  expect tab.has_text(css("main"), unreadable) and tab.stored(:local, "books") == damaged
  tab.type("Spring minimum", "4 nights")
  expect not tab.has_text(css("main"), unreadable)
  expect tab.stored(:local, "books.unread") == damaged
}

test "a saved year that can't be read isn't replaced before the warning has been shown" {
  tab = open_sample()
  tab.set_storage_full(each(false, true))
  tab.type("Spring minimum", "4 nights")
  tab.set_storage_full(false)
  tab.store(:local, "books", "\{", is_heard: false)
  tab.type("Spring minimum", "5 nights")
  expect says(tab, unreadable) and tab.stored(:local, "books") == "\{"
  tab.type("Spring minimum", "5 nights")
  expect not says(tab, unreadable) and tab.stored(:local, "books") == sample_with(5)
  expect tab.stored(:local, "books.unread") == "\{"
}

test "another tab's save ends the warning, also after a failed save" {
  tab = open_sample()
  tab.store(:local, "books", "\{")
  tab.set_storage_full(true)
  tab.type("Spring minimum", "4 nights")
  expect says(tab, unreadable)
  tab.store(:local, "books", sample_with(5))
  expect not says(tab, unreadable) and says(tab, gone) and tab.value("Spring minimum") == "5"
}

test "emptying the storage to make space keeps the unsaved changes" {
  tab = open_sample()
  tab.set_storage_full(true)
  tab.type("Spring minimum", "4 nights")
  tab.store(:local, "books", none)
  tab.set_storage_full(false)
  tab.type("Spring minimum", "5 nights")
  expect tab.stored(:local, "books") == sample_with(5) and not says(tab, gone)
}

test "fields that the page doesn't know are kept aside when it saves" {
  tab = open_sample()
  newer = sample_with(3).replace(`"edition"`, `"notes":"x","edition"`)
  tab.store(:local, "books", newer)
  tab.type("Spring minimum", "4 nights")
  expect tab.stored(:local, "books") == sample_with(4)
  expect tab.stored(:local, "books.replaced") == newer
}

test "starting over replaces a saved year that can't be read" {
  set_time_limit(120s)
  tab = open_tab("/")
  tab.store(:local, "books", "\{")
  tab.reload()
  expect says(tab, unreadable)
  for button in ["Data", "Start over"] { tab.click(button) }

  expect money(tab) == "€28,720" and not says(tab, unreadable)
  tab.reload()
  expect money(tab) == "€28,720" and not says(tab, unreadable)
  expect tab.stored(:local, "books.unread") == "\{"
}

test "whatever the page says it has done is saved, even if that leaves the year as it was" {
  set_time_limit(120s)
  way = each("the same file", "Undo the last change", "Redo", "Spring minimum")
  was_full = each(false, true)

  // Opening the file that's on show is a step that changes nothing, and so are its Undo and Redo.
  tab = open_sample()
  saved = tab.stored(:local, "books") else ""
  rows = sheet.write(sample_books()).cut('\n').1 else ""
  for _ in 0..2 {
    offer_rows(tab, rows)
    tab.click("Replace")
  }

  tab.click("Undo the last change")
  tab.store(:local, "books", "\{")
  if was_full {
    tab.set_storage_full(true)
    tab.click("Redo")
    tab.click("Undo the last change")
    tab.set_storage_full(false)
  }

  expect says(tab, unreadable) and tab.stored(:local, "books") == "\{"
  var expected = saved
  match way {
    "the same file" => {
      offer_rows(tab, rows)
      tab.click("Replace")
    }
    "Spring minimum" => {
      tab.type(way, "4 nights")
      expected = saved.replace(`"spring":3`, `"spring":4`)
    }
    else => tab.click(way)
  }

  expect tab.stored(:local, "books") == expected and tab.stored(:local, "books.unread") == "\{"
  expect not says(tab, unreadable) and tab.stored_keys(:local) == ["books", "books.unread"]
}
