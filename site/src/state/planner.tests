// What a plan says, what keeping it does, and how long its choices last.
import json
import random
import test_tabs { BrowserTab, css, in_row, open_tab }
import ../testing/files { gap_file, roof_file }
import ../testing/page {
  change_nights, download_year, last_download, money, offer_rows, open_books, open_rows,
}
import ../testing/plan_cases { crowded_summer }
import ../testing/plan_page { no_change, outcome, search, set_period, withdrawn }
import ../testing/sample { sample_books }

with test_tabs

// The money won, the bookings, the moves and the stranded money.
fn figures(tab: BrowserTab) -> Text { tab.texts(css("#details dd")).join(" | ") }

fn passed_over(tab: BrowserTab) -> List<Text> { tab.texts(css(".passed-over li")) }

fn offers_plan(tab: BrowserTab) -> List<Bool> {
  ["Keep this plan", "Download the plan"].map(button => tab.is_visible(button))
}

test "the first year's plan ignores the filters, and is kept as one step of Undo" {
  set_time_limit(120s)
  tab = open_tab("/")
  tab.click("Plan")
  expect search(tab) == "The best plan wins €7,445, with 11 bookings and 115 moves."
  expect figures(tab) == "€7,445 | 11 | 115 | €28,720 → €15,245"
  tab.click(css("[aria-label^='Winter:']"))
  expect figures(tab) == "€7,445 | 11 | 115 | €28,720 → €15,245"
  _ = search(tab)
  expect figures(tab) == "€7,445 | 11 | 115 | €28,720 → €15,245"

  nights = tab.texts(css(".effect"))[0].cut_text("→ ").1 else panic("it has no figure for after")
  tab.click("Keep this plan")
  tab.click("Remove Winter")
  expect money(tab) == "€15,245" and tab.texts(css(".extent span")) == ["{nights} nights"]
  tab.click("Data")
  expect tab.has_text(css("dialog"), "This year has 487 stays and 110 refused inquiries.")
  tab.click("Close")
  expect search(tab) == no_change and offers_plan(tab) == [false, false]
  tab.click("Undo the last change")
  expect money(tab) == "€28,720" and tab.is_disabled("Undo the last change")
}

test "of the first year's equally good plans, it's always the same one that's shown" {
  set_time_limit(120s)
  tab = open_tab("/")
  tab.click("Plan")
  _ = search(tab)
  tab.click("Download the plan")
  rows = last_download(tab)[1..]
  expect rows.size == 126 and rows[0] == "move,Bose,2026-01-11,2,tern,puffin"
  expect rows[125] == "move,Ivanova,2026-12-25,2,hayloft,belfry"
  bookings = rows.map(row => row.split(',').list()).filter(cells => cells[0] == "book")
  expect bookings.map(cells => "{cells[1]} {cells[5]}") == [
    "Baptiste fern", "Ryan tern", "Weber puffin", "Mehta heather", "Mbeki puffin", "Jansen puffin",
    "Petrov puffin", "Saito heather", "Evans puffin", "Jansen curlew", "Okafor hayloft",
  ]
}

test "the first year's plan follows the period and the box" {
  set_time_limit(120s)
  tab = open_tab("/")
  tab.click("Plan")
  tab.click("Also close gaps")
  _ = search(tab)
  expect figures(tab) == "€7,445 | 11 | 22 | €28,720 → €27,935"
  set_period(tab, "2026-07-01", "2026-07-31")
  _ = search(tab)
  expect figures(tab) == "€1,190 | 2 | 5 | €28,720 → €27,925"
  tab.click("Also close gaps")
  _ = search(tab)
  expect figures(tab) == "€1,190 | 2 | 8 | €28,720 → €27,070"
  expect tab.is_disabled("Undo the last change") and tab.stored(:local, "books") is none
}

test "the roof file's plan books two in place of the biggest, and can be downloaded and kept" {
  tab = open_rows(roof_file, list: "Plan")
  _ = search(tab)
  expect figures(tab) == "€1,550 | 2 | 0 | €0 → €570" and offers_plan(tab) == [true, true]
  expect tab.is_visible("The year's stranded nights: 0 → 3")
  expect passed_over(tab) == ["Cy €1,360 7–14 Jul · Family loft"]
  tab.click("Download the plan")
  expect last_download(tab) == [
    "action,name,arrival,nights,from,to",
    "book,Di,2026-07-06,4,,hayloft",
    "book,Eve,2026-07-10,4,,hayloft",
  ]

  tab.click("Keep this plan")
  expect money(tab) == "€570" and offers_plan(tab) == [false, false]
  expect download_year(tab)[1..8] == [
    "stay,Ada,hayloft,2026-07-02,4,phone,yes",
    "stay,Ben,hayloft,2026-07-17,4,phone,yes",
    "stay,Di,hayloft,2026-07-06,4,website,no",
    "stay,Eve,hayloft,2026-07-10,4,agency,no",
    "closed,Roof,belfry,2026-07-01,31,,",
    "refused,Cy,loft,2026-07-07,7,phone,",
    "refused,Flo,loft,2026-07-14,3,phone,",
  ]
}

const di = "Book Di, 6–10 Jul"

fn booked(tab: BrowserTab) -> List<Text> {
  _ = outcome(tab)
  tab.texts(css(".row-link b"))
}

test "unticking an inquiry finds the plan without it, and ticking it again brings it back" {
  tab = open_rows(roof_file, list: "Plan")
  _ = search(tab)
  tab.click(di)
  expect booked(tab) == ["Cy"] and figures(tab) == "€1,360 | 1 | 0 | €0 → €760"
  expect tab.is_visible("The year's stranded nights: 0 → 4") and not tab.is_checked(di)
  expect tab.texts(css(".passed-over b")) == ["Di", "Eve"]
    and tab.is_visible("Refused inquiries (4)")
  tab.click(di)
  expect booked(tab) == ["Di", "Eve"] and figures(tab) == "€1,550 | 2 | 0 | €0 → €570"
  expect tab.is_checked(di) and not tab.is_visible("Left out")
}

test "an unticked inquiry stays out while others are booked, and through Undo" {
  tab = open_rows(roof_file, list: "Plan")
  _ = search(tab)
  tab.click(di)
  _ = outcome(tab)

  // Booking Cy puts Eve in the place that Di had on the refused list.
  tab.click("Keep this plan")
  expect tab.texts(css(".left-out-list b")) == ["Di"]
  tab.click("Undo the last change")
  _ = search(tab)
  expect booked(tab) == ["Cy"] and tab.texts(css(".left-out-list b")) == ["Di"]
}

// These never compete for a room, so a plan books all of those that are ticked.
const three_file = """
  refused,Di,loft,2026-07-06,4,website,
  refused,Eve,loft,2026-08-10,4,agency,
  refused,Flo,loft,2026-09-10,4,agency,
  """

fn left_out_names(tab: BrowserTab) -> List<Text> { tab.texts(css(".left-out-list b")) }

// Books the first inquiry on the list that's from this guest.
fn book_by_hand(tab: BrowserTab, guest: Str) {
  tab.click(css("[role=tab]", showing: "Refused inquiries"))
  row = tab.texts(css(".row-link b")).find(guest) else panic("{guest} isn't on the list")
  tab.click(css(":nth-child({row + 1} of tr:has(.row-link)) .row-link"))
  tab.click("Book {guest} in")
  tab.click("Plan")
}

test "an unticked inquiry that's booked by hand comes back unticked, whoever else was unticked" {
  set_time_limit(120s)
  tab = open_rows(three_file, list: "Plan")
  expect search(tab) == "The best plan wins €2,190, with 3 bookings and 0 moves."
  tab.click(di)
  book_by_hand(tab, "Di")
  _ = search(tab)
  tab.click("Book Eve, 10–14 Aug")
  tab.click("Undo the last change")
  expect left_out_names(tab) == ["Di", "Eve"]
  expect search(tab) == "The best plan wins €670, with 1 booking and 0 moves."
  expect booked(tab) == ["Flo"]
  tab.click(di)
  expect outcome(tab) == "The best plan wins €1,430, with 2 bookings and 0 moves."
}

// In the model, only its own box changes whether an inquiry is unticked.
test "whatever is booked, undone or redone, a plan books just the inquiries that are ticked" {
  set_time_limit(240s)
  guests: List<Text> = ["Di", "Eve", "Flo"]
  var rng = random.new(each(0..3))
  var is_unticked = [false; 3]
  var is_refused = [true; 3]
  var past = List<[Bool; 3]>(), future = List<[Bool; 3]>()
  var ticks_with_one_away = 0
  tab = open_rows(three_file, list: "Plan")
  _ = search(tab)
  for _ in 0..70 {
    who = rng.below(3)
    was = is_refused
    match rng.below(12) {
      0..=4 if is_refused[who] => {
        tab.click(css("input[aria-label^='Book {guests[who]},']"))
        is_unticked[who] = not is_unticked[who]
        ticks_with_one_away += Int([0, 1, 2].any(i => is_unticked[i] and not is_refused[i]))
      }
      5..=7 if is_refused[who] and (is_unticked[who] or rng.chance(0.3)) => {
        book_by_hand(tab, guests[who])
        is_refused[who] = false
        past.push(was)
        future.clear()
      }
      8 if tab.is_visible("Keep this plan") => {
        tab.click("Keep this plan")
        for i in 0..3 { is_refused[i] = was[i] and is_unticked[i] }

        past.push(was)
        future.clear()
      }
      9 => {
        is_refused = future.pop() else continue
        past.push(was)
        tab.click("Redo")
      }
      10..=11 => {
        is_refused = past.pop() else continue
        future.push(was)
        tab.click("Undo the last change")
      }
      else => continue
    }

    _ = search(tab)
    refused = [0, 1, 2].filter(i => is_refused[i])
    expect left_out_names(tab) == refused.filter(i => is_unticked[i]).map(i => guests[i])
    expect booked(tab) == refused.filter(i => not is_unticked[i]).map(i => guests[i])
  }

  expect ticks_with_one_away >= 1
}

test "of two inquiries that are alike, as many are left out as are still unticked" {
  set_time_limit(120s)

  // Each step is followed by how many are under "Left out", and how many the plan books.
  script = each(
    "untick:11 untick:20 book:10 tick:01 undo:11 redo:01 keep:00 undo:01 undo:11",
    "untick:11 untick:20 book:10 tick:01 undo:11 keep:10 undo:11 book:10 undo:11 tick:02",
    "untick:11 book:10 book:00 undo:10 undo:11 redo:10 tick:01 untick:10 undo:11",
  )

  row = three_file.lines()[0]
  tab = open_rows("{row}\n{row}", list: "Plan")
  _ = search(tab)
  for step in script.words() {
    (action, counts) = step.cut(':')
    match action {
      "untick" => tab.click(in_row("1", di))
      "tick" => tab.click(css(".left-out-list label:first-of-type input"))
      "book" => book_by_hand(tab, "Di")
      "keep" => tab.click("Keep this plan")
      "undo" => tab.click("Undo the last change")
      else => tab.click("Redo")
    }

    summary = search(tab)
    expect counts == "{left_out_names(tab).size}{booked(tab).size}"
    if booked(tab).size == 1 { expect summary.contains("€760, with 1 booking ") }
  }
}

test "another tab books the copy that Undo brought back, unless this tab has made a swap since" {
  set_time_limit(120s)
  has_swapped = each(false, true)
  twin = three_file.lines()[0]
  tab = open_rows("{twin}\n{twin}\n{gap_file.replace("hayloft", "fern")}", list: "Plan")
  tab.click("Also close gaps")
  for _ in 0..2 {
    _ = search(tab)
    tab.click(in_row("1", di))
  }

  // Undo brings back an unticked copy, beside one that has been ticked again.
  book_by_hand(tab, "Di")
  tab.click(css(".left-out-list input"))
  tab.click("Undo the last change")
  if has_swapped {
    for button in ["Gap in Fern on 14 Jul", "Make the swap"] { tab.click(button) }
  }

  expect left_out_names(tab) == ["Di"]
  book_by_hand(open_tab("/"), "Di")
  expect left_out_names(tab).size == Int(has_swapped)
}

test "an inquiry stays unticked if another tab's work stops the year from being replaced" {
  tab = open_rows(three_file, list: "Plan")
  _ = search(tab)
  tab.click(di)
  theirs = (tab.stored(:local, "books") else "").replace(`"summer":4`, `"summer":3`)
  tab.store(:local, "books", theirs, is_heard: false)
  for button in ["Data", "Start over", "Replace"] { tab.click(button) }

  _ = search(tab)
  expect left_out_names(tab) == ["Di"] and booked(tab) == ["Eve", "Flo"]
}

fn choices(tab: BrowserTab) -> (Text, Text, Bool, Bool) {
  (
    tab.value("From"),
    tab.value("To"),
    tab.is_checked("Also close gaps"),
    tab.is_visible("Left out"),
  )
}

test "the choices outlast a change to the year, but not its replacement or a reload" {
  set_time_limit(120s)
  tab = open_rows(roof_file, list: "Plan")
  set_period(tab, "2026-07-01", "2026-07-31")
  tab.click("Also close gaps")
  _ = search(tab)
  tab.click(di)
  _ = outcome(tab)
  tab.click("Keep this plan")
  tab.click("Undo the last change")
  expect choices(tab) == ("2026-07-01", "2026-07-31", false, true)

  match each("the same file", "another tab", "undo", "reload") {
    "the same file" => {
      offer_rows(tab, roof_file)
      tab.click("Replace")
    }
    "another tab" => {
      other = open_tab("/")
      offer_rows(other, "{roof_file}\nstay,Gus,fern,2026-03-01,3,phone,no")
      other.click("Replace")
    }
    "undo" => tab.click("Undo the last change")
    else => tab.reload()
  }

  tab.click("Plan")
  expect choices(tab) == ("2026-01-01", "2026-12-31", true, false)
}

const usual_choices = ("2026-01-01", "2026-12-31", true, false)
const july_choices = ("2026-07-01", "2026-07-31", false, false)

fn choose_july(tab: BrowserTab) {
  set_period(tab, "2026-07-01", "2026-07-31")
  tab.click("Also close gaps")
}

fn give_ada(tab: BrowserTab, nights: Str) {
  tab.click("Stays")
  change_nights(tab, "Ada", nights)
  tab.click("Plan")
}

test "changing a stay's nights withdraws the plan, and keeps the choices through Undo and Redo" {
  set_time_limit(120s)
  tab = open_rows(roof_file.replace("\nrefused,Flo,loft,2026-07-14,3,phone,", ""), list: "Plan")
  choose_july(tab)
  _ = search(tab)
  give_ada(tab, "4")
  expect booked(tab) == ["Di", "Eve"] and figures(tab) == "€1,550 | 2 | 0 | €0 → €570"
  give_ada(tab, "5")
  expect outcome(tab) == withdrawn and offers_plan(tab) == [false, false]
  tab.click("Refused inquiries (3)")
  expect tab.has_text(css("tr", showing: "Di"), "Full")
  tab.click("Plan")
  expect choices(tab) == july_choices
  _ = search(tab)
  expect booked(tab) == ["Cy"] and figures(tab) == "€1,360 | 1 | 0 | €0 → €570"
  for button in ["Undo the last change", "Redo"] {
    tab.click(button)
    expect outcome(tab) == withdrawn and choices(tab) == july_choices
  }
}

test "another tab's change of nights keeps the choices, and whoever was left out" {
  set_time_limit(120s)
  tab = open_rows(roof_file, list: "Plan")
  other = open_tab("/")
  choose_july(tab)
  _ = search(tab)
  tab.click(di)
  expect booked(tab) == ["Cy"]
  give_ada(other, "3")
  expect outcome(tab) == withdrawn and choices(tab) == ("2026-07-01", "2026-07-31", false, true)
  for button in ["Undo the last change", "Redo"] {
    other.click(button)
    expect choices(tab) == ("2026-07-01", "2026-07-31", false, true)
  }
}

test "a file that differs only in someone's nights is another year, in every tab and through Undo" {
  set_time_limit(120s)
  (was, now) = each(("07-02,4", "07-02,5"), ("07-07,7", "07-07,6"))
  tab = open_rows(roof_file, list: "Plan")
  other = open_tab("/")
  choose_july(tab)
  offer_rows(other, roof_file.replace(was, now))
  other.click("Replace")
  expect choices(tab) == usual_choices

  other.click("Plan")
  for button in ["Undo the last change", "Redo"] {
    choose_july(tab)
    choose_july(other)
    other.click(button)
    expect choices(tab) == usual_choices and choices(other) == usual_choices
  }
}

test "a file that differs only in a closure's nights isn't another year for other tabs or Undo" {
  set_time_limit(120s)
  rows = """
    closed,Roof,belfry,2026-07-01,31,,
    stay,Ada,hayloft,2026-07-02,4,phone,yes
    refused,Di,loft,2026-07-06,4,website,
    """

  first = open_rows(rows, list: "Plan")
  second = open_tab("/")
  second.click("Plan")
  second.type("From", "2026-07-01")
  second.click("Also close gaps")
  _ = search(second)
  second.click(di)
  offer_rows(first, rows.replace("07-01,31", "07-01,3"))
  first.click("Replace")
  expect choices(second) == ("2026-07-01", "2026-12-31", false, true)
  first.type("From", "2026-07-03")
  first.click("Undo the last change")
  expect first.value("From") == "2026-07-03"
}

test "another tab's file is compared with the nights on show, and not those that the year came with" {
  set_time_limit(120s)
  (nights, expected) = each(("5", july_choices), ("4", usual_choices))
  tab = open_rows(roof_file, list: "Plan")
  other = open_tab("/")
  choose_july(tab)
  give_ada(tab, "5")
  offer_rows(other, roof_file.replace("07-02,4", "07-02,{nights}"))
  other.click("Replace")
  expect choices(tab) == expected
}

test "a year that was saved with no edition opens, and is told apart by its guests" {
  tab = open_tab("/")
  tab.click("Plan")
  choose_july(tab)
  saved = json.encode(sample_books())
  expect saved.contains(`,"edition":0`)
  tab.store(:local, "books", saved.replace(`,"edition":0`, ""))
  expect money(tab) == "€525" and choices(tab) == usual_choices
}

test "an inquiry that arrives outside the period is neither booked nor listed" {
  tab = open_rows(roof_file, list: "Plan")
  set_period(tab, "2026-07-07", "2026-12-31")
  _ = search(tab)
  expect figures(tab) == "€1,360 | 1 | 0 | €0 → €760"
  expect passed_over(tab) == ["Eve €790 10–14 Jul · Family loft"]
  set_period(tab, "2026-01-01", "2026-07-06")
  _ = search(tab)
  expect figures(tab) == "€760 | 1 | 0 | €0 → €0" and passed_over(tab).is_empty()
}

test "a plan may only close a gap" {
  tab = open_rows(gap_file, list: "Plan")
  set_period(tab, "2026-07-10", "2026-07-10")
  _ = search(tab)
  expect figures(tab) == "€0 | 0 | 1 | €380 → €0"
  tab.click("Download the plan")
  expect last_download(tab)[1..] == ["move,Ada,2026-07-10,4,hayloft,belfry"]
}

test "another tab's change withdraws the plan" {
  tab = open_rows(roof_file, list: "Plan")
  other = open_tab("/")
  _ = search(tab)
  other.type("Summer minimum", "3 nights")
  expect outcome(tab) == withdrawn and offers_plan(tab) == [false, false]
  _ = search(tab)
  expect booked(tab) == ["Di", "Eve", "Flo"] and figures(tab) == "€2,120 | 3 | 0 | €0 → €0"
}

test "a plan isn't kept over work that this tab hasn't yet heard of" {
  tab = open_rows(roof_file, list: "Plan")
  _ = search(tab)
  theirs = (tab.stored(:local, "books") else "").replace(`"summer":4`, `"summer":3`)
  tab.store(:local, "books", theirs, is_heard: false)
  tab.click("Keep this plan")
  expect tab.stored(:local, "books") == theirs and outcome(tab) == withdrawn
}

test "a crowded period gets advice and no plan, and a shorter one gets its plan" {
  set_time_limit(120s)
  tab = open_books(crowded_summer())
  tab.click("Plan")
  expect search(tab) == "This period is too crowded to search. Try a shorter period."
  expect offers_plan(tab) == [false, false]
  expect tab.stored(:local, "books") == json.encode(crowded_summer())

  // Three rooms are sold from 1 June, for 27, 28 and 29 nights, and the fourth from 2 June for 27.
  set_period(tab, "2026-06-01", "2026-06-07")
  expect search(tab) == "The best plan wins €14,910, with 8 bookings and 0 moves."
}

test "a stay that's far off doesn't make June too crowded" {
  set_time_limit(120s)
  june = List.filled_by(26, i => "refused,G,garden,2026-06-01,{4 + i},phone,\n").join("")
  tab = open_rows("{june}stay,Zed,fern,{each("2026-12-01", "2026-07-15")},3,phone,no", list: "Plan")
  expect search(tab) == "The best plan wins €14,765, with 4 bookings and 0 moves."
  expect figures(tab) == "€14,765 | 4 | 0 | €0 → €0"
}
