# Reviews

## 9 January 2027, of 536dc05

I found no wrong figure, unfair move or panic. There are two small bugs, each an answer that
README.md rules out.

**Tried,** on the built site in Chromium:

- About 500 random steps in four made-up years, with a second tab open: changes of nights, bookings,
  swaps, kept plans, minimums, filters, Undo and Redo. After each, both tabs' money and counts matched
  a model written apart from the code, and no guest was wronged by a move.
- Files with 32 odd names, downloaded and opened again; other separators; repeated rows; a file cut
  short; 1,000 inquiries; and a year of 1,635 gaps.
- Huge and odd numbers of nights, double clicks, Escape, a toast's Undo under a question, dates typed
  a digit at a time, two tabs saving at once, and phone screens.

### Bugs

1. **A few dozen inquiries are "too crowded" to plan.**
   - Input: a file with the 26 rows `refused,G,garden,2026-06-01,N,phone,` for N from 4 to 29, and
     `stay,Zed,fern,2026-12-01,3,phone,no`. Press "Find the best plan" for the whole year.
   - Right answer: a plan that books the four longest and wins €14,765. README.md says "It takes
     hundreds of overlapping inquiries" to reach the limit, and Zed arrives five months after the
     last of them would leave.
   - What it did: "This period is too crowded to search", after two seconds. Without Zed, or with
     "To" at 30 November, it finds that plan in 40 ms.
   - Ordinary lengths do it too. A file of only 80 garden inquiries, where number n (from 0) arrives
     n mod 31 days after 1 July for 4 + n mod 11 nights, is too crowded. The first 70 get a plan.
2. **A file that differs only in a closure's nights doesn't reset a plan's choices in another tab, or
   on Undo.**
   - Input: two tabs show the file below. In the second, set "From" to 1 July, untick "Also close
     gaps", find the plan and untick Di. In the first, open the same file with 3 nights for Roof, and
     press "Replace".

         kind,name,room,arrival,nights,source,chose_room
         closed,Roof,belfry,2026-07-01,31,,
         stay,Ada,hayloft,2026-07-02,4,phone,yes
         refused,Di,loft,2026-07-06,4,website,

   - Right answer: the second tab's choices are reset. README.md says "A file with other nights is
     another year, even if nothing else in it differs", and they are reset if Ada's nights differ.
   - What it did: the second tab kept 1 July, the unticked box, and Di under "Left out". A "From"
     that was then set in the first tab also outlasted the Undo of "Replace".

### For the owner to decide

I saw each of these. None breaks a written rule.

- **A replaced year can be lost without a reload.** The question says "Undo can bring them back, but
  not after a reload". Any change in another tab also ends Undo, and Undo keeps only 100 steps.
  Neither the page nor README.md says so.
- **A file that's cut off at the end of a row opens as a whole year.** The first 200 lines of the
  first year's download give 199 stays, no inquiries and €9,215. The question counts what would go,
  but not what would come.
- **Of two files that are dropped together, only the last is opened,** and nothing says so.
- **Of two tabs that save at once, one loses its change with no message,** as README.md warns. That
  happened at 5 ms apart or less, and not at 10 ms or more, so a person is unlikely to meet it.
- **Unticking an inquiry sends the plan's list back to its top,** and takes the focus out of it. The
  first year's list has 126 steps.
- **On a 320-pixel touch screen,** "Show the biggest missed booking" sticks 10 pixels out of its panel.

## 9 January 2027, of 4406151

The code is the same as above, so I looked elsewhere, and didn't try those two bugs again. I found
one bug that loses saved work, though only after a save has failed, and one tiny one. I found no
wrong verdict, plan or drawing, and no panic.

**Tried,** on the built site in Chromium:

- Storage that's full, blocked, cleared by another tab, cut short, double-booked or from an older
  version. Also Back and a reload after another tab's change.
- 150 small years at the edges of the seasons and of the year, with mixed minimums and periods. All
  600 verdicts and 150 plans matched a separate model that tries every arrangement.
- The first year's 15 shuffles and 52 swaps: the arrows matched the listed moves, and "After" matched
  what was kept. In six made-up years, following plan.csv by hand gave the year that was kept.
- Sorting each column, scrolling each list to its end, searching for accented and non-Latin names,
  and Tab and Escape in the lists and dialogs.
- 23 files as other programs write them, with spare columns, blank rows, other encodings and line
  ends, or the same year twice. Each was read rightly or refused with a message.
- Four time zones and locales, no network, 25 searches in a row, a change during a search, identical
  inquiries, dark mode, and long names on a phone.
- README.md's limits. The first year's stays with 1,000 inquiries got a plan within a second, in nine
  mixes of lengths and minimums. So did five days with 1,000. A packed year with 1,000 loaded in
  six seconds.

### Bugs

1. **After a failed save, a tab erases what another tab has saved since, with no message.**
   - Input: in a fresh browser, fill the site's storage from the console, as another page at the same
     address could:

         for (let s = "x".repeat(1 << 20), i = 0; s; )
           try { localStorage["f" + i++] = s } catch { s = s.slice(0, s.length >> 1) }

     Set summer's minimum to 2. The page rightly says "Your changes couldn't be saved on this
     device". Make space with `localStorage.removeItem("f0")`. In a second tab, open TICKET.md's pair
     file, which is saved and shows €380. A few seconds later, set winter's minimum to 3 in the first.
   - Right answer: the pair file is still saved. README.md says "A change that would erase another
     tab's unseen work does nothing, and says so", and excepts only saves a few milliseconds apart.
   - What it did: the first tab never showed the file, and saved its own year over it. Both tabs show
     €21,055, also after a reload, and the second tab's Undo is disabled, so the file's year is gone.
   - Undo does it too, while the storage is still full. Two tabs show the pair file. Fill the storage
     and "Start over" in the first, which can't be saved. Give Ada 5 nights in the second, which is
     saved. Undo in the first puts her back to 4 in both, with no message.
2. **"Start over" doesn't replace a saved year that can't be read.**
   - Input: set `localStorage.books = "{"`, reload, and press "Data" and "Start over".
   - Right answer: the first year is saved and the warning goes. The warning says "Any change that you
     make will take the saved one's place", and "Start over" is the plain way to ask for that.
   - What it did: it said "The first year is back as it was", but saved nothing. The warning stayed,
     and came back after a reload. Changing a minimum does clear it.

### For the owner to decide

I saw each of these.

- **README.md's €13,880 depends on the order of the swaps,** which it doesn't give. Always making the
  top one in the Gaps tab, under "Room assignments", takes 52 swaps and frees €13,765.
- **An unticked inquiry can come back ticked.** Untick Di, book her by hand, untick Eve, and Undo the
  booking. Di is no longer under "Left out", and the next plan books her. If Eve isn't unticked in
  between, Di stays left out.
- **A file in Windows-1252 with one accented name is refused** as not "UTF-8 text". Excel's plain
  "CSV" often is one, and the message doesn't say to save it as "CSV UTF-8".
- **Picking a stay doesn't mark it on the calendar,** and a long one is shown by its middle. A stay of
  60 nights is then a bar with no name, arrival or departure in sight.
- **A long name widens the page on a phone.** On a 375-pixel screen, selecting an inquiry from "Mr and
  Mrs Featherstonehaugh and family" makes it 417 pixels wide, and one from
  "anna.vandenberghe@example.com" 481.
