# Nights Stranded Between Guests

A dashboard for a made-up guesthouse of nine rooms, looking back on 2026. It finds the gaps between
guests that were too short to sell, says what each came from, and shows whether a refused inquiry
could have been taken by shifting other guests among equivalent rooms.

- **Pick a bar or a cause** to filter the stranded money and the room calendar.
- **Select a refused inquiry or a gap** to see the moves drawn on the calendar, before and after.
  You can keep a shuffle, and undo it.
- **Stays** lists and searches every stay and closure, and takes the calendar to the one you pick.
  "Change nights" makes a stay longer or shorter.
- **Plan** finds the best bookings and moves for a whole period at once. You can download the plan,
  or keep it as one step of Undo.
- **Try another minimum stay** for any season, on the same bookings.
- **Data** makes up another year, or downloads this one and its minimums as CSV for you to change and
  open again. It asks before it replaces your year.

It has no server, and keeps your changes in the browser. It's written in Stet, whose pages are
experimental, and it has only been tried in Chromium.

    stet run --watch    # serves it at http://127.0.0.1:8080
    stet test           # runs the tests, which need Chromium
    stet prove          # proves the claims
    stet release        # writes the site to site/dist

## How it counts

The brief leaves these open, so they're the owner's decisions or this page's own choices.

- **An empty night is stranded** if no stay that meets the minimum could take it in. The minimum is
  the one for the season of arrival, so where it falls, only the start of a gap may be stranded.
  Empty nights that reach either end of the year count as open.
- **Stranded money** is the list price of those nights, which is the most that they could have earned.
- **Each gap has one cause,** the first of these that fits:
  1. *Room assignment,* if moving a guest between its room and an equivalent one, and swapping back
     whoever is in the way, closes it in six moves or fewer, and leaves at least that gap's length
     fewer nights stranded. Only such swaps between two rooms count, so a gap that a shuffle among
     three would close gets one of the other causes.
  2. *Booking source,* if it's a lone empty night, and the later booked of the stays on either side
     came from an agency or a tour operator.
  3. *Minimum stay,* otherwise.
- **"Room assignments" adds up gaps that are judged alone,** so it can be more than could be had all
  at once. The first year shows €15,980. How much the swaps free depends on their order: always
  making the top one in the Gaps tab frees €13,765.
- **The source chart** puts every gap under the source of that later booking, whatever its cause.
- **Shuffles use hindsight.** They keep every stay of the year, even one booked after the inquiry,
  so a later booking can make an inquiry "Full". Each inquiry and each gap is judged alone, so
  keeping one shuffle can rule out another.
- **A plan** books refused inquiries and moves guests, among any number of equivalent rooms. It only
  touches those who arrive from "From" to "To", both included. An inquiry is booked whole, in its type
  of room, and only if it meets its minimum and hasn't been unticked.
  - The best plan wins the most at list prices, then leaves the least money stranded in the whole
    year, then moves the fewest guests. Without "Also close gaps", the last two change places. The
    same year and choices always give the same plan, whatever the filters.
  - Its steps are listed, numbered and downloaded in order of arrival. On one day the moves come
    before the bookings.
  - Keeping it makes its inquiries the latest bookings, in order of arrival and then in their old
    order. They keep their sources, and haven't chosen their rooms.
  - Any change to the year, the minimums or the choices withdraws it, and changing them back doesn't
    bring it back. Ticking or unticking an inquiry finds the new plan at once.
  - The choices aren't saved, and are no step of Undo. Replacing the year resets them, and so does
    another tab, Undo or Redo if it brings in a year with other guests or dates. "Change nights"
    doesn't make it another year, so they stay through that, its Undo and Redo, and in other tabs.
    A file in which a stay or an inquiry has other nights is another year, even if nothing else in it
    differs. One that differs only in its closures isn't, for other tabs or for Undo.
  - An unticked inquiry is under "Left out". It's also listed as fitting alone, if it does. It
    stays unticked until you tick it or the choices are reset, even if it's booked and Undo brings it
    back.
  - Of inquiries that are alike in every way, only as many are left out as were unticked. Booking
    one of them in this tab takes a ticked one, if there's any, and Undo brings it back as it was.
  - While it's drawn, the calendar ignores the filters. Selecting an inquiry, a gap or a stay puts
    the drawing away, and so does Escape. The Plan tab, "Show the plan" or a step brings it back.
    Selecting a gap in rooms that the filters hide adds those rooms to the picks.
- **The search for a plan stops after 2,000,000 partial plans.** The period is then too crowded, and
  gets the advice to try a shorter one, and no lesser plan. That took two seconds or so here. The
  limit counts work and not time, so the answer is the same on any machine.
  - A made-up year needs under a twentieth of that, and about a tenth of a second. Its stays with
    1,000 inquiries are no slower.
  - **A few dozen overlapping inquiries can reach the limit,** if their rooms are mostly empty. With
    arrivals all through July, for 4 to 14 nights in garden rooms, 70 get a plan and 80 don't. If most
    are for weeks at a time, and others arrive as they leave, 28 can be too many.
  - A period never reaches it if it's five days or fewer, or has at most 26 inquiries and movable
    guests in all.
  - The whole period shares the limit, but someone who arrives a week or more after everyone else has
    left adds almost nothing to the work.
- **Filters.** The money follows every pick. The calendar hides other room types and dims the rest,
  and its counts follow season, weekday and room type. Inquiries follow room type and season of
  arrival. A gap is listed, at its whole worth, if any of its nights is in view. The list of stays
  follows room type.
- **"Change nights"** moves a stay's day of departure, as one step of Undo, and changes nothing else.
  Any stay has it, even if its guest chose the room, and it may go under its minimum. No closure has.
  - Anything but a whole number from 1 up gets a message, and so does a last night after 31 December.
  - **A stay can't grow into a night on which its room is sold or closed,** since no room is ever
    double-booked. The message gives the most nights that fit. Nobody is moved to make space.
  - After a message the question stays open. "Cancel", Escape or a click outside closes it. So does
    saving the same number, which is no step of Undo and leaves a plan on show.
  - If the year changes while the question is open, in another tab or by Undo, the question closes
    and nothing is saved.
- **Replacing the year asks first.** That goes for "Make up another year", "Start over" and a good
  file, unless the year on show is the first made-up one exactly as it came, minimums included.
  - The question says how many stays and refused inquiries would go. "Download it first" leaves it
    open, and Undo takes back "Replace". Escape is "Cancel", which has the focus at first.
  - Three things end that Undo, and the question names them: a reload, a change in another tab, and
    100 more changes.
  - If the year changes while the question is open, in another tab or by Undo, the question closes
    and nothing is replaced.
- **A CSV file** has to use this house's rooms and year. It's taken whole or not at all, and a bad one
  gets its error, and no question. A downloaded year opens with the same stays, closures, inquiries
  and minimums, whatever was on show before.
- **A file may have 1,000 refused inquiries.** With a made-up year's stays, that many load in about a
  second. In an artificially packed year they stall the page for 15 to 40 seconds, at each load and
  each change, and that wait is accepted.
- **The minimums go with the year.** A download ends with four rows, from winter to autumn, such as
  `minimum,summer,,,4,,`. A made-up year brings back the usual minimums.
  - A file sets the minimums that it names, in the same step of Undo, and other seasons keep those on
    show. The rows may be anywhere below the header, in upper or lower case. Only their "name" and
    "nights" are read.
  - An unknown season, a season named twice, or nights that aren't a whole number from 1 to 7 refuse
    the file.
- **A file's dates are never guessed.** Besides 2026-07-31, a date may be a day and a month in either
  order, of one or two digits each, and then 2026 or 26, with slashes, dots or hyphens between.
  - One order holds for the whole file. The first date that's real in only one order settles it, for
    the rows above it too, and a date that isn't real in that order refuses the file.
  - If nothing settles it, the first date that would differ between the two orders refuses the file,
    and the error gives both readings. But if a row below it isn't well-formed CSV, that row is named,
    since it might have settled the order.
  - Dates in the form 2026-07-31 may be mixed in, and settle nothing. Downloads use that form.
- **Saving.** A change that would erase another tab's unseen work does nothing, and says so. If
  the saved year can't be read, the page says so and shows the first one. A tab that's already open
  keeps its own year, though its warning speaks of the first one. The next change replaces
  it, and keeps its text in the browser's storage, under "books.unread". "Start over" is such a
  change, though it leaves the same year on show.
  - If a change can't be saved, the page says so. Unsaved changes add up, can be undone, and are saved
    with the next change that fits, even if the storage was emptied to make space.
  - **What another tab saves wins over unsaved changes.** The tab shows it as soon as it hears, and at
    the latest when you try a change, Undo or Redo. It says that its own changes are gone, until you
    dismiss that. If it can't read what was saved, it warns of that and keeps its changes.

## The rules that it keeps

**Proved,** for every calendar and any minimum stays:

- No room is ever double-booked, sold while it's closed, or closed twice on one night. Saved data is
  checked for this as it's read.
- Every room-night is exactly one of sold, closed, stranded or open for sale, as defined above. No
  night that a guest could have booked is called stranded. The calendar's totals count each
  room-night once, under its own state.
- Each stranded room-night is in just one gap, and no other night is in any. The stranded money counts
  each of those nights once, under its gap's cause and source, and equals the gaps' worths added up.
  A chart with none of its bars picked adds up to the money in view. How that's split among its bars
  is only tested.
- A refused inquiry is "Too short" just when it's under the minimum. One that's long enough is "Full"
  just when some night had no room of its type, and all such nights are found. If it's long enough
  and a room of its type is free for the whole stay, it fits without moving anyone.
- Booking an inquiry in, making a swap or keeping a plan makes the listed moves and no others, and
  doesn't change any season's minimum.
  - Each inquiry that's booked becomes one stay, with the dates and source that it had, and no chosen
    room. Just those inquiries leave the refused list.
  - A plan's inquiries become the latest bookings, in order of arrival and then in their old order.
- A plan's list has each of its moves and bookings, and nothing else, in order of arrival. "Would fit
  alone, but not booked" has just the inquiries that arrive in the period, were judged to fit, and
  aren't in the plan.
- Ticking or unticking an inquiry never changes whether one that differs from it is left out, whatever
  leaves the refused list or comes back. That bookings keep the ticks too is only tested.
- Changing a stay's nights gives it just that many, from the same arrival, and changes nothing else in
  the year. A number is refused just when it's under 1, runs past 31 December, or would add a night on
  which the room is sold or closed. That this rule gets the number you typed is only tested.
- Apart from Undo, Redo and the Data dialog, the page can save only three kinds of change:
  - the shuffle or the plan that's on show;
  - other minimum stays;
  - another departure for the stay that "Change nights" is asking about, if the year is still as it
    was when the question opened.
- A swap has at most six moves, and a gap is blamed on room assignment just when a swap was found.
- A source is blamed only for a gap of one night whose next night is taken, and only for an agency's
  or a tour operator's booking in that room. That it's the booking beside the gap is only tested.
- Nothing is saved unless the check for another tab's work has passed. That check is only tested.
- The Data dialog replaces a year only after you've answered "Replace this year?" about that very
  year, unless it's the untouched first one. That only the "Replace" button counts as a yes is only
  tested.
- If a file keeps to one order of day and month, none of its dates is read in the other. Such a file
  is refused over the order only if all of its dates are real both ways, and one of them would
  differ. The first date that's real in only one order settles it. Reading a cell's numbers, and
  gathering the file's dates for this rule, are only tested.

**Checked on every call.** The searches for shuffles and plans aren't proved. Whatever they find is
checked before it's shown, and it's that check that's proved. When they find nothing, there's no
check that they missed nothing.

- A proposed shuffle never splits a stay, changes its dates or its type of room, double-books a room,
  or moves a guest who chose their room.
- A shuffle for an inquiry leaves a room of the wanted type free for the whole stay.
- Guests who are said to be in the way did choose their rooms, and there would be space if just they
  gave those up.
- A swap leaves none of its gap's nights stranded in that room. The number in "left N fewer nights
  stranded" is right for the whole house, and is at least the gap's length.
- A plan keeps a shuffle's promises to every guest, and moves or books nobody who arrives outside the
  period. It books an inquiry only whole, in its type of room, and if it meets its minimum and isn't
  left out. Which inquiries the unticked boxes stand for is only tested.
- A plan is never worse than doing nothing: it wins a booking, strands less money, or changes nothing.
  Without "Also close gaps", a plan that books nobody moves nobody. This check adds up the stranded
  money for itself, and that sum isn't proved to match the one on show.

**Where the proofs stop.** They take each night's season, minimum and price from the code, so they
wouldn't notice a wrong one. They cover the rules, but not which year, filters and choices the page
hands to a rule, or how it shows the answer. Those about saving rest on Stet's model of a page, which
is experimental. Browsers don't lock their storage, so of two tabs that save within a few
milliseconds, one can still lose its change, with no message.

**Only tested:**

- That the search finds space whenever there is any, with the fewest moves, names as few guests as it
  can, and blames closures only when nothing else would help. Verdicts are compared with trying every
  arrangement, on 9,000 small, crowded calendars that take in every room type and season, both ends
  of the year, and minimums from one to seven nights.
- That a swap is found whenever "How it counts" allows one, that it's the smallest, and which booking
  left each gap, and so the choice between the other two causes. These are compared with a slow model,
  on 500 such calendars and a made-up year.
- That no allowed plan is better than the one shown. Plans are compared with trying every plan, on
  2,000 such calendars, with and without "Also close gaps". The first year's have the owner's figures.
- That an inquiry's own box leaves it out or puts it back, and that its tick outlasts bookings, kept
  plans, Undo and Redo, on drawn steps. Also how many are left out of those that are alike.
- That a kept plan gives the figures that were shown, when a plan is withdrawn and its choices reset,
  its download, which periods are too crowded, and that far-off arrivals add little to the search.
- Each night's season, weekday, minimum and price, against its date.
- Which nights and inquiries the filters pick, a chart's sums while its own bars are picked, and
  that whatever is selected is in rooms that the calendar draws.
- Reading and writing CSV: that a file is taken whole or not at all, and that a download opens as the
  same year with the same minimums. Dates are tried on every day of the year in each form, and
  compared with a slow model on 3,000 small files.
- That changing a stay's nights gives the same year as a file with that number, and is refused just
  when that file is, on 2,000 small calendars. Also that a row's button asks about its own stay, and
  that the same number is no step of Undo.
- That either question closes when the year changes, what it says, and that Undo lasts as long as
  "Replace this year?" promises.
- That no tab saves over work that it hasn't shown, even after a failed save, and that no other
  change is lost. Saving, Undo and Redo are compared with a slow model, on drawn steps in which the
  storage fills up and another tab saves.
- The made-up years.
- Everything that's drawn. Page tests read the figures, lists, blocks and arrows back from
  fortnights that were worked out by hand.

## The code

In site/src, rules/ has the plain functions and their claims, state/ has the vars, and views/ draws
them. Start with rules/calendar.stet, rules/nights.stet and rules/shuffle_search.stet, and for plans with
rules/plan_check.stet. The claims about what the page may save are in app.stet, and the slow models are
in rules/shuffle_search.tests, rules/plan_search.tests, rules/survey.tests, rules/arrivals.tests and
state/ledger.tests.

It uses Stet's look, data table, tabs, dialog, toasts, tooltips, uploads, icons and undo. It leaves
extra/zoomable, since the calendar scrolls one way under fixed room names and its text shouldn't
scale, and extra/panes, since the panels have to stack on a phone and grow with their content. Stet
has no part for charts here, so those are drawn by hand.
