# Nights Stranded Between Guests

A small guesthouse turns away weeklong visitors while single nights sit empty all over its calendar.
This page looks back on 2026 in such a house. It finds the gaps between guests that were too short
to sell, says what each one cost and came from, and shows whether a refused inquiry could have been
taken by moving other guests among equivalent rooms.

It opens with a made-up year, and you can give it your own as a CSV file. It has no server, and
keeps your changes in the browser. It's written in Stet, whose pages are experimental, and it has
only been tried in Chromium.

## Using it

Run `stet run --watch` in this folder, and open http://127.0.0.1:8080.

### An example

Save this as week.csv:

    kind,name,room,arrival,nights,source,chose_room
    stay,Ada,hayloft,2026-07-06,4,phone,yes
    stay,Ben,hayloft,2026-07-12,4,agency,no
    stay,Cy,belfry,2026-07-08,4,phone,yes
    refused,Di,loft,2026-07-10,7,website,

1. Press "Data" and then "Open or drop a CSV", and choose the file. Press "Replace" if you're asked.
2. The page shows €410 stranded, on 2 nights in 1 gap, all under "Room assignments". Those are the
   nights between Ada and Ben, which are too few for summer's minimum of four.
3. Under "Refused inquiries", Di is worth €1,360 and is marked "Shuffle fits". Select her, and the
   page lists and draws one move, "Ben Hayloft → Belfry". "After" previews the result.
4. Press "Book Di in", which leaves €0 stranded. "Undo" takes that back.

A *shuffle* like this makes space for one inquiry, and a *swap* closes one of the gaps in the Gaps
tab. A *plan* does both for a whole period at once. To get one, press "Find the best plan" in the
Plan tab, and then download it or keep it.

You can also pick any bar or cause to filter the page, try another minimum stay for a season, or
find a guest in the Stays tab and change their nights. "Data" downloads the year on show, makes up
another, or starts over.

### Writing your own file

A file is UTF-8 text with a header that names these seven columns, in any order. Each row below it
is one of four kinds, and leaves the cells that it doesn't need empty.

| kind | name | room | arrival | nights | source | chose_room |
|-|-|-|-|-|-|-|
| `stay` | the guest | a room | the first night | 1 or more | a source | `yes` or `no` |
| `refused` | who asked | a type of room | the first night | 1 or more | a source | |
| `closed` | the reason | a room | the first night | 1 or more | | |
| `minimum` | a season | | | 1 to 7 | | |

A source is `phone`, `website`, `agency` or `tour`. A guest whose chose_room is `yes` is never
moved, and an empty cell there means `no`. List the stays in the order in which they were booked.
Every night has to be in 2026, and no two stays or closures may have a room on the same night.

The house has these nine rooms, and those of one type are equivalent.

| Type | Shown as | Rooms | Price of a night |
|-|-|-|-|
| `garden` | Garden double | `fern`, `clover`, `heather`, `thyme` | €80 |
| `sea` | Sea view | `tern`, `puffin`, `curlew` | €110 |
| `loft` | Family loft | `hayloft`, `belfry` | €140 |

A Friday or Saturday night costs €15 more, and each night's season adds to its price too. A stay's
minimum is the one for its season of arrival, which a row such as `minimum,summer,,,3,,` changes.

| Season | Months | Added to the price | Usual minimum |
|-|-|-|-|
| `winter` | December to February | €0 | 2 nights |
| `spring` | March to May | €20 | 3 nights |
| `summer` | June to August | €50 | 4 nights |
| `autumn` | September to November | €20 | 2 nights |

## What is proved, and what is only tested

### Proved

These hold for every calendar and any minimum stays.

- No room is ever double-booked, sold while it's closed, or closed twice on one night. Saved data is
  checked for this as it's read.
- Every room-night is exactly one of sold, closed, stranded or open for sale, and the calendar's
  totals count it once, as that. No night that a guest could have booked is called stranded.
- Each stranded night is in just one gap, and no other night is in any. The stranded money counts
  each once, under its gap's cause and source. It equals the gaps' worths added up, and a chart with
  none of its bars picked adds up to the money in view.
- A gap is blamed on room assignment just when a swap was found, and a swap has at most six moves. A
  source is blamed only for one night whose next night is taken, and only for an agency's or a tour
  operator's booking in that room.
- An inquiry is "Too short" just when it's under the minimum. Otherwise it's "Full" just when some
  night had no room of its type, and it fits with no moves if such a room is free for the whole
  stay.
- Keeping a shuffle, a swap or a plan makes the listed moves and no others, and changes no minimum.
  Just the inquiries that it books leave the refused list, and each becomes one stay with its own
  dates and source. A plan's become the latest bookings, in order of arrival.
- A plan's list has just its moves and bookings, in order of arrival. "Would fit alone, but not
  booked" has just the period's inquiries that were judged to fit and aren't in the plan.
- Ticking or unticking an inquiry never changes whether a different one is left out.
- "Change nights" changes nothing but that stay's departure. It refuses a number just when that's
  under 1, runs past 31 December, or adds a night on which the room is sold or closed.
- Apart from Undo, Redo and the Data dialog, the page saves only the shuffle, swap or plan that's on
  show, other minimums, or another departure for the stay that it's asking about. It saves nothing
  until its check for another tab's work has passed, though that check itself is only tested.
- The Data dialog replaces a year only after a yes about that very year, unless it's the untouched
  first one. That only the "Replace" button counts as a yes is only tested.
- If a file keeps to one order of day and month, none of its dates is read in the other. It's
  refused over the order only if all of its dates are real both ways, and one would differ. Reading
  a cell's numbers is only tested.

The proofs take each night's season, minimum and price from the code. They cover the rules, and not
what the page hands to a rule or how it shows the answer. Those about saving rest on Stet's
experimental model of a page.

### Checked on every call

The searches aren't proved. A proved check goes over whatever they find before it's shown, though it
can't tell if they missed something.

- No move splits a stay, changes its dates or its type of room, double-books a room, or moves a
  guest who chose their room.
- A shuffle leaves a room of the wanted type free for the whole stay. Guests who are said to be in
  the way did choose their rooms, and there would be space if just they gave those up.
- A swap leaves none of its gap's nights stranded in that room. The number of nights that it's said
  to free is right for the whole house, and is at least the gap's length.
- A plan touches only those who arrive in the period, and books an inquiry only whole, in its type
  of room, and if it meets its minimum and isn't left out. It's never worse than doing nothing.
  Without "Also close gaps", one that books nobody moves nobody. The check adds up the stranded
  money for itself, and that sum isn't proved to match the one on show.

### Only tested

Slow, plain models check the following.

- The search finds space whenever there is any, with the fewest moves, and names as few guests as it
  can. It's compared with trying every arrangement on 9,000 small calendars.
- The smallest swap is found, and each gap gets the booking beside it and the right cause, on 500
  small calendars and a made-up year.
- No allowed plan is better than the one shown, on 2,000 small calendars.
- "Change nights" gives the same year as a file with that number, on 2,000 small calendars.
- A file's dates are read or refused as described below, on 3,000 small files.
- No tab saves over work that it hasn't shown, and no other change is lost, on random steps in which
  the storage fills up and another tab saves.
- An inquiry's own box leaves it out, and its tick outlasts bookings, Undo and Redo.

Ordinary tests cover the rest. That includes each night's season and price, the filters and the
split among a chart's bars, reading and writing files, the made-up years, the limit on a plan's
search, when a plan is withdrawn or its choices are reset, the two questions, and all that's drawn.

## The rules in detail

### Stranded nights and their causes

An empty night is stranded if no stay that meets the minimum could take it in. So where the minimum
falls, only the start of a gap may be stranded. Empty nights that reach either end of the year count
as open. Stranded money is the nights' list price, which is the most that they could have earned.

Each gap has one cause, which is the first of these that fits.

1. It's a **room assignment** if moving a guest between its room and an equivalent one, and swapping
   back whoever is in the way, closes it in six moves or fewer and frees at least its length in
   nights. Shuffles among three rooms aren't tried.
2. It's a **booking source** if it's a lone empty night, and the later booked of the stays on either
   side came from an agency or a tour operator.
3. Otherwise it's the **minimum stay**.

The source chart puts every gap under the source of that later booking, whatever its cause.

### Shuffles and swaps

Shuffles use hindsight and keep every stay of the year, so even a later booking can make an inquiry
"Full". An inquiry is "Blocked" if only chosen rooms or closures are in its way.

Each inquiry and each gap is judged alone, so keeping one shuffle or swap can rule out another. How
much the swaps free therefore depends on their order. The first year has €15,980 under "Room
assignments", and making the top swap in the Gaps tab until none is left frees €13,765.

### Plans

A plan books inquiries and moves guests among any number of equivalent rooms. It only touches those
who arrive from "From" to "To", both included. It books an inquiry whole, in its type of room, and
only if it meets its minimum and is ticked.

The best plan wins the most at list prices, then leaves the least money stranded in the whole year,
and then moves the fewest guests. Without "Also close gaps", the last two change places. The same
year and choices always give the same plan, whatever the filters.

Its steps are listed and downloaded in order of arrival, with a day's moves before its bookings.
Keeping it is one step of Undo. Its inquiries become the latest bookings, in order of arrival and
then in their old order, and haven't chosen their rooms.

Any change to the year, the minimums or the choices withdraws a plan, even if you change them back.
Selecting an inquiry, a gap or a stay only puts its drawing away, and so does Escape. The Plan tab,
"Show the plan" or a step brings the drawing back.

### A plan's choices

Ticking or unticking an inquiry finds the new plan at once. An unticked one is under "Left out", and
is also listed as fitting alone if it does. It stays unticked even if it's booked and Undo brings it
back. Of inquiries that are alike in every way, only as many are left out as were unticked. Booking
one of them in this tab takes a ticked one if there's any, and Undo brings it back as it was.

The dates, "Also close gaps" and the ticks aren't saved, and are no step of Undo. Replacing the year
always resets them in that tab. Another tab, Undo or Redo resets them only by bringing in another
year, which is one whose stays or inquiries have other names or dates. A file in which a guest has
other nights is another year, but one that differs only in a closure's nights isn't. Nor does
"Change nights" make another year.

### The limit on a plan's search

The search stops after 2,000,000 partial plans, which takes about two seconds and gives the same
answer on any machine. The page then advises a shorter period, and offers no lesser plan.

A made-up year needs under a twentieth of that. A period never reaches the limit if it's five days
or fewer, or has at most 26 inquiries and movable guests. Someone who arrives a week after everyone
else has left adds almost no work. But a few dozen overlapping inquiries can reach the limit if
their rooms are mostly empty. With arrivals all through July, for 4 to 14 nights in garden rooms, 70
get a plan and 80 don't. If most stay for weeks, and others arrive as they leave, 28 can be too
many.

### Filters

The money follows every pick, and a gap is listed at its whole worth if any of its nights is in
view. Inquiries follow the room type and their season of arrival, and stays follow the room type.
The calendar hides other room types and dims the rest, and its counts follow the season, the weekday
and the room type. It ignores the filters while a plan is drawn, and selecting a gap in rooms that
they hide adds those rooms to the picks.

### Changing a stay's nights

"Change nights" moves a stay's departure, as one step of Undo. Any stay may change, even if its
guest chose the room or it goes under its minimum, but no closure may. The number has to be a whole
one from 1 up, with the last night in 2026. Nobody is moved to make space, so if the room is sold or
closed, the message gives the most nights that fit.

The question stays open after a message. "Cancel", Escape or a click outside closes it. So does
saving the same number, which is no step of Undo and leaves a plan on show.

### Replacing the year

"Make up another year", "Start over" and a good file all ask first, unless the year on show is the
first made-up one exactly as it came. The question says how many stays and inquiries would go.
"Download it first" leaves it open, and Escape is "Cancel", which has the focus. Undo takes back
"Replace", but not after a reload, a change in another tab, or 100 more changes.

If another tab or Undo changes the year while this question or "Change nights" is open, the question
closes and nothing is done.

### Reading a file

A file is taken whole or not at all, and a bad one gets its error and no question. A download ends
with the four minimums, from winter to autumn, and opens again as the same year.

A file sets the minimums that it names, in the same step of Undo, and other seasons keep those on
show. Those rows may be anywhere, in upper or lower case, and only their name and nights are read.
A season that's unknown or named twice refuses the file. A made-up year has the usual minimums.

A file may have 1,000 refused inquiries. With a made-up year's stays, those load in about a second
and don't slow a plan. In an artificially packed year they stall the page for 15 to 40 seconds at
each load and each change, and that wait is accepted.

### Dates in a file

Dates are never guessed. The form 2026-07-31 always works, even among other forms, and downloads use
it. A date may also be a day and a month in either order, of one or two digits each, and then 2026
or 26, with slashes, dots or hyphens between.

One order holds for all such dates in a file, and the first of them that's real in only one order
settles it. A date that isn't real in that order refuses the file. If nothing settles it, the first
date that would differ refuses the file, and the error gives both readings. But if a later row isn't
well-formed CSV, that row is named, since it might have settled the order.

### Saving, and other tabs

A change that would erase another tab's unseen work does nothing, and says so. Browsers don't lock
their storage, so of two tabs that save within a few milliseconds, one can still lose its change
with no message.

If a change can't be saved, the page says so. Unsaved changes add up, can be undone, and are saved
with the next change that fits, even if the storage was emptied to make space. But what another tab
saves wins over them. This tab shows it as soon as it hears, or at the latest when you try a change,
and says that its own changes are gone until you dismiss that.

If the saved year can't be read, the page warns of that and opens with the first made-up year. A tab
that's already open keeps its own year and any unsaved changes, though its warning speaks of the
first one. The next change, even "Start over", replaces the saved text and keeps a copy in the
browser's storage under "books.unread".

## Working on the code

    stet test       # runs the tests, which need Chromium
    stet prove      # proves the claims
    stet release    # writes the site to site/dist

In site/src, rules/ has the plain functions and their claims, state/ has the vars, and views/ draws
them. Each file's tests sit beside it, and what they share is in testing/.

| To read about | Open |
|-|-|
| stays, and what a move promises | rules/calendar.stet |
| stranded nights and their causes | rules/nights.stet, rules/gaps.stet and rules/swaps.stet |
| one inquiry's shuffle | rules/inquiries.stet and rules/shuffle_search.stet |
| plans | rules/plan_rules.stet, rules/plan_search.stet and rules/plan_check.stet |
| what counts as another year | rules/years.stet |
| changes and Undo | state/ledger.stet, and the claims in app.stet |
| saving and other tabs | state/store.stet |

The spec functions, the checks on what the searches find and the tests' slow models may look like
copies of the code that they check. Keep them apart from it, so that one slip can't change both.

The page uses Stet's look, data table, tabs, dialog, toasts, tooltips, uploads, icons and undo. It
leaves extra/zoomable, since the calendar scrolls one way under fixed room names and its text
shouldn't scale, and extra/panes, since the panels have to stack on a phone and grow with their
content. Stet has no part for charts here, so those are drawn by hand.
