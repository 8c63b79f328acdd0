# Nights Stranded Between Guests

A dashboard for a made-up guesthouse of nine rooms, looking back on 2026. It finds the gaps between
guests that were too short to sell, says what each came from, and shows whether a refused inquiry
could have been taken by shifting other guests among equivalent rooms.

- **Pick a bar or a cause** to filter the stranded money and the room calendar.
- **Select a refused inquiry or a gap** to see the moves drawn on the calendar, before and after.
  You can keep a shuffle, and undo it.
- **Try another minimum stay** for any season, on the same bookings.
- **Data** makes up another year, or downloads this one as CSV for you to change and open again.

It has no server, and keeps your changes in the browser. It's written in Stet, whose pages are
experimental, and it has only been tried in Chromium.

    stet run --watch    # serves it at http://127.0.0.1:8080
    stet test           # runs the tests, which need Chromium
    stet prove          # proves the claims
    stet release        # writes the site to site/dist

## How it counts

The brief leaves these open, so they're this page's own choices.

- **An empty night is stranded** if no stay that meets the minimum could take it in. The minimum is
  the one for the season of arrival, so where it falls, only the start of a gap may be stranded.
  Empty nights that reach either end of the year count as open.
- **Stranded money** is the list price of those nights, which is the most that they could have earned.
- **Each gap has one cause,** the first of these that fits:
  1. *Room assignment,* if moving a guest beside it to an equivalent room, and swapping back whoever
     is in the way, closes it in six moves or fewer, and leaves at least that gap's length fewer
     nights stranded. Swaps among three rooms aren't tried, so more gaps may be avoidable than it says.
  2. *Booking source,* if it's a single night, and the later booked of the stays on either side came
     from an agency or a tour operator.
  3. *Minimum stay,* otherwise.
- **The source chart** puts every gap under the source of that later booking, whatever its cause.
- **Shuffles use hindsight.** They keep every stay of the year, even one booked after the inquiry.
  Each inquiry and each gap is judged alone, so keeping one shuffle can rule out another.
- **Filters.** The money follows every pick. The calendar hides other room types and dims the rest,
  and its counts follow season, weekday and room type. Inquiries follow room type and season of
  arrival. A gap is listed, at its whole worth, if any of its nights is in view.
- **A CSV file** has to use this house's rooms and year, with at most 1,000 refused inquiries. It's
  taken whole or not at all, and doesn't hold the minimum stays.

## The rules that it keeps

**Proved,** for every calendar:

- No room is ever double-booked, or sold while it's closed. Saved data is checked for this as it's read.
- A proposed shuffle never splits a stay, changes its dates or its type of room, or moves a guest who
  chose their room. It makes the moves that it lists and no others. The searches aren't proved: each
  of their answers is checked on every call, and it's that check that's proved.
- A shuffle for an inquiry leaves a room of the wanted type free for the whole stay, and a swap for
  a gap leaves none of the gap's nights stranded in that room. These are checked on every call too.
- Every room-night is exactly one of sold, closed, stranded or open for sale, as defined above. No
  night that a guest could have booked is called stranded, and the four counts add up to the whole.
- A room's gaps cover its stranded nights and no others, and never overlap.
- An inquiry is called too short just when it's under the minimum, and full only for nights on which
  no room of its type was free.

**Only tested:**

- That the search finds space whenever there is any, with the fewest moves. It's compared with trying
  every arrangement, on 1,000 small, crowded calendars.
- Which season a night is in, its price, each gap's cause, the filters and the sums in the charts.
- The made-up years, reading and writing CSV, saving and undo.
- Everything that's drawn. Page tests read the figures, lists, blocks and arrows back from a
  fortnight that was worked out by hand.

## The code

In site/src, rules/ has the plain functions and their claims, state/ has the vars, and views/ draws
them. Start with rules/calendar.stet, rules/nights.stet and rules/search.stet.

It uses Stet's look, data table, tabs, dialog, toasts, tooltips, uploads, icons and undo. It leaves
extra/zoomable, since the calendar scrolls one way under fixed room names and its text shouldn't
scale, and extra/panes, since the panels have to stack on a phone and grow with their content. Stet
has no part for charts here, so those are drawn by hand.
