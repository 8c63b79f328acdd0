# Reviews

## 9 January 2027, of 536dc05

I found no wrong figure, unfair move or panic. There are two small bugs, each an answer that
README.md rules out.

**Tried,** on the built site in Chromium:

- About 500 random steps in four made-up years, with a second tab open: changes of nights, bookings,
  swaps, kept plans, minimums, filters, Undo and Redo. After each, both tabs' money and counts matched
  a model written apart from the code, and no guest was wronged by a move.
- Files with 32 odd names, downloaded and opened again; other separators; repeated rows; a file cut
  short; 1,000 inquiries; and a year of 1,635 gaps.
- Huge and odd numbers of nights, double clicks, Escape, a toast's Undo under a question, dates typed
  a digit at a time, two tabs saving at once, and phone screens.

### Bugs

1. **A few dozen inquiries are "too crowded" to plan.**
   - Input: a file with the 26 rows `refused,G,garden,2026-06-01,N,phone,` for N from 4 to 29, and
     `stay,Zed,fern,2026-12-01,3,phone,no`. Press "Find the best plan" for the whole year.
   - Right answer: a plan that books the four longest and wins €14,765. README.md says "It takes
     hundreds of overlapping inquiries" to reach the limit, and Zed arrives five months after the
     last of them would leave.
   - What it did: "This period is too crowded to search", after two seconds. Without Zed, or with
     "To" at 30 November, it finds that plan in 40 ms.
   - Ordinary lengths do it too. A file of only 80 garden inquiries, where number n (from 0) arrives
     n mod 31 days after 1 July for 4 + n mod 11 nights, is too crowded. The first 70 get a plan.
2. **A file that differs only in a closure's nights doesn't reset a plan's choices in another tab, or
   on Undo.**
   - Input: two tabs show the file below. In the second, set "From" to 1 July, untick "Also close
     gaps", find the plan and untick Di. In the first, open the same file with 3 nights for Roof, and
     press "Replace".

         kind,name,room,arrival,nights,source,chose_room
         closed,Roof,belfry,2026-07-01,31,,
         stay,Ada,hayloft,2026-07-02,4,phone,yes
         refused,Di,loft,2026-07-06,4,website,

   - Right answer: the second tab's choices are reset. README.md says "A file with other nights is
     another year, even if nothing else in it differs", and they are reset if Ada's nights differ.
   - What it did: the second tab kept 1 July, the unticked box, and Di under "Left out". A "From"
     that was then set in the first tab also outlasted the Undo of "Replace".

### For the owner to decide

I saw each of these. None breaks a written rule.

- **A replaced year can be lost without a reload.** The question says "Undo can bring them back, but
  not after a reload". Any change in another tab also ends Undo, and Undo keeps only 100 steps.
  Neither the page nor README.md says so.
- **A file that's cut off at the end of a row opens as a whole year.** The first 200 lines of the
  first year's download give 199 stays, no inquiries and €9,215. The question counts what would go,
  but not what would come.
- **Of two files that are dropped together, only the last is opened,** and nothing says so.
- **Of two tabs that save at once, one loses its change with no message,** as README.md warns. That
  happened at 5 ms apart or less, and not at 10 ms or more, so a person is unlikely to meet it.
- **Unticking an inquiry sends the plan's list back to its top,** and takes the focus out of it. The
  first year's list has 126 steps.
- **On a 320-pixel touch screen,** "Show the biggest missed booking" sticks 10 pixels out of its panel.
