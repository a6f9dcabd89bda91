# Balancing the Radiators

This is a training exercise for heat pump installers. One bedroom is cold, and turning up the heat
pump is the expensive answer. You set the radiators' valves in a simulated house, so that every room
gets its share and the water can run cooler.

## Running it

It's a web page with no server, written in Stet. Stet's pages are experimental, and this one has only
been tried in Chromium. With Stet and Node 22.15 or later installed, run this, and open the address
that it prints.

    stet run --watch

To publish the page, run `stet release`, which writes it to site/dist.

## Doing a job

Read the job card, which has the customer's complaint and your goal. Then clip your four thermometers
to pipes. A small drop across a radiator means a lot of water, and a large drop means little. Turn a
valve or the heat pump's water, or change a radiator that's too small, and let time pass until the
house has settled. When every room is warm, hand over, and the debrief tells you how you did.

Try it at Wren Cottage, where the page first opens with a cold bedroom.

1. Close the bathroom's valve to 2, and press "Until settled".
2. Close the living room's valve to 5, and press "Until settled".
3. Cool the water to 41°, and press "Until settled". The clock shows 7 h 20 min, and the living room,
   kitchen, bathroom and bedroom read 21.5°, 22.1°, 22.5° and 19.0°.
4. Press "Hand over". The job is "Balanced", with a star. "Your valves" allow water at 41°, and use
   22.2 kWh a day. "All valves wide open" would need 50°, and 33.2 kWh a day.

After the three set houses come made-up call-outs, each with a number and a link to share. The foreman
gives tips, the survey lists the radiators' sizes, and "Show flows" labels every pipe. Your work is
kept in the browser.

## The words that the rules use

- A room is **warm** at or above its target, read to a tenth of a degree. A hot room doesn't fail
  a job.
- A house is **settled** when every room and pipe is within 0.05° of where it's heading. That's looked
  at after each five minutes, so even the smallest change needs a wait, unless it's undone at once.
- An **adjustment** is a run of clicks on one valve, the water's dial or one room's radiator, with no
  time or hand-over between them.
- A radiator is **undersized** if it can't cover its room's loss with 45° water from end to end. Its
  **fair share** is the flow that would carry its most watts with a drop of 8°.
- Its room is **held back** if the valve is open, the room settles cold, and it would read more than
  0.5° warmer on its fair share of the same water. Both temperatures are read to a tenth first.
- **The expert's water** is the coolest at which some valves give every room its share. **The goal** is
  one degree above that, with the radiators as found. All else goes by the radiators as they stand.
- A room is **offered** its original radiator, and each size from 1000 W to 8000 W, in steps of 500 W,
  that's bigger than the original and wouldn't be undersized there.
- **The right size** for an undersized radiator's room is the smallest new one on offer with which some
  valves meet the goal, with the other radiators as found.
- A new radiator is **wrong** if it's one of these. Only what's on the wall at the hand-over counts.
  - It's **too small** if it replaced an undersized one, and no valves can now meet the goal. Needless
    ones can free enough water for it, and then it isn't too small until they've gone.
  - It's **too big** if it replaced an undersized one, and is more than 1000 W over the right size.
  - It's **needless** if the original wasn't undersized.

## What is proved, and what is only tested

Each rule in bold must always hold. The proofs cover any house, radiators and settings.

**What flows into a junction flows out.**
- Proved: It does so exactly, in whole mL/h. Every room is fed once, and each pipe, from the pump on,
  carries just what the radiators beyond it get. "Show flows" is given one figure for each pipe, in
  whole L/h, and those agree within 1 L/h at every junction.
- Only tested: How much the pump sends, and that it divides as the pressures require, so throttling
  one radiator feeds the others.

**Valves move in whole notches, and a closed one passes nothing.**
- Proved: No water goes through a radiator at notch 0. Setting a valve or the dial moves no other
  control, and waiting or clipping moves none. By its type, a notch is a whole number from 0 to 8,
  and a saved one is checked when it's read.
- Only tested: That a press moves its valve one notch, and that an open valve passes something.

**Success is judged on settled temperatures.**
- Proved: A house is left cold just when a valve is closed, or a room whose radiator isn't undersized
  settles cold. Otherwise it's balanced if the water meets the goal, and running hot if it doesn't.
  Waiting changes nothing that's judged, and a settled house has just the temperatures that are.
- Only tested: That the simulation does come to rest there, and that the goal can be reached.

**Each room's finding names the right cause, and an undersized radiator is never blamed on the
balancing.**
- Proved: A room whose valve is closed is "Left shut off". Any other cold room gets the first of these
  that fits.
  1. Its radiator is undersized, which is no fault.
  2. Its new radiator is too small.
  3. It's short of water, if the water is as hot as the expert's or the goal, whichever is cooler.
  4. The water is too cool, if these valves would warm it at the cooler of those two.
  5. It's both short of water and too cool.
- Only tested: That the goal doesn't rely on starving an undersized radiator.

**The debrief has the lowest water that the valves allow.**
- Proved: That water warms every room whose radiator isn't undersized, and nothing cooler on the dial
  does. There's none just when a valve is closed, or nothing on the dial does. The verdict agrees, at
  that water and below it.
- Only tested: That all hotter water warms those rooms too.

**Early adjustments are marked.**
- Proved: A new adjustment is marked just when the house hasn't settled, and a wait settles it just as
  defined above. Within a job, a mark goes only if its adjustment is taken back, before any time passes
  and before a hand-over. A hand-over passes no time and is no adjustment. The next click begins a new
  one, even if it puts the control back, and the earlier ones can't change.
- Only tested: How the temperatures move from step to step, and that any turn of a valve unsettles a
  settled house. That opening the debrief records the hand-over, and that this outlasts a reload or a
  visit to another house, and reaches a second tab.

**A star takes patience, fairness and no wrong radiator.**
- Proved: A balanced job earns a star just when it has no mark, no room held back and no wrong
  radiator, and two stars if it has also replaced an undersized one. Any other balanced job earns the
  tick, and a worse try doesn't lower an award. The rooms that are found held back are just those that
  are. So are the wrong radiators, in the order of the rooms, each with its right size or its original.
  Fitting just the right size, or nothing, is never called wrong.
- Only tested, but in every house: That no house has two undersized radiators. That where there's one,
  there's a right size, and two stars can be earned with it.

**Fitting changes one radiator, and never the goal.**
- Proved: The sizes on offer are just those defined above, and no move fits any other. A fitting
  changes no other radiator, and no valve, dial, thermometer, reading or clock. It's listed and marked
  as a turn of a valve is, and the expert's valves and water are worked out again.
- Only tested: That the flows stay as they were, and that the picture and the survey show what's new.

**From any settings and radiators, following the foreman ends in a balanced job, with no room held
back and no wrong radiator.**
- Proved: He says to hand over just when the house is settled and the job is like that. In a settled
  house with a wrong radiator, he names the first, and what belongs there. Otherwise, while a room is
  held back, or is both short of water and too cool, he only says to wait, measure or turn a valve.
- Only tested: That he always has a tip, which valve he picks, and that following him gets there.

**Work isn't lost by accident.**
- Proved: "Start over" needs a yes, and keeps the award. "New house" and a link need a yes too, unless
  the page has checked that no work or award would go, and they never touch a set house's. A move, a
  hand-over or starting over changes no other house's work or award.
- Only tested: That nothing else loses work, such as a move or a hand-over in the same house, a visit
  to another, or a reload. That the page checks and asks about the right house.

**A link names the same house for everyone, and carries nothing but its number. It opens its call-out,
asks first, or says why it didn't, whatever another tab's clock is doing.**
- Proved: A link adds just `?call-out=` and the number to an address. Once its number has been picked
  out, that's accepted just when it's plain digits that make 1 to 9999, with any leading zeros. Going
  to a call-out keeps its work and award if it's the one that you had, and otherwise starts with none,
  since only one is kept. The next call-out has the next number, and 1 follows 9999.
- Only tested: That the address is the page's own, with nothing after it. Picking the number out, and
  all that the page then does. That a number gives the same house in a new browser, and that "New
  house" opens the next. Copying, where a stand-in plays the browser that refuses.

**The number on the job card, and in its link, is that of the house on screen.**
- Proved: In the saved work, only a call-out has a number, and its house is made from that number.
- Only tested: That the screen keeps up with the saved work, even after a change in another tab.

**Time that passes in one house never counts in another.**
- Proved: A saved step of the clock, and the time before it, count only in the house that it was saved
  for, and only until that work is next changed. They change no other house's work, and no award. Work
  that has no such time opens just as it is.
- Only tested: That the page saves each step for the house on screen, counts it once, and takes it into
  the next change. That a step which crosses with another tab's change is dropped, and never undoes it.

### Where the proofs stop

- They take the physics as it comes. Where a room settles (`Room.settled_air`), what a radiator can
  give (`Room.most_watts`), its fair share (`Room.fair_share`) and rounding to a tenth of a degree
  (`tenths`) are only tested, and a slip in one would change the claims with the code. The tests of
  pressures and settling draw from all the houses, with any settings.
- They take the expert's water as it comes too, and the goal, the right size and the findings rest on
  it. It's proved that with that water, the expert's valves warm every room whose radiator isn't
  undersized. That no valves could do with cooler water is only tested. Every setting is tried in the
  cottage and two small flats, and every open one for the right size in two call-outs. Elsewhere, only
  valves up to a notch wider than the expert's are tried.
- They cover calls that return. It isn't proved that the page never panics, and some indexes and
  ranges are checked at run time.
- No claim says what a view draws, or which house and settings it passes to the rules. Page tests read
  that back. Saving, making up the call-outs, the electricity figures and the rules in the next section
  are only tested too.

## The other rules

**The debrief**
- Its top names each wrong radiator, whatever the outcome. It also gives both temperatures of a
  held-back room, and doesn't say who set the valves, since some call-outs begin that way.
- While a room is held back, the electricity for "Your valves" is followed by "with a room held back".
- A room that's both short of water and too cool counts as one cold room, and so does one whose new
  radiator is too small.

**Changing a radiator**
- The list of sizes has the room's loss, and the most that each can give with water at the goal. It
  says that a radiator gives less in use, and recommends none.
- Choosing the radiator that's already there is no adjustment. Behind a closed valve, a fitting changes
  no temperature, so a settled house stays settled. Starting over restores the originals.
- The job card's words about two stars are the same in every house.

**Links**
- A call-out's job card begins with its number. "Copy link" copies the page's full address, ending as
  in `?call-out=37`, and says "Link copied." If the browser won't copy, the link is shown as text.
  Either goes when the house changes. A set house has no link.
- A link is read as addresses usually are. The number ends at an `&` or a `#`, `%33` is a 3, and of two
  `call-out`s the first counts.
- A link opens in the Call-out tab, and acts once, whatever comes of it. It's taken out of the address
  at once, so a reload shows the house that was on screen.
- A link's question names both numbers. After a no, or a bad link, the page is as it would have been
  without the link.
- After a bad link, the page says that there's no such call-out. If another tab withdraws a link's
  question, the page says to open the link again, unless that tab has put you in its call-out. Either
  message stays until a reload or the next change of house.

**Saved work and several tabs**
- Work that was saved under older rules opens with the adjustments, marks and awards that it had.
- Every tab shows the same work. Time passing in one, or any other change, stops the others' clocks and
  closes their debriefs.
- Any change but time passing also withdraws another tab's question, whichever of the three it is.
- A press acts only on the work that it was meant for. If another tab has just changed that, the press
  does nothing, and the page shows the change.

**Phones**
- The four houses' tabs and their awards all show on a screen that's 360 px wide.

## Limits

- **The physics is simplified.** It's always -3° outside, pipes lose no heat, the pump has one speed,
  and rooms settle faster than real ones. A room trades heat with a house that's taken to be at that
  room's target, and not with its real neighbors. Don't size a real system by it.
- **A starred job can beat the expert's water.** The expert gives an undersized radiator its whole fair
  share, while you're forgiven 0.5°.
- **Saved work that can't be read opens as a new page,** with no work or awards.
- **The page has to be served from the top of its site.** From a folder, it's blank.
- **A browser has no lock on its storage.** If two tabs each make a change within a few milliseconds,
  one may be lost with no word. Time passing isn't such a change.
- **Once the browser's storage is full,** the page says so and carries on. A reload then loses what
  couldn't be saved, and may lose the time that had passed just before it.

## The code

    stet test     # needs Chromium
    stet prove
    stet build && slow/link_during_wait.mjs    # races two real windows, for a few minutes

The program is in site/src.

- **rules/** has the physics, with no vars or views, and **rules/judging/** has the verdict and the
  awards. To learn what earns a star, start at awards.stet there.
- **session/** has the page's state. Start at store.stet, whose `save` takes every change to the work.
- **scene/, charts/ and debrief/** draw it.

A `spec fn` is what the claims mean. No code calls one, so don't merge it with the code that it checks.
`is_warm_spec` checks `is_warm`, and so on for each name that ends that way. conservation.stet and
plumbing.stet hold only proofs. The page tests press buttons through steps.tests, and start from saved
work through saves.tests.

The page uses Stet's look, icons, tabs, dialogs, menus and extra/data_table. The charts are drawn by
hand, since this copy of Stet has no part for them. It leaves out toasts and tooltips, because tips and
the words about a link have to stay in view and work on a touch screen. It leaves out shortcuts,
because nearly every action belongs to one room's own buttons.
