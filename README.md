# Balancing the Radiators

A training exercise for heat pump installers. One bedroom is cold, and turning up the heat pump is
the expensive answer. Set the radiators' valves so that every room gets its share, and the water can
run cooler.

It's a web page with no server, written in Stet. Stet's pages are experimental, and this one has
only been tried in Chromium.

    stet run --watch    # serves the page, and needs Node 22.15 or later
    stet test           # needs Chromium too
    stet prove
    stet release        # writes the site to site/dist
    stet build && slow/link_during_wait.mjs    # races two real windows, for a few minutes

## How to use it

1. Clip your four thermometers to pipes. A small drop across a radiator means a lot of water, and a
   large drop means little.
2. Turn a valve or the heat pump's water, or change an undersized radiator, and let time pass until
   the house has settled.
3. Hand over. The debrief judges each room, shows the lowest water that your valves allow, and marks
   the adjustments that you made too early.

There are three set houses, and then made-up call-outs, each with a number and a link to share. The
foreman gives tips, the survey lists the radiators' sizes, and "Show flows" labels every pipe. Your
work is kept in the browser. The four houses' tabs and their awards all show on a 360 px phone.

## The rules that it keeps

The proofs hold for any house, radiators and settings. Words such as *undersized*, *held back* and
*the expert's water* are defined under "Where the brief was silent" and "Changing a radiator".

**What flows into a junction flows out.**
- Proved: It does so exactly, in whole mL/h. Every room is fed once, the radiators' flows add up to
  the pump's, and each pipe carries just what the radiators beyond it get. "Show flows" is given one
  figure for each pipe, in whole L/h, and those agree within 1 L/h at every junction.
- Only tested: How much the pump sends, and that it divides as the pressures require, so throttling
  one radiator feeds the others.

**Valves move in whole notches, and a closed one passes nothing.**
- Proved: No water goes through a radiator at notch 0. Setting a valve or the dial moves no other
  control, and waiting or clipping moves none.
- By its type: A notch is a whole number from 0 to 8. A saved one is checked when it's read.
- Only tested: That a press moves its valve one notch, and that an open valve passes something.

**Success is judged on settled temperatures.**
- Proved: A house is left cold just when a valve is closed, or a room whose radiator isn't undersized
  settles below its target. Otherwise it's balanced if the water meets the goal, and running hot if
  it doesn't. Waiting changes nothing that's judged. A house that's called settled has just the room
  temperatures that are judged.
- Only tested: That the simulation does come to rest there, and that the goal can be reached.

**An undersized radiator is never blamed on the balancing.**
- Proved: While its valve is open at all, its room is found either warm or undersized. Neither counts
  as a fault or makes it a cold house, whatever the water. No other room is found undersized.
- Only tested: Working out the most that a radiator can give, and that the goal doesn't rely on
  starving a small one.

**Holding its room back costs the star.**
- Proved: The rooms that are found held back are just those that fit the definition below. A job
  earns a star or two just when it's balanced, has no mark, holds no room back and has no wrong
  radiator. Any other balanced job earns the tick, and a worse try doesn't lower an award.
- Only tested: The size of a fair share, and the debrief's sentence with its two temperatures.

**Fitting changes one radiator, and never the goal.**
- Proved: The sizes on offer are just those defined below, and no move fits any other. A fitting
  changes no other radiator, and no valve, dial, thermometer, reading or clock. It's listed and marked
  by the same rule as a turn of a valve. The expert's settings are worked out again, and the goal stays.
- Only tested: The figures in the menu, that the flows stay as they were, and that the picture and the
  survey show what's new.

**A wrong radiator earns no star, and isn't blamed on the balancing.**
- Proved: The radiators that are named are just the wrong ones, in the order of the rooms, each with
  its right size or its original. No job with one earns a star. A starred job earns two just when it
  has replaced an undersized radiator. A room whose new radiator is too small is never found short of
  water. Fitting just the right size, or nothing, is never called wrong.
- Only tested, but in every house: That there's a right size, that two stars can be earned with it,
  and that no house has two undersized radiators.

**When the water and the valves are both wrong, both are named.**
- Proved: Say that the water is below both the expert's and the goal, and a room is cold although its
  radiator is open and big enough. If these valves would warm it at the cooler of those two, just the
  water is blamed. If they wouldn't, the valves are blamed too. With the water at or above the goal,
  no finding says that it's too cool.

**The foreman's tips lead to a fair balance.**
- Proved: He says to hand over just when the house is settled and balanced, with no room held back
  and no wrong radiator. In a settled house that has a wrong one, he names the first. Otherwise, while
  a room is held back, or its valves and water are both blamed, he only says to wait, measure or turn
  a valve.
- Only tested: That he always has a tip, which valve he picks, and that following him gets there from
  any settings and radiators.

**The debrief has the lowest water that the valves allow.**
- Proved: That water warms every room whose radiator isn't undersized, and nothing cooler on the dial
  does. There's none just when a valve is closed, or nothing on the dial does. The verdict agrees:
  cooler water leaves the house cold, and that water doesn't.
- Only tested: That all hotter water warms those rooms too.

**Early adjustments are marked.**
- Proved: A new adjustment is marked just when the house hasn't settled. Within a job, a mark goes
  only if its adjustment is taken back, before any time passes and before a hand-over. After a
  hand-over, the next click is a new adjustment, and the earlier ones can't change. A wait settles the
  house just when every room and pipe gets within 0.05° of where it's heading.
- Only tested: How the temperatures move from step to step, and that any turn of a valve unsettles a
  settled house. That opening the debrief records the hand-over, and that this outlasts a reload or a
  visit to another house, and reaches a second tab.

**Work isn't lost by accident.**
- Proved: "Start over" needs a yes, and keeps the award. "New house" and a link need a yes too, unless
  the page has checked that no work or award would go, and they never touch a set house's. A move, a
  hand-over or starting over changes no other house's work or award.
- Only tested: That nothing else loses work, such as a move or a hand-over in the same house, a visit
  to another, or a reload. That the page checks and asks about the right house, and withdraws the
  question if another tab changes anything but the time.

**A link names one house, and carries nothing but its number.**
- Proved: A link adds just `?call-out=` and the number to an address. Once a link's number has been
  picked out, it's accepted just when it's plain digits that make 1 to 9999. Going to a call-out keeps
  its work and award if it's the one that the trainee had, and otherwise starts with none. "New house"
  goes to the next number.
- Only tested: That the address is the page's own, with nothing after it. Picking the number out of a
  link, and that the page then goes to that call-out, and does so only once. That a number gives the
  same house in a new browser. Copying, where a stand-in plays the browser that refuses. That a link
  opens its call-out, asks first or says why it didn't, whatever another tab's clock is doing.

**The number is that of the house on screen.**
- Proved: In the saved work, only a call-out has a number, and its house is made from that number.
- Only tested: That the screen keeps up with the saved work, so that the card, its link and the picture
  agree, even after a change in another tab.

**Time that passes in one house never counts in another.**
- Proved: Once a step of the clock is saved, it and the time before it count only in the house that it
  was saved for, and only until that work is next changed. They change no other house's work, and no
  award. Work that has no such time, like all that was saved under older rules, opens just as it is.
- Only tested: That the page saves each step for the house on screen, counts it once, and notes each
  change of the work. That no step undoes a link or any other change in another window.

### Where the proofs stop

- They take the physics as it comes. Where a room settles (`Room.settled_air`), what a radiator can
  give (`Room.most_watts`), its fair share (`Room.fair_share`) and rounding to a tenth of a degree
  (`tenths`) are only tested, and a slip in one would change the claims with the code.
- They take the expert's water as it comes too, and the goal, the right size and the blame for a cold
  room all rest on it. It's proved that with that water, the expert's valves warm every room whose
  radiator isn't undersized. That no valves could give every room its share with cooler water is only
  tested. Every setting is tried in the cottage and two small flats, and every open one for the right
  size in two call-outs. Elsewhere, only valves up to a notch wider than the expert's are tried.
- They cover calls that return. It isn't proved that the page never panics, and some indexes and
  ranges are checked at run time.
- No claim says what a view draws, or which house and settings it passes to the rules. Page tests
  read that back. Saving, making up the call-outs and the electricity figures are only tested too.

The tests of pressures and settling draw from all three set houses and the call-outs, with any
settings.

## Where the brief was silent

- **Undersized** means that the radiator can't cover its room's loss even with 45° water from end to
  end. Closing its valve completely still fails the job, as "Left shut off".
- **Warm** means at or above the room's target, read to a tenth of a degree. A hot room doesn't fail
  a job.
- **The expert's water** is the coolest at which every room can have its share. **The goal** is one
  degree above that, with the radiators as found. An undersized radiator's **fair share** is the flow
  that would carry its most watts with a drop of 8°.
- **Held back** means that a room's radiator is undersized, its valve is open, it settles below its
  target, and it would settle more than 0.5° warmer on its fair share of the same water. Both
  temperatures are read to a tenth first. The top of the debrief gives them, whatever the outcome,
  and doesn't say who set the valves, since some call-outs begin that way. It costs the star, and
  changes no outcome, finding, lowest water, goal or tick. While a room is held back, the electricity
  for "Your valves" is followed by "with a room held back".
- **"Water too cool"** goes by the expert's water or the goal, whichever is cooler. It's only found if
  the water is below that, and these valves would warm the room at it. If they wouldn't, the room is
  "Short of water, and water too cool", and counts as one cold room.
- **The foreman puts the valves before the water** while a room has that finding or is held back. He
  says to wait, to measure and to change a wrong radiator as usual, and otherwise gives a valve tip,
  and none about the water or handing over.
- **Settled** means that every room and pipe is within 0.05° of where it's heading. That's looked at
  after each five minutes, so even the smallest change needs a wait, unless it's undone at once. An
  installer can't know that a change was small until he has waited.
- **One adjustment** is a run of clicks on one control with no time between them. Going on to a second
  valve without waiting is too early. That costs the star, and not the job.
- **Handing over ends an adjustment,** though it isn't one, and passes no time. The next click begins
  a new one, which is marked just when the house hasn't settled, even if it puts the control back.
  Once a debrief has listed an adjustment, nothing but discarding the job changes it or its mark.
- **Work that was saved under older rules** opens with the adjustments, marks and awards that it had.
- **The physics is simplified.** It's always -3° outside, pipes lose no heat, the pump has one speed,
  and rooms settle faster than real ones. A room trades heat with a house that's taken to be at that
  room's target, and not with its real neighbors. Don't size a real system by it.

## Changing a radiator

- **A room is offered** its original, and each size from 1000 W to 8000 W, in steps of 500 W, that's
  bigger than the original and wouldn't be undersized there. The list has the room's loss, and the
  most that each size can give with water at the goal. It says that a radiator gives less in use, and
  recommends none.
- **Fitting takes no time,** and leaves the valves, flows, thermometers and readings alone. It's an
  adjustment, which is marked, continued, taken back and saved as a valve's is. Starting over restores
  the originals.
- **The goal never moves.** All else is worked out for the radiators as they stand, including what's
  undersized, the lowest water, and the expert's valves and water.
- **The right size** for an undersized radiator's room is the smallest new one on offer with which
  some setting of the valves meets the goal, with the other radiators as found.
- **A wrong radiator** is named at the top of the debrief, whatever the outcome. Only what's on the
  wall at the hand-over counts.
  - It's **too small** if it replaced an undersized one, and no setting of the valves can now meet the
    goal. If its room is cold with the valve open, that's "New radiator too small", which counts as a
    cold room and fails the job.
  - It's **too big** if it replaced an undersized one, and is more than 1000 W over the right size.
  - It's **needless** if the original wasn't undersized. Like one that's too big, it costs the star,
    and changes no outcome or tick.
- **Two stars** go to a job that earns the star and has replaced an undersized radiator. The job card
  has the same words in every house.
- **The foreman,** once the house has settled, deals with a wrong radiator before any valve, water or
  hand-over, taking rooms in the debrief's order. He names the right size, or says to put the original
  back.
- **Where the ticket was silent:** Choosing the radiator that's already there is no adjustment. Behind
  a closed valve, a fitting changes no temperature, so a settled house stays settled. Needless
  radiators can free enough water for one that's under the right size, which then isn't too small
  until they've gone.

These must always hold:
- In every house with an undersized radiator, there's a right size, and two stars can be earned. No
  job with a wrong radiator earns any star.
- An original undersized radiator whose valve is open never fails a job. A room whose radiator is
  undersized or too small is never found short of water.
- From any settings and radiators, following the foreman ends in a balanced job with no room held back
  and no wrong radiator.

## A call-out's link

- **A call-out's job card** begins with its number, and has "Copy link". That copies the page's full
  address, ending as in `?call-out=37`, and says "Link copied." If the browser won't copy, the link is
  shown as text. Either goes when the house changes. A set house has no number and no link.
- **Opening a link** goes to that call-out, in the Call-out tab. If it's the one that the trainee has,
  he carries on where he was. "New house" goes on to the next number, and from 9999 to 1.
- **It asks first if it would discard anything.** The page keeps one call-out, so a link to another
  replaces it. If the one that he has holds work or an award, he's asked, and the question names both
  numbers. After a no, the page is as it would have been without the link. The ticket has no such
  question, but work mustn't be lost by accident.
- **If its question is withdrawn,** the page says that the call-out wasn't opened, and to open the link
  again, until he reloads or the house next changes. It says nothing if the other tab's change has put
  him in that call-out, or after "Cancel".
- **A link acts once,** whatever comes of it. It's taken out of the address at once, so a reload shows
  the house that was on screen.
- **A bad link** has anything after `call-out=` but plain digits that make a number from 1 to 9999.
  Leading zeros are allowed. The page opens as it would have without the link, and says that there's
  no such call-out, until he reloads or changes house.
- **Where the ticket was silent:** The address is read as addresses usually are. The number ends at an
  `&` or a `#`, so what a mail program adds there doesn't spoil a link. `%33` is a 3, and of two
  `call-out`s the first counts.

These must always hold:
- A link names the same house for everyone, and carries nothing but its number.
- The number on the job card, and in its link, is that of the house on screen.
- A link opens its call-out, asks first, or says why it didn't, whatever another tab's clock is doing.
- Time that passes in one house never counts in another.

## Several tabs

- **Every tab shows the same work.** Time passing in one, or any other change, stops the others' clocks
  and closes their debriefs.
- **Time passing withdraws no question** in another tab, whether it's a link's, or that of "Start over"
  or "New house". Any other change does.
- **A running clock can't undo a change.** Its time is saved apart from the work, until the next change
  takes it in. A step that crosses with another tab's change is dropped.
- **A press acts only on the work that it was meant for.** If another tab has just changed that, the
  press does nothing, and the page shows the change.

## Limits

- **A starred job can beat the expert's water.** The expert gives an undersized radiator its whole fair
  share, while a trainee is forgiven 0.5°.
- **Saved work that can't be read opens as a new page,** with no work or awards.
- **The page has to be served from the top of its site.** From a folder, it's blank.
- **A browser has no lock on its storage.** If two tabs each make a change within a few milliseconds,
  such as a link in one and a turn of a valve in the other, one may be lost with no word. Time passing
  isn't such a change.
- **Once the browser's storage is full,** the page says so and carries on. A reload then loses what
  couldn't be saved, and may lose the time that had passed just before it.

## The code

In site/src, rules/ has the physics and the judging, with no vars or views. session.stet has the
state, and scene/, charts/ and debrief/ draw it. Every change to the work goes through `save` in
session.stet, and the clock never does. In rules/, conservation.stet and plumbing.stet hold only
proofs.

The page uses Stet's look, icons, tabs, dialogs, menus and extra/data_table. The charts are drawn by
hand, since this copy of Stet has no part for them. It leaves out toasts and tooltips, because a tip
has to stay in view and work on a touch screen, and shortcuts, because nearly every action belongs to
one room's own buttons. Nor are the words about a link toasts, since they have to stay until the house
changes, and then go.
