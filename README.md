# Balancing the Radiators

A training exercise for heat pump installers. One bedroom is cold, and turning up the heat pump is
the expensive answer. Set the radiators' valves so that every room gets its share, and the water can
run cooler.

It's a web page with no server, written in Stet. Stet's pages are experimental, and this one has
only been tried in Chromium.

    stet run --watch    # serves the page, and needs Node 22.15 or later
    stet test           # needs Chromium too
    stet prove
    stet release        # writes the site to site/dist

## How to use it

1. Clip your four thermometers to pipes. A small drop across a radiator means a lot of water, and a
   large drop means little.
2. Turn a valve or the heat pump's water, and let time pass until the house has settled.
3. Hand over. The debrief judges each room, shows the lowest water that your valves allow, and marks
   the adjustments that you made too early.

There are three set houses, and then made-up call-outs. The foreman gives tips, the survey lists the
radiators' sizes, and "Show flows" labels every pipe. Your work is kept in the browser.

## The rules that it keeps

| Rule | Proved | Only tested |
|-|-|-|
| What flows into a junction flows out | It does so exactly, in whole mL/h. Rounded to the whole L/h that the page shows, the figures agree within 1 L/h | That water divides as the pressures require, so throttling one radiator feeds the others |
| Valves move in whole notches, and a closed one passes nothing | A notch is a whole number from 0 to 8, by its type. No water goes through a radiator at notch 0 | That a press moves one notch, and that an open valve passes something |
| Success is judged on settled temperatures | A job succeeds just when the water meets the goal, no valve is closed, and every room settles warm or has an undersized radiator. Waiting changes nothing that's judged | Working out where a room settles, that the simulation ends up there, and that the goal can be reached |
| An undersized radiator is never blamed on the balancing | Its room is never found short of water, and being cold can't fail the job while its valve is open at all | Deciding which radiators are undersized, and that the goal doesn't rely on starving one |
| The debrief has the lowest water that the valves allow | That water warms every room with a big enough radiator, and nothing cooler on the dial does. There's none only if nothing on the dial does | The settled temperatures behind it |
| Early adjustments are marked | A new adjustment is marked just when the house hasn't settled, and later clicks don't change its mark | Deciding when the house has settled |

All that the page draws, saving, the foreman's tips, the call-outs and the electricity figures are
only tested.

## Where the brief was silent

- **Undersized** means that the radiator can't cover its room's loss even with 45° water from end to
  end. Closing its valve completely still fails the job, as "Left shut off". Throttling it hard
  doesn't, so that can beat "an expert's valves", which leave it a fair share.
- **Warm** means at or above the room's target, read to a tenth of a degree. A hot room doesn't fail
  a job.
- **The goal** is one degree above the coolest water at which every room can have its share.
- **Settled** means that every room and pipe is within 0.05° of where it's heading.
- **One adjustment** is a run of clicks on one control with no time between them. Going on to a second
  valve without waiting is too early. That costs the star, and not the job.
- **The physics is simplified.** It's always -3° outside, pipes lose no heat, the pump has one speed,
  and rooms settle faster than real ones. A room trades heat with a house that's taken to be at that
  room's target, and not with its real neighbors. Don't size a real system by it.

## The code

In site/src, rules/ has the physics and the judging, with no vars or views. session.stet has the
state, and scene/, charts/ and debrief/ draw it.

The page uses Stet's look, icons, tabs, dialogs and extra/data_table. The charts are drawn by hand,
since this copy of Stet has no part for them. It leaves out toasts and tooltips, because a tip has to
stay in view and work on a touch screen, and shortcuts, because nearly every action belongs to one
room's own buttons.
