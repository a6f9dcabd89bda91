# Reviews

## 2027-01-08, at 50fc5c6

**No bug found.**

### What I tried

- **All 9999 call-outs,** through the rules. Following the foreman earned a star or two in each, both
  as found and from random valves, water and radiators. In the 3018 with an undersized radiator, a new
  size was too small just when it was under the right size. Nothing panicked.
- **Eight random sessions** on the built page, in Chromium. The adjustments and marks matched a
  separate model, the flows added up at every junction, and a reload gave the same debrief.
- **Links:** odd and doubled numbers, Back to a cached page, leaving with the question open, a real
  refusal by the clipboard, and copying over plain HTTP.
- **Saved work:** two tabs with one waiting, storage that's full, blocked or damaged, double clicks on
  "New house", "Start over" and "Hand over", and a job of 2500 pretend hours, which opened in a second.
- **Widths** from 320 to 1200 px, with nine rooms and stars on every tab. No tab or room's button was
  cut off or covered.

### For the owner to decide

The first four follow README.md's rules, but could mislead or hinder a trainee.

1. **A new radiator that's too small gets other rooms told "Water too cool", even above the goal.** At
   the bakery, fit 2000 W in the loft and hand over. The water is 44° and the goal 40°, yet the living
   room, which is starved, is found "Water too cool". That points him to turning up the heat pump. The
   findings go by the expert's water, which that radiator raises to 45°. Should they stop at the goal?
2. **An untouched house can be told that "your valves" hold an undersized room back.** Open
   `?call-out=109` and hand over. The debrief says of the living room, whose valve is wide open, "your
   valves hold it at 17.1°", and lower down "You didn't adjust anything." 97 call-outs begin with a
   room held back. SPEC.md says that an undersized radiator is never blamed on his balancing.
3. **A starred job can beat the expert.** In call-out 13, valves of 6, 6, 8, 1, 4 and 5 at 38° earn the
   star, and the debrief puts "An expert's valves" at 39°. The expert gives an undersized radiator its
   whole fair share, while the trainee is forgiven 0.5°. I found a degree's gap in 220 call-outs.
4. **A link asks before it replaces another call-out,** which the ticket doesn't have. Clipping a
   thermometer on and off counts as work. After "Cancel" he's in his old house with the link gone from
   the address, so part of a class may be on the wrong call-out. Without the question he'd lose work.
5. **One unreadable move hides all work and awards, without a word.** With a saved notch of 9 at the
   bakery, the page opens as new, and the cottage's star is gone too. The old text is kept under
   `progress.unread`, but the page can't bring it back. I could only cause this by editing it by hand.
