# Reviews

## 2027-01-08, at 50fc5c6

**No bug found.**

### What I tried

- **All 9999 call-outs,** through the rules. Following the foreman earned a star or two in each, both
  as found and from random valves, water and radiators. In the 3018 with an undersized radiator, a new
  size was too small just when it was under the right size. Nothing panicked.
- **Eight random sessions** on the built page, in Chromium. The adjustments and marks matched a
  separate model, the flows added up at every junction, and a reload gave the same debrief.
- **Links:** odd and doubled numbers, Back to a cached page, leaving with the question open, a real
  refusal by the clipboard, and copying over plain HTTP.
- **Saved work:** two tabs with one waiting, storage that's full, blocked or damaged, double clicks on
  "New house", "Start over" and "Hand over", and a job of 2500 pretend hours, which opened in a second.
- **Widths** from 320 to 1200 px, with nine rooms and stars on every tab. No tab or room's button was
  cut off or covered.

### For the owner to decide

The first four follow README.md's rules, but could mislead or hinder a trainee.

1. **A new radiator that's too small gets other rooms told "Water too cool", even above the goal.** At
   the bakery, fit 2000 W in the loft and hand over. The water is 44° and the goal 40°, yet the living
   room, which is starved, is found "Water too cool". That points him to turning up the heat pump. The
   findings go by the expert's water, which that radiator raises to 45°. Should they stop at the goal?
2. **An untouched house can be told that "your valves" hold an undersized room back.** Open
   `?call-out=109` and hand over. The debrief says of the living room, whose valve is wide open, "your
   valves hold it at 17.1°", and lower down "You didn't adjust anything." 97 call-outs begin with a
   room held back. SPEC.md says that an undersized radiator is never blamed on his balancing.
3. **A starred job can beat the expert.** In call-out 13, valves of 6, 6, 8, 1, 4 and 5 at 38° earn the
   star, and the debrief puts "An expert's valves" at 39°. The expert gives an undersized radiator its
   whole fair share, while the trainee is forgiven 0.5°. I found a degree's gap in 220 call-outs.
4. **A link asks before it replaces another call-out,** which the ticket doesn't have. Clipping a
   thermometer on and off counts as work. After "Cancel" he's in his old house with the link gone from
   the address, so part of a class may be on the wrong call-out. Without the question he'd lose work.
5. **One unreadable move hides all work and awards, without a word.** With a saved notch of 9 at the
   bakery, the page opens as new, and the cottage's star is gone too. The old text is kept under
   `progress.unread`, but the page can't bring it back. I could only cause this by editing it by hand.

## 2027-01-08, at c3c1272

**One bug found,** which is rare and lost no work.

### The bug: a link can fail while time is passing in another window

- **Input.** In a new browser, close the cottage's bathroom valve six notches, and press "Until
  settled". While the clock runs, and with that window still in view, open `?call-out=37` in a second
  window. The clock runs for under two seconds, so I did this with a script, in Chromium.
- **The right answer** is call-out 37 as it's found, with "Start over" disabled. The ticket and
  README.md both say that opening a link goes to that call-out, and there's no work on one to ask about.
- **What it did,** in 180 tries of the released page:
  - 10 times, both windows ended up at the cottage. There was no message, the link was gone from the
    address, and the saved call-out was still number 1.
  - 3 times, call-out 37 opened with 0 h 05 min on its clock. A step of the cottage's wait had been
    saved as work on the call-out, so "Start over" was enabled.

It didn't happen in 30 tries with the clock stopped, or in 40 with the first tab hidden.

### What I tried

I looked where the review above didn't, and found nothing else wrong.

- **The physics,** against a separate model that solves the pressures and the radiators another way.
  In 150 houses on the released page, with random valves, water and radiators, every flow, settled
  temperature and "Warm" agreed. So did the lowest water and electricity, for those valves and for
  all wide open.
- **The foreman's words,** following him through all 9999 call-outs. He never said that a cold room
  takes more than its share, unless its radiator was undersized and had at least its fair share.
- **Older versions.** A starred job from each of two earlier builds opened with the same adjustments
  and star. An old tab that was left open couldn't overwrite a newly fitted radiator.
- **Links** with broken `%` codes, with no `=`, and at `/index.html` and `//`. A link opened during a
  wait, followed by Back or by waking a frozen tab.
- **The keyboard,** with Enter held down, and Escape in each dialog. Double clicks on the debrief's
  buttons at seven sizes of window. Dark mode, forced colors, and a phone on its side.

### For the owner to decide

The five questions above are still open.

6. **A wait in a hidden tab takes away a link's question before he can answer.** In call-out 37, close
   the kitchen's valve seven notches, press "Until settled", and go to another tab. Hidden, the wait
   slows to a step a second, and was still running 15 seconds later. Open `?call-out=12`. The question
   goes within a second, and he's left in call-out 37 with no message and no link in the address.
   README.md allows it, since another tab changed something, but he may not notice that he's on the
   wrong call-out. Should the page ask again, or say that the link wasn't followed?
7. **The released page is blank unless it's at the top of its site.** Served from a folder, such as a
   college's `/radiators/`, it shows nothing. That's Stet's default, but README.md doesn't say so.
