# Reviews

## 2027-01-09, at 42bb75c

One small bug. I found no lost piece, lost work, panic or wrong sum.

### Bug

**The card says "That's every job done." when only the last job is.**

- Input: with no job done, choose "6. Monday morning" from the Job list, and fill its five orders. I began from a save that held `samples.solution(:monday)`, and ran it at 4×.
- Right answer: "Job done.", or anything else that's true. The list lets a player take the jobs in any order, and five of the six are still to do.
- What it did: the card said "That's every job done." and offered "Back to the open floor", while the Job list had a tick on job 6 alone.

### For the owner to decide

README.md allows each of these, but they could mislead a player.

1. **A plant that's stopped for good still shows its full expected profit.** On the open floor's first layout, add a magnet (L), send its rest to itself, and send what Eye J picks to it. Run until the trap is full, and choose Can bank. The card says "Expected profit: £1,387 a minute", and the advice offers £1,443. In the next minute nothing was fed, and the books lost £186. The warning under the card does say that the hopper has stopped. Should the card give no figure, as it does on Town bins?
2. **Such a plant can set a best, and win a medal.** Go on from there: choose Town bins, send what Eye J picks back to the glass press, and press "Tune it" four times. The card says "Best: £751, silver", though the hopper is still stopped by the glass in Magnet L's loop. In the next minute nothing was fed, and the books lost £210. Should a best need a hopper that's feeding?
3. **The limit of 8,000 pieces can slow a plant with almost no warning.** Stand 14 magnets on alternate sides of the floor, with both belts of each leading to the next. No belt is overloaded, so the expected profit assumes 80 pieces a second. Over ten minutes the hopper fed 68, and there was a warning for about one second in all, since its waits seldom last two seconds. I ran this through rules/, and not the page. It takes an odd layout: spreading the first layout and two gold ones out got no further than 4,500 pieces.

### What I tried

- 600 random layouts, across the jobs and deliveries, against a separate model whose flows are exact fractions. The traps agreed in all of them. So did every belt's flow, the expected profit and the mark, in those with no trap filling.
- The expected profit against the books, for each gold layout and each delivery. Over ten minutes they were within 5%, and over five hours the first layout made £715 a minute for an expected £714. An overloaded plant (`samples.good_but_overloaded`) made £174 for an expected £197.
- Four random sessions of 130 steps in Chromium, with drags, keys pressed in mid-drag, Undo, deliveries, jobs and "Bring back my best". The ledger and the books always added up, and a reload gave back the same belts.
- Two tabs, including a change in one during a drag in the other, and a hidden tab. Full storage, which the page warns of, and saves that can't be read.
- Shortcuts while a list or the help has the focus, an empty floor, losing the GPU, and a phone's width. I saw the picture only on a software GPU.
