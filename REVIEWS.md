# Reviews

## 2027-01-09, at 42bb75c

One small bug. I found no lost piece, lost work, panic or wrong sum.

### Bug

**The card says "That's every job done." when only the last job is.**

- Input: with no job done, choose "6. Monday morning" from the Job list, and fill its five orders. I began from a save that held `samples.solution(:monday)`, and ran it at 4×.
- Right answer: "Job done.", or anything else that's true. The list lets a player take the jobs in any order, and five of the six are still to do.
- What it did: the card said "That's every job done." and offered "Back to the open floor", while the Job list had a tick on job 6 alone.

### For the owner to decide

README.md allows each of these, but they could mislead a player.

1. **A plant that's stopped for good still shows its full expected profit.** On the open floor's first layout, add a magnet (L), send its rest to itself, and send what Eye J picks to it. Run until the trap is full, and choose Can bank. The card says "Expected profit: £1,387 a minute", and the advice offers £1,443. In the next minute nothing was fed, and the books lost £186. The warning under the card does say that the hopper has stopped. Should the card give no figure, as it does on Town bins?
2. **Such a plant can set a best, and win a medal.** Go on from there: choose Town bins, send what Eye J picks back to the glass press, and press "Tune it" four times. The card says "Best: £751, silver", though the hopper is still stopped by the glass in Magnet L's loop. In the next minute nothing was fed, and the books lost £210. Should a best need a hopper that's feeding?
3. **The limit of 8,000 pieces can slow a plant with almost no warning.** Stand 14 magnets on alternate sides of the floor, with both belts of each leading to the next. No belt is overloaded, so the expected profit assumes 80 pieces a second. Over ten minutes the hopper fed 68, and there was a warning for about one second in all, since its waits seldom last two seconds. I ran this through rules/, and not the page. It takes an odd layout: spreading the first layout and two gold ones out got no further than 4,500 pieces.

### What I tried

- 600 random layouts, across the jobs and deliveries, against a separate model whose flows are exact fractions. The traps agreed in all of them. So did every belt's flow, the expected profit and the mark, in those with no trap filling.
- The expected profit against the books, for each gold layout and each delivery. Over ten minutes they were within 5%, and over five hours the first layout made £715 a minute for an expected £714. An overloaded plant (`samples.good_but_overloaded`) made £174 for an expected £197.
- Four random sessions of 130 steps in Chromium, with drags, keys pressed in mid-drag, Undo, deliveries, jobs and "Bring back my best". The ledger and the books always added up, and a reload gave back the same belts.
- Two tabs, including a change in one during a drag in the other, and a hidden tab. Full storage, which the page warns of, and saves that can't be read.
- Shortcuts while a list or the help has the focus, an empty floor, losing the GPU, and a phone's width. I saw the picture only on a software GPU.

## 2027-01-09, at a6824b7

Two bugs, both in the page. I found no lost piece, panic or wrong sum. The last review's bug is still there.

### Bugs

**1. On a phone that's held sideways, the picture can fill the screen, and then the page can't be scrolled.**

- Input: a touch screen of 844 by 390, or 800 by 360, in Chromium's emulation of one. Open the page, and try to scroll down to the machines and the job's card.
- Right answer: a finger can always scroll to the controls. The page has a layout for narrow screens, and takes touch, and the game can't be played without its toolbar and card.
- What it did: the picture is taller than the screen (557 pixels of 390) and as wide, and a swipe on it never scrolls. Slow swipes on the top bar got 59 pixels down, of the 252 at which the toolbar begins to show. A hard flick on the bar got past the picture. But flicks of 700 to 1,000 pixels a second stopped with nothing else on the screen: no Pause, Undo, toolbar or card. Six swipes, up and down at the edges and the middle, then scrolled nothing, and a reload came back to the same place. Those swipes also rewired belts, which was saved, and took the plant from £714 a minute to £52. Upright, at 390 by 800, the page scrolls.

**2. A trapped belt's details say that a material will pile up there, when none of it can arrive.**

- Input: on the open floor's first layout, select Magnet B, and send both what it picks and the rest to Magnet B. Press `b` to select "Magnet B, passed".
- Right answer: "More and more paper, plastic, steel, aluminium and grit will pile up here." Magnet B only gets what Magnet A picks, and a magnet's table says that it never picks glass.
- What it did: it listed glass too. After 100 seconds the trap was full, and the ledger had no glass on any belt. The warning, that glass could never leave the loop, is true.

### For the owner to decide

1. **"Start over" can lose a layout for good.** It doesn't ask first, and Undo is forgotten on going to another job and back. Only a best can be brought back then, and a job whose orders were never filled has none. Should each job keep its steps to undo?
2. **A trap that has caught nothing can be called full.** Feed Magnet A, and send what it picks to Magnet B and its rest to the heap. Tune B twice, send what it picks to the steel press, and send its rest to itself. After 135 seconds the warning says "There's a loop that glass can never leave. It's full, and the hopper has stopped. Give it a way out." No glass can reach B: the belt is only overloaded, as a second warning says. Every few seconds the first one changes to "Nothing more is being caught in it", and back. Should a trap be called full only when it holds what it traps?
3. **Belts and tags can be hidden.** With machines where "Add" puts them and belts wired at random, some belt lay wholly under others, where no click can select it, in 33 of 150 layouts of 14 machines. That was 2 of 150 with ten machines, and none with five. The keys and the machine's details still reach it. Flags cover tags too: build `samples.gold(:roundabout)` by "Add" on an emptied floor, and "Weakest link" hides the load on the hopper's tag.
4. **Two saves at the same moment can undo a change of layout, even in different jobs.** README.md names this gap, but says only what it does to bests. With one tab on the open floor and another on job 6, I moved a machine in each at once. In 20 tries of 20, one tab's move was taken back, and its Undo was cleared. With 10 ms between them, none was. No player is that quick, so it would take a job being finished in a second window just then.

### What I tried

All in Chromium with a software GPU, but for the count of hidden belts, which was a test that I didn't commit.

- Touch: taps, dragging a belt, a canceled drag, a pinch, a scrolled page, and turning the phone while zoomed in. It was emulated, and I had no real phone.
- Shortcuts after the focused button has gone or been disabled, and with Caps Lock. A second mouse button in mid-drag, and resizing while zoomed in.
- Coming back by the Back button, and waking a frozen tab, after another tab had changed the layout. Both took up the change.
- 70 minutes of the plant's time. The script's heap grew by only 0.4 MB, and the ledger and the books added up.
- Every sample solution and gold layout, built with the page's own controls. Each finished its job, if it had orders, and each gold layout won gold.
- 150 random layouts of 14 machines, and a loop of 14 that almost nothing leaves. No figure was garbled, and no change of those 150 took over 0.2 seconds. Sorting the Belts tab while a trap fills.
