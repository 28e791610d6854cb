# Reviews

## 2027-01-08, at 48917e4, after Paint

### What was tried

- **In Chromium, on a software GPU:** the presses of the ticket's cases 1 to 4, a phone's layout, resizing, two tabs, storage that's refused, odd names on the shelf, and 22 presses of Paint and a reload on a lamp of 40 blobs with a full ribbon.
- **With the page from before Paint (7776f8d):** a lamp that it saved, one that it kept and one that it downloaded. All three open.
- **Without the page:** 40 random sessions of about 70 presses, with every tool, Undo, Redo and a trip through a file. The totals and the blobs stayed right, each tick's mergers were of wax that was close, Paint changed no other blob, and a painted lamp moved as its unpainted twin did for the next second.

Nothing was tried on a real GPU, or in another browser.

### Bugs, worst first

**1. A lamp is lost without warning if a tab from before Paint is still running.**
- *Input:* open the page of 7776f8d in tab A, and leave it running. Serve today's page at the same address, and open it in tab B. In B, pause, start Empty jar, spoon rose at (50, 100), and paint it jade. Wait a second and a half, and close B. Fourteen seconds later, open a new tab.
- *Right:* it opens with the 156 cells of jade. The ticket keeps the rules for saving, and README.md says that the page reopens with the lamp that last had a step. With today's page in both tabs, B's lamp does survive.
- *Seen:* B closed without asking. The new tab opened with A's Classic, which had only been running, and B's lamp was gone. An unpainted lamp is overwritten too. A's shelf also lists a lamp that B kept as "Unreadable", which invites removing it.
- It takes a tab that stays open across the release, but a lamp is made to be left on.

**2. On a slow machine, a press is made with the tool or color that's chosen after it.**
- *Input:* use a browser that draws about two frames a second, as the software GPU does at 1100 by 680. Pause, start Empty jar, and spoon rose at (50, 100). Choose Paint and Jade, press the blob and let go. Choose Scoop 0.3 seconds later.
- *Right:* 156 cells of jade, since the press was over while Paint was in hand.
- *Seen:* in 3 tries of 10, the blob was scooped, and 76 cells of rose were left. Choosing Gold in place of Scoop painted it gold, in 1 try of 3. Undo brings it back.
- It also happened when the page was made to stall for 1.2 seconds. The hitches in a lamp of 40 blobs were under 0.2 seconds, so a quick machine should seldom meet it.

**3. At 1100 by 680 the toolbox needs scrolling, if the window was shorter just before.**
- *Input:* with scrollbars that take up room, open the page at 1100 by 650. Make the window 1100 by 680 in one jump.
- *Right:* no scrolling, as the ticket asks, and as when the page is opened at that size.
- *Seen:* the toolbox has a scrollbar, and 658 pixels to show in 630. The title wraps, and Trident and Empty jar are cut off. It stays that way as tools are chosen. Growing the window ten pixels at a time doesn't do it. The page from before Paint does the same.

### For the owner to decide

1. **Paint often refuses the big, muddy blob that the ticket is about.** README.md gives the rule, and it follows from the brief's fixed amounts of pigment. But each of the four designs with wax was run for six minutes from seed 0, and its largest blob couldn't take at least one of the six colors for 45% to 64% of that time. Two seconds into Classic, the pool of 1,546 cells can't be rose or gold. A blob of over 2,000 cells can never be rose, gold or azure, however much else is scooped back, though the message suggests that. Should Paint be free of the jars?
2. **Space doesn't press where the mouse has put the ring.** Paint a blob at (50, 100) with the mouse, press Ctrl+Z, and then Space. The ring jumps to the keys' own place, at first (64, 84), and paints the blob that's there. Should the keys start from the ring?
3. **A blob that was merged during a pause doesn't show its paint on the ribbon.** Its strand has no length yet, so case 3 ends with no violet there. Is that acceptable?
4. **A name can look blank.** The shelf accepts one that's only a zero-width space. It also refuses five family emoji as over 30 characters.

## 2027-01-08, at 3507d3e, a second look

The code is as it was for the review above, so its bugs and questions still stand. The numbers here go on from those.

### What was tried

- **In Chromium, on a software GPU:** losing the GPU with the tab shown and hidden, leaving the page and coming Back, six reloads in quick succession, and windows down to 1 by 1. Undo's keys in dialogs, on dials and in a Russian layout. Strokes that leave the window, two mouse buttons at once, and a release that's never heard. Files cut short at seven places, and the same file opened twice.
- **Old lamps:** a Classic that had run for 36 minutes, wound right back. Made-up trees as large as a week's and a month's running would give, which opened, ran, saved and reloaded.
- **Without the page:** 360 random vessels, from strokes that could cross themselves or leave the board. Each got its brass, a portrait, twelve presses of the Spoon and 40 ticks at 200% heat. None panicked, had a crumb, or came back from its file changed. With the heat off, blobs of 24 to 716 cells sank when cold, also from the lid, and rose when hot.

Nothing was tried on a real GPU, or in another browser.

### Bug

**4. The page panics if the GPU is lost and comes back while its tab is hidden. Undo, Keep and Download then stop working.**
- *Input:* open Classic, and make a stray Glass stroke from (80, 40) to (80, 70). Switch to another tab, and have the browser restart its GPU process (DevTools' `Browser.crashGpuProcess`). Switch back ten seconds later, and press Undo. In a page test, `tab.hide(); tab.lose_gpu(); wait(10s); tab.show(); wait(1s)` gives the same panic on an untouched Classic.
- *Right:* the lamp is drawn again and runs on, and Undo brings back the 2,874 cells. That's what happens if the tab is showing when the GPU goes. README.md says that the last twenty steps are remembered until the page closes, and that the shelf works even with no GPU.
- *Seen, in 4 tries of 4:* the panic "this Buffer was lost when the GPU was last started". The page says "Something went wrong.", the lamp and the ribbon aren't drawn, and no time passes. Undo does nothing, Keep's dialog never finishes, and Download gives no file. A reload brings back the cut lamp of 408 cells, with Undo disabled, so the lamp from before the stroke is gone for good.
- A browser may take the GPU away after a long sleep, and a lamp that's left on will often be in a background tab then.

### For the owner to decide

5. **Scoop goes on scooping if the page never hears the release.** README.md names this gap. Press in the liquid with Scoop, switch tabs, let go there, and come back. Moving the mouse with no button down then scooped away a whole blob of 156 cells. Undo brought it back. This was with DevTools' mouse, and a real one may differ. Should a move with no button down end the press?
6. **A lamp that was kept and then removed from the shelf is replaced without a question.** Keep a lamp of your own, remove it from the shelf, and press Gourd. Nothing is asked, as README.md's rule has it, though that was the only copy, and only Undo still has it. Should removing it make it count as changed again?
7. **At Look back 30:00 the ribbon is nearly bare, and what's left hangs loose.** Classic from seed 0, after 36 minutes, shows 7 strands that start from nothing. When that moment was the present, the same view was full, with some twenty splits and mergers. Those are just over half an hour old. Should the ribbon keep all that its oldest view can show?
8. **A loop with a tail isn't taken as a loop.** README.md says that in the mirror a stroke is one "if it comes back to within 12 cells of its start". Draw a circle of radius 22 around (95, 100) from its top, and go on up to (95, 50). It gets a lid and a floor, which add a third chamber between the two globes. Which is meant, the rule or the result?
9. **A large tree slows saving too.** README.md names only the number of long-lived blobs. With a month's tree, of 850,000 splits, the file is 21 MB, and a step took at least two seconds to be saved. A week's showed no such delay. Is that acceptable?

## What came of these two

Bugs 1, 2 and 4 are mended, and so are points 5 and 7. The owner accepted the rest as they are, and README.md gives the rules for large blobs, tails and large trees.
