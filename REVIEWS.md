# Reviews

## 2027-01-08, at 48917e4, after Paint

### What was tried

- **In Chromium, on a software GPU:** the presses of the ticket's cases 1 to 4, a phone's layout, resizing, two tabs, storage that's refused, odd names on the shelf, and 22 presses of Paint and a reload on a lamp of 40 blobs with a full ribbon.
- **With the page from before Paint (7776f8d):** a lamp that it saved, one that it kept and one that it downloaded. All three open.
- **Without the page:** 40 random sessions of about 70 presses, with every tool, Undo, Redo and a trip through a file. The totals and the blobs stayed right, each tick's mergers were of wax that was close, Paint changed no other blob, and a painted lamp moved as its unpainted twin did for the next second.

Nothing was tried on a real GPU, or in another browser.

### Bugs, worst first

**1. A lamp is lost without warning if a tab from before Paint is still running.**
- *Input:* open the page of 7776f8d in tab A, and leave it running. Serve today's page at the same address, and open it in tab B. In B, pause, start Empty jar, spoon rose at (50, 100), and paint it jade. Wait a second and a half, and close B. Fourteen seconds later, open a new tab.
- *Right:* it opens with the 156 cells of jade. The ticket keeps the rules for saving, and README.md says that the page reopens with the lamp that last had a step. With today's page in both tabs, B's lamp does survive.
- *Seen:* B closed without asking. The new tab opened with A's Classic, which had only been running, and B's lamp was gone. An unpainted lamp is overwritten too. A's shelf also lists a lamp that B kept as "Unreadable", which invites removing it.
- It takes a tab that stays open across the release, but a lamp is made to be left on.

**2. On a slow machine, a press is made with the tool or color that's chosen after it.**
- *Input:* use a browser that draws about two frames a second, as the software GPU does at 1100 by 680. Pause, start Empty jar, and spoon rose at (50, 100). Choose Paint and Jade, press the blob and let go. Choose Scoop 0.3 seconds later.
- *Right:* 156 cells of jade, since the press was over while Paint was in hand.
- *Seen:* in 3 tries of 10, the blob was scooped, and 76 cells of rose were left. Choosing Gold in place of Scoop painted it gold, in 1 try of 3. Undo brings it back.
- It also happened when the page was made to stall for 1.2 seconds. The hitches in a lamp of 40 blobs were under 0.2 seconds, so a quick machine should seldom meet it.

**3. At 1100 by 680 the toolbox needs scrolling, if the window was shorter just before.**
- *Input:* with scrollbars that take up room, open the page at 1100 by 650. Make the window 1100 by 680 in one jump.
- *Right:* no scrolling, as the ticket asks, and as when the page is opened at that size.
- *Seen:* the toolbox has a scrollbar, and 658 pixels to show in 630. The title wraps, and Trident and Empty jar are cut off. It stays that way as tools are chosen. Growing the window ten pixels at a time doesn't do it. The page from before Paint does the same.

### For the owner to decide

1. **Paint often refuses the big, muddy blob that the ticket is about.** README.md gives the rule, and it follows from the brief's fixed amounts of pigment. But each of the four designs with wax was run for six minutes from seed 0, and its largest blob couldn't take at least one of the six colors for 45% to 64% of that time. Two seconds into Classic, the pool of 1,546 cells can't be rose or gold. A blob of over 2,000 cells can never be rose, gold or azure, however much else is scooped back, though the message suggests that. Should Paint be free of the jars?
2. **Space doesn't press where the mouse has put the ring.** Paint a blob at (50, 100) with the mouse, press Ctrl+Z, and then Space. The ring jumps to the keys' own place, at first (64, 84), and paints the blob that's there. Should the keys start from the ring?
3. **A blob that was merged during a pause doesn't show its paint on the ribbon.** Its strand has no length yet, so case 3 ends with no violet there. Is that acceptable?
4. **A name can look blank.** The shelf accepts one that's only a zero-width space. It also refuses five family emoji as over 30 characters.
