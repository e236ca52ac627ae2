# Reviews

The owner has settled all eight questions below. The journal's two buttons, the shading of its rows and the remaining small names stay as they are. The other five were mended, and README.md has today's rules.

## 2027-01-08, at db1b80a

**No bug found.** There are four things for the owner to decide, below.

### What was tried

All of this was on the built page, in Chromium.

- 141 crossings, with low, middling and high numbers, and about 19,000 random turns in camp. They were compared with a model written for this review, which knew only what the screen had said. It checked the witnesses, counts, picks, toss-ups, warnings, liars' marks, stores, the book with its "Heard" and its line, and the journal's figures. Nothing differed.
- Odd crossing numbers, such as `5.8`, `1,000`, `1e3`, `0` and digits in other scripts. Each was read rightly or refused.
- Saves that were cut short or held impossible moves, and storage that filled up in the middle of a crossing. In that last case, play goes on and a notice says that it isn't saved.
- Two tabs, with the book open in one while the other sailed and then gave up.
- Double clicks at widths from 390 to 1920 px, the focus after keyboard presses, and the camps and journals of 14 whole crossings at 320 px, where nothing overflows.
- Speed: a press takes about 22 ms at the sixth camp.

Five slips were also planted in a copy of the rules, and `stet prove` passed with all of them in. A calm cost no day and a fair wind did, the danger was the chance of surviving, wariness left out the wrong stories, no trade had a motive, and every report was heard twice. The tests catch each one, so these jobs are tested and not proved.

### For the owner to decide

1. **Should Ilse mind the promised day?** README.md says that arriving late isn't a danger, so she can advise a leg that by her own count breaks the promise, with no warning. In no. 38, sail for Gull Stones and Three Poles, and there ask everything. Four days are gone and four legs are left, so there's no day to spare. She counts Halfway Bell firm, fair and sweet, but picks Pink Pans, where she counts the wind dead 4–1. It is dead, so the crossing can no longer be made in time, and she says "I knew of nothing better."
2. **Should the book's line say that it goes only by what was traced?** This follows from README.md's open question. In no. 4, trace Wren, Hanno, Yusra and Caspar, and ask about the wind toward Gull Stones. The line reads "More of the talk leads back to Jorun than to anyone else." But 4 of the reports heard lead back to Wren and 3 to Jorun, as tracing the new answers shows. In the random crossings, 110 ended with a line, and in 37 of those the journal put someone else higher. Counting untraced reports would give away answers, so I'd keep the count and change the words.
3. **Should the journal lose its blotches too?** In any journal on a wide screen, point at a row of "Whom you were really listening to". A pale gray blotch shows at each end, like the brown ones that were taken out of the book. The ticket said to leave the journal as it is.
4. **Should the remaining small names be made larger?** At 320 px, a picture of who told whom with six people in a row has names of about 7 px, though the answers above it give the same names. To see one, in no. 1 sail for Widow's Cairn, ask about the well at Glass Hollow, and trace everyone. In a window 1000 px wide, the names round the fire and on the map are 8 to 9 px.

## 2027-01-08, at 14139e9

**No bug found.** This review looked where the one above didn't. It adds four things for the owner to decide, and the four above are still open.

### What was tried

- All 99,999 crossings, through the rules alone. Each can be crossed in time, and playing the journal's quickest route takes the days that it says. A separate search that allowed mending never beat it, so "Nobody could have crossed it faster" holds. Every camp has a clear leg, every question gets at least two answers, and nobody has two stories about one thing.
- Ilse's warnings and remarks over 3,000 crossings, again through the rules alone, asking everything and following her pick.

The rest was on the built page, in Chromium, with touch and high contrast emulated.

- Thirty saves written by two earlier builds, c744ed3 and 6ba38a5. Each opened at the same place, with the same stores, counts and advice.
- Restarting the browser, coming Back to a page that another tab had played on from, and storage that's blocked altogether. A save of 2,000 moves opens at once, and a press then takes about 30 ms.
- Some 870 double clicks and double taps at four sizes, including on the dialogs' buttons, and holding Enter down on nine kinds of button. None made a second move. Two taps half a second apart are two presses, though, and since a question scrolls a phone's page, the second can land on "Says who?" or "Believe".
- Zooming and pinching the maps, where their marks fall, the system's dark mode, high contrast, the journal's print layout, and a 24 px default font. With that font, the stores run 7 px past the edge of a window 390 px wide.

### For the owner to decide

1. **Should the page work in high contrast?** Nothing promises it, but some words all but vanish. Turn on forced colors with a light theme, and in no. 4 trace Wren, doubt Jorun and believe Yusra. The "Doubted" button and the names Jorun and Wren in the picture of who told whom are cream on white, and "Believed" is pale yellow. With a dark theme, the journal's pictures have near-black names on black, and there no text says who passed a story on. I'd mend this one first.
2. **Should a zoomed map let a phone scroll?** At 375 × 667, scroll a journal until a map fills the screen, and double-tap it. Swipes now move only the map, even at its edge, and the zoom buttons are below the screen. The ways out are a pinch, two more double taps, or a swipe in the 12 px margin.
3. **Should Ilse blame witnesses who warned her?** In no. 6, ask everything and sail for Gull Stones. She counted the wind dead 4–0, and that calm is the leg's only trouble. Yet she says "I can count them. I can't make them right.", because a well that she counted dry was sweet. That happened on 212 of the 15,960 legs above.
4. **Should a finished journal be harder to lose?** "Give up" asks first, but "A new crossing" and "Cross this salt again" replace the journal at one press, and the page has no way back to it. After "A new crossing" its number is gone too, just where the page suggests giving it to a friend.
