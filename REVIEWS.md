# Reviews

## 2027-01-09, at 0f5d631

**No bug found.** Five things are left for the owner to decide.

### What I tried

I drove the built page in Chromium, and compared it with arithmetic of my own.

- **About 1,800 dealt terrains,** answered by 21 kinds of made-up learner. Every mark agreed, ranked points were 150 kPa apart, and an underrated effect decided the next terrain each time. Nobody whose answers were all right was told of a blind spot.
- **Each of those terrains at every kilometer,** in kPa and psi, flowing and stopped, and at both ends of a range. The ledger, the table, the reading and "Whole line" agreed and added up. Spread over six widths from 360 to 1,280 pixels, no reading, height, flag or pump covered another or was cut off.
- **Odd entries,** such as "2,400", "2.400", "1e3", "4001" and full-width digits, in English, German and French browsers. Each was read rightly or refused.
- **Doing things twice and changing my mind:** double clicks, a held Enter, a canceled drag, taking picks back, and a visit to the logbook halfway through an answer. "Start over" never erased without a yes.
- **Saved work:** two tabs answering at once, a tab that was left and returned to, a save cut short, one with an unfair question, full storage, three earlier releases' saves, and 106 answers in a row. No press took more than about 0.3 s.

I didn't try touch, a screen reader or another browser.

### For the owner to decide

None of these breaks SPEC.md or README.md, but each could mislead a learner. The likeliest to do so come first.

1. **Forgetting the stopped line in a range is blamed on pumping or friction.** On Terrain 1's line with a rating of 3,400 kPa, someone who only checks the flowing line gives 2,320 to 3,280. As a drill's first answer, that gets "You're underrating pumping, and may be ignoring it", and the lesson is about height and the least, which they had right. Only the verdict mentions the stopped line. In 40 drills of 12 terrains with just this fault, 32 were at some time told of a blind spot, and 12 were told it as a fact. In 22 it was underrating friction, though the fault is counting friction where there's none. You accepted that this has no weight of its own before there were ranges, and now it can come up on every third terrain. Should a range's lesson name it, as a ranking's and an estimate's do?
2. **"Whole line" leaves out the pumps.** It looks at whole kilometers only, and doesn't say so, while a pump stands halfway between two. One terrain had crude oil, 1,235 kPa at km 6 (180 m), and a pump of 1,000 kPa at km 6.5 on the climb to 260 m. The page said "Whole line: lowest 1,235 kPa at km 6", but its own picture has about 760 kPa at the pump's intake. An intake was below the "lowest" on 15% of terrains, and an outlet above the "highest" on 21%, by up to 620 kPa. No mark depends on it. Should it say "of the whole kilometers", or count the pumps?
3. **A mistake that the three weights can't express gets a confident diagnosis.** Each learner here had just the one fault, and played 40 drills of 12 terrains.
   - One took a range's least from the far end alone, and gave the rating as the greatest. That's the belief which SPEC.md sets out to cure. They missed 159 of 160 ranges, and 39 drills ended with "You're giving all three their full weight".
   - One counted friction twice, which is past the scale's 150%. Every drill at some time named height or pumping as a blind spot, and 25 stated it as a fact.
4. **In psi, the "safe range" can end at an unsafe pressure.** Each end is the nearest psi, so on 76% of ranges one is up to about 3 kPa outside. On the range in item 1, answering 2,317 to 2,900 gives "The safe range is 336 to 421 psi. You said 336 to 421 psi. At 336 psi, flowing, km 3 would have 43 psi, which is 1 under the minimum." Should the ends be rounded inward?
5. **In psi, "Stop the flow" can change the figure for height.** On Terrain 1, A's height is −276 flowing and −275 stopped, and B's is +43 and +44, though the page teaches that stopping changes friction alone. That happened at 18% of kilometers. Also, 5% of the ledger's pump rows were 1 psi from the pump's label, such as +72 for "+73 psi". Both come from making the sums add up. Is that the right trade?

## 2027-01-09, a second look, at 9994bba

**One bug found,** and four more things for the owner to decide.

### The bug

**On a phone, a range's fields hide the last two digits of any figure from 1,000 up.**

- **Input.** Open the page in Chromium as a touch device, 360 by 740 pixels (mobile and touch emulation both on). Go to Terrain 3, and slide "Least" and "Greatest" past 1,000. Or type 2320 and 2900, and tap outside the fields.
- **The right answer.** The fields read 2320 and 2900. A range is answered "by sliding or typing" (README.md), the page has to be readable at 360 pixels (TICKET.md), and one kPa outside is marked wrong. Nothing else on the screen gives the figure that a slider is at.
- **What the page did.** The fields read "23…" and "29…". On Terrain 1's line with a rating of 3,400 kPa, a least of 2,310 and one of 2,320 both read "23…". The first got "Not quite", and the second "Right". A figure is whole only while the caret is in its field, and it's recorded correctly.
- **When.** With touch, at 360, 390 and 704 pixels wide, but not at 705. It doesn't happen with a mouse at the same widths, or in an estimate. Of 780 dealt ranges, 707 had an end of 1,000 or more. The page's font here was Liberation Sans, which has Arial's widths, and a phone's own font may differ.

### What I tried

I drove the released page in Chromium, where the first review hadn't been.

- **Touch:** tapping flags, dragging letters, sliding, double taps, and tapping and scrolling on the picture.
- **The keyboard and the accessibility tree:** pressing "Check" while a letter is lifted, editing and undoing a figure, and where the focus goes. The tree has every figure that each kind of question needs.
- **The lessons' figures on 2,340 dealt terrains,** against my own arithmetic. All agreed.
- **Learners who change halfway through 30 terrains,** and ones who are only just right. In 80 drills of the latter, nobody was told of a blind spot.
- **Other screens:** 62 terrains at six sizes from 320 to 1,920 pixels, two of them a phone on its side, and with larger text. Also dark mode and high contrast. At the usual text size, the only overlap was between pipes' labels at 320 pixels.
- **The rest:** storage that's blocked, leaving and coming back with switches on, and sorting and paging a logbook of 60.

I didn't try a real phone, a real screen reader or another browser.

### For the owner to decide

1. **A scroll that starts on a slider replaces the typed figure.** At 390 by 664 pixels with touch, I typed 2320 and 2900 on the range above, and swiped up from the "Least" track to reach "Check". The page scrolled, the least became 3,770, and "Check" recorded a miss, which can't be taken back. A plain slider in Chromium does the same. Should the page guard against it?
2. **High contrast hides where each size of pipe ends.** With forced colors, the bars under the ruler vanish, and "300 mm pipe −40 kPa/km" has no kilometers beside it. Friction then has to be judged from the pipe's thickness on the hills. Is high contrast to be supported?
3. **With larger text on a phone, the figures run together.** At 360 pixels with the browser's text at 24 px, the heights overlapped on all 20 ranges, as in "60110200250200 90". At 20 px they touch, and the pipes' labels overlapped on 13 of 62 terrains. Should the layout allow for larger text?
4. **The diagnosis is stated as a fact for some answers after it stops being true.** Learners ignored an effect for 15 terrains and then got everything right. In 17 of 18 drills they still read "You're ignoring…" after three right answers in a row. The other way round, 15 of 18 read "You're giving all three their full weight" beside three to five misses. Should it soften when the latest answers disagree with it?
