# Reviews

## 2027-01-09, at 0f5d631

**No bug found.** Five things are left for the owner to decide.

### What I tried

I drove the built page in Chromium, and compared it with arithmetic of my own.

- **About 1,800 dealt terrains,** answered by 21 kinds of made-up learner. Every mark agreed, ranked points were 150 kPa apart, and an underrated effect decided the next terrain each time. Nobody whose answers were all right was told of a blind spot.
- **Each of those terrains at every kilometer,** in kPa and psi, flowing and stopped, and at both ends of a range. The ledger, the table, the reading and "Whole line" agreed and added up. Spread over six widths from 360 to 1,280 pixels, no reading, height, flag or pump covered another or was cut off.
- **Odd entries,** such as "2,400", "2.400", "1e3", "4001" and full-width digits, in English, German and French browsers. Each was read rightly or refused.
- **Doing things twice and changing my mind:** double clicks, a held Enter, a canceled drag, taking picks back, and a visit to the logbook halfway through an answer. "Start over" never erased without a yes.
- **Saved work:** two tabs answering at once, a tab that was left and returned to, a save cut short, one with an unfair question, full storage, three earlier releases' saves, and 106 answers in a row. No press took more than about 0.3 s.

I didn't try touch, a screen reader or another browser.

### For the owner to decide

None of these breaks SPEC.md or README.md, but each could mislead a learner. The likeliest to do so come first.

1. **Forgetting the stopped line in a range is blamed on pumping or friction.** On Terrain 1's line with a rating of 3,400 kPa, someone who only checks the flowing line gives 2,320 to 3,280. As a drill's first answer, that gets "You're underrating pumping, and may be ignoring it", and the lesson is about height and the least, which they had right. Only the verdict mentions the stopped line. In 40 drills of 12 terrains with just this fault, 32 were at some time told of a blind spot, and 12 were told it as a fact. In 22 it was underrating friction, though the fault is counting friction where there's none. You accepted that this has no weight of its own before there were ranges, and now it can come up on every third terrain. Should a range's lesson name it, as a ranking's and an estimate's do?
2. **"Whole line" leaves out the pumps.** It looks at whole kilometers only, and doesn't say so, while a pump stands halfway between two. One terrain had crude oil, 1,235 kPa at km 6 (180 m), and a pump of 1,000 kPa at km 6.5 on the climb to 260 m. The page said "Whole line: lowest 1,235 kPa at km 6", but its own picture has about 760 kPa at the pump's intake. An intake was below the "lowest" on 15% of terrains, and an outlet above the "highest" on 21%, by up to 620 kPa. No mark depends on it. Should it say "of the whole kilometers", or count the pumps?
3. **A mistake that the three weights can't express gets a confident diagnosis.** Each learner here had just the one fault, and played 40 drills of 12 terrains.
   - One took a range's least from the far end alone, and gave the rating as the greatest. That's the belief which SPEC.md sets out to cure. They missed 159 of 160 ranges, and 39 drills ended with "You're giving all three their full weight".
   - One counted friction twice, which is past the scale's 150%. Every drill at some time named height or pumping as a blind spot, and 25 stated it as a fact.
4. **In psi, the "safe range" can end at an unsafe pressure.** Each end is the nearest psi, so on 76% of ranges one is up to about 3 kPa outside. On the range in item 1, answering 2,317 to 2,900 gives "The safe range is 336 to 421 psi. You said 336 to 421 psi. At 336 psi, flowing, km 3 would have 43 psi, which is 1 under the minimum." Should the ends be rounded inward?
5. **In psi, "Stop the flow" can change the figure for height.** On Terrain 1, A's height is −276 flowing and −275 stopped, and B's is +43 and +44, though the page teaches that stopping changes friction alone. That happened at 18% of kilometers. Also, 5% of the ledger's pump rows were 1 psi from the pump's label, such as +72 for "+73 psi". Both come from making the sums add up. Is that the right trade?
