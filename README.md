# Pressure Over the Hills

This page is a drill for junior pipeline engineers, who tend to assume that pressure simply falls from the pump to the far end. It draws a liquid line over invented hills, with pumps and changes of pipe size. It asks you to rank marked points by pressure, to estimate a gauge, or to find the safe range of inlet pressure.

Three effects set the pressure: height, friction and pumping. From your answers the page works out your *weights*, which are the percent of each effect that you really count. It then builds the next terrain so that the effect you underrate decides the answer.

## Your first terrain

You need Stet, and Node 22.15 or later. Run this in the project's top folder, and open http://127.0.0.1:8080.

    stet run

Terrain 1 is a line of water with 2,600 kPa at its inlet, which is 60 m high. It has four flags, and asks where the pressure is highest and where lowest. Pick the flags **B**, **D** and **C** in that order, which leaves A last, and press **Check**. The page says:

> **Right.** From highest to lowest, it's B > D > C > A.
>
> Height decides this one. From A to B it adds 2,200 kPa, while everything else takes away 60 kPa.

The first line is the *verdict*, and the second is the *lesson*. The picture now has the sloping pressure line, and reads 580 kPa at A, 2,720 at B, 1,490 at C and 2,390 at D. Press the picture at D, which is 100 m high at km 11, and the *ledger* below it gives this sum.

| Step | kPa |
|-|-:|
| At the inlet | 2,600 |
| 40 m higher × 10 | −400 |
| 4 km of 300 mm pipe × 40 | −160 |
| 5 km of 400 mm pipe × 10 | −50 |
| 2 km of 250 mm pipe × 100 | −200 |
| Pump at km 7.5 | +600 |
| At km 11 | 2,390 |

Press **Next terrain** to go on.

## The rules and limits

### Pressure

- A *point* is a whole kilometer from 0 to 12, and a pump stands halfway between two points. The pressure at a point is the inlet's plus the listed whole-number gains and losses.
- The flow is stopped by shutting a valve at the far end, and each pump keeps its boost. So stopping takes away friction and nothing else. A question about a stopped line says that the pumps are on.
- Flowing or stopped, every point has from 300 to 4,000 kPa, and the pressure line is no higher than 460 m. Both ends of a pump's kilometer have at least 300 kPa without its boost.
- The physics is rounded for mental arithmetic, and has no surges, fittings or pump curves.

### Questions

- Terrains go ranking, estimate, range, by their number. Each takes one answer.
- Terrain is invented at random, and checked against these rules. If the search finds none that passes, the drill asks a question that was written by hand, with its flow on.
- Every fifth line is stopped, unless it's a range or friction has to decide it.
- A swipe that scrolls the page leaves every slider as it was, including "Move along the line". A slide, a tap or an arrow key sets one.

### Rankings and estimates

- Points to be ranked differ by at least 150 kPa. A ranking is right when it has each point once, from highest to lowest.
- You rank by picking the flags or by dragging the letters. Picking a flag places that point, and moving any letter places them all. "Check" waits until at most one point lacks a place.
- You slide or type an estimate, and it's right within 100 kPa.
- If a wrong answer about a stopped line would be right with the flow on, the lesson begins by saying so. A ranking doesn't count as right there if two of its points would tie.

### Ranges

- An inlet pressure is *safe* when every point has at least the minimum of 300 kPa and at most the pipe's rating, both flowing and stopped. The rating is a multiple of 100 up to 4,000.
- The question has the flow on, shows both limits and every point's height, and hides the inlet's pressure. You slide or type the least and the greatest, and "Check" waits for both.
- A range is at least 400 kPa wide. At every pressure in it, the line keeps the limits under [Pressure](#pressure), and both ends of a pump's kilometer are within the rating with its boost.
- An answer is right when each figure is at its true end, or within a *margin* of 200 kPa inside it. A least above the greatest is taken, and the verdict points it out as wrong.
- The verdict gives the true range, and the point that sets each end. For a figure that's past either end, it gives the worst point and the limit that's passed. For one that's too cautious, it says how much is given away.
- If a wrong answer would be right, with the same margin, on a line that only ever flowed, the lesson begins by saying so.
- After the answer, the picture draws both limits along the pipe. "Greatest safe inlet" switches the inlet from the true least to the true greatest.

### After an answer

- The page gives the lowest and highest pressure "at the km marks". Of points that tie, it names the one nearest the inlet. It adds that a pump's intake and outlet can pass those figures, which they do by up to some hundreds of kPa.
- Pressing the picture, or sliding "Move along the line", chooses the point for the ledger. "Stop the flow" shows the line without friction.
- "As I see it" draws the pressure line that your weights predict. It leaves the picture on about 5% of terrains if you ignore height, and on half if you count height backward. So the key gives its pressure at the chosen point, even below 0 or above 4,000 kPa.

### Your weights

- The weights are fitted to your last 16 answers, and a newer one counts for more. A range's two figures are one answer, and its margin isn't held against you.
- An effect is *underrated* when its weight is 80% or less. The diagnosis has a sentence for each such effect, the least counted first, with ties in the order height, friction, pumping.
- The diagnosis says "may be" of anything that doesn't fit a weight's whole likely range. "You're ignoring" needs that range to be within 0% to 20%.
- The diagnosis lags a few answers behind a learner who changes, and six answers may very rarely name the wrong effect as the least counted.
- The diagnosis may miss or misname a mistake that three weights can't express. Counting friction on a stopped line is one, and so is forgetting that a range's line stops. The fit takes those answers like any other.
- The fit hasn't been tried on real learners, so read the percents as a guide and not as a grade.

### The next terrain

- The next terrain is built around the least counted of the underrated effects, or else around the effect that's most in doubt. The drill announces which, so your weights are those of a learner who has been warned.
- Effects that tie for least counted, at equal percents, take turns of three terrains. Effects that are equally in doubt take turns too. Either way, each gets all three kinds of question in nine terrains.
- The underrated effect *decides* the question. That means that you get it wrong if you count that effect at your weight for it or less, and the other two in full.
- Estimates and ranges are always built for a weight of 80%, which covers any lower one. An estimate catches you even if you round to the slider's 10 kPa, or expect something off the gauge and give its end. In a range, one of your figures is more than 100 kPa from any right one.
- A second blind spot could cancel the first, so the drill also looks for a question that all three of your weights get wrong together, even with each pressure rounded to 10 kPa. If it finds none, it deals one that the one effect decides. That happens with rankings when the weights are nearly alike, since scaling every effect together keeps every order.
- Someone whose sums are out by more than that rounding can still be right by chance.

### Pressures in psi

- "Show in psi" gives an answered terrain's pressures at 6.895 kPa to the psi, in the drill and in the logbook. It moves nothing in the picture, and heights and distances keep their units.
- Questions are asked, answered and marked in kPa. So there's no switch before "Check", and it never changes a mark, the score, the weights or the next terrain.
- The switch starts off, and is shared by the browser's tabs. It's remembered from one terrain to the next, after a reload and after "Start over". If the saved choice can't be read, it's off.
- Pressures, gains and losses are whole psi, each less than 1 psi from its kPa figure. A ranking's or an estimate's pressure is the nearest. A rate has up to three decimals per meter, and two per kilometer.
- The sums still add up. Where the nearest gains and losses wouldn't, some are rounded the other way: height first, then friction, and a pump last, since the picture has its figure too. So a pump's row is now and then 1 psi from its label, and so is a lesson's figure from the ledger's or the table's.
- A range is rounded inward, so that nothing unsafe looks safe. The least and the minimum go up, the greatest and the rating go down, and the other pressures are the nearest that fit with those. At a safe inlet pressure, no reading is past a limit.
- Your own figure reads as within a range just when it's safe. The pressure that an unsafe figure leads to, and the one in "As I see it", read as past a limit just when they are.
- A difference in a verdict is that of the two figures shown, or "less than 1" if they're the same. So 100 kPa can read as 14 or 15 psi. If your figure is within a psi of the range's other end, or of your other figure, the difference can be a whole psi short. The verdict then says that it "gives away more than" that.

### Saving, and the browser

- Everything is kept in the browser's ordinary storage, and nothing is sent anywhere. A reload loses an answer that hasn't been checked, a browser that's killed can lose the last minute's answers, and there's no export.
- The logbook opens any of your last 100 terrains again. "Start over" erases it, after a yes in a dialog.
- A saved drill is checked as it's read, apart from its weights and score. One that's damaged or has an unfair question gives a fresh drill and a notice, without asking. The old text stays in storage, but the page can't restore it.
- A drill from an earlier release opens with its answers. An untouched ranking in it is fitted as A > B > C > D, and an estimate from the first release may only catch someone who doesn't round. A release from before ranges can't read a drill that has one.
- Stet's pages are experimental, and this one has only been tried in Chromium, with touch emulated. It isn't laid out for high contrast or enlarged text.

## What is proved, and what is only tested

    stet prove    # proves the claims
    stet test     # runs the tests, which takes some minutes and needs Chromium

### Proved

These hold for every line, question and drill, with three gaps. The proofs cover the figures that the page works out, and not how it shows them. They cover the points, and not the pipe in between. They say nothing of a step that stops with an error.

| Subject | What is proved | Where |
|-|-|-|
| Pressure | From one point to the next, the pressure changes by just the climb, the friction and any pump. Apart from pumps, the pressure line falls while the liquid flows, and is level while it's stopped. The lowest and highest points are the ones that are named. | line |
| The ledger | It adds up to the pressure, and each row has the right figure for its climb, pipe or pump. The sections of pipe run end to end, each with its true size. | ledger |
| Fair questions | No question gets past the limits on pressure, on the gap between ranked points, or on a range. Friction never decides a stopped line, and the kinds take their turns. | promises/fairness, promises/marking, drill |
| Safe ranges | The true range has all the safe inlet pressures and no others, whatever the hidden one is. The points that set its ends are the worst at any inlet pressure. | promises/safety |
| Marking | Each kind of answer is marked right just when its rule says so. The order or range that's given as the answer is marked right, and a right range has no unsafe pressure in it. | question, promises/marking |
| Lessons about the flow | Each of the two applies just when its rule says so. Forgetting the stopped line is only blamed for a greatest that would take it past the rating. | question, promises/marking |
| Answering | A ranking can be checked just when its rule says so, and picking a flag places no other point. A second answer changes nothing, and a new one changes no earlier one, except that a full logbook drops its oldest. | ranking, drill |
| Weights | The weights that are kept with an answer are fitted to the logbook up to it, and answers that are too old have no say. The underrated effects are found and ordered by their rule. "As I see it" counts each effect at your weight, to within a kPa. | drill, fit, weights, expectation |
| The next terrain | Its effect is chosen by the rule, and is the one that's announced. An underrated effect decides it at your weight or less, with the allowances for an estimate and a range, and those that tie each get every kind in nine terrains. If the drill finds a question that catches all three weights, answering by them is wrong, even with each pressure rounded by under 10 kPa. | drill, promises/neglect |
| Figures in psi | Each is less than 1 psi out, or the nearest where the rule says so, and in kPa each is exact. The ledger, the table and a lesson's two figures add up. No gain reads as a loss, no loss as a gain, and a stopped line shows no friction. Along a line a higher pressure never reads lower, and ranked points stay at least 21 psi apart. | units, ledger, promises/psi |
| Ranges in psi | Every pressure in the range that's shown is safe. At either end, the sums begin with that end's figure, and no reading is past a limit. Your figure reads as within the range just when it's safe, and your least and greatest never change places. | shown_range, promises/psi |
| Starting over | Nothing is erased without a yes. This rests on Stet's experimental model of a page. | app |

### Only tested

The other rules are only tested. These are the main tests.

- **Everything that's drawn or worded** is read back and compared with answers worked out by hand, under each of the switches. That includes the diagnosis, the differences in a verdict, which gains are rounded the other way, and that a pressure line at 460 m is in the picture.
- **The fit** is a Bayesian estimate on a grid. Simulated learners get their weights back to within 20 points, and aren't accused when they're right, whatever margin they leave. A single weight of 0% or 50% is found within six answers, and a milder one takes longer.
- **The search** finds fresh terrain, and uses a line that's just within the limits. It catches all three weights of a learner who underrates something on every estimate and range, and on every ranking if one weight is 70% or less and 40 points below another. Friction's weight doesn't count on a stopped line.
- **The plan for each terrain** is tested for stopping every fifth line, for building estimates and ranges for 80%, and for giving turns to effects that are equally in doubt.
- **The figures on the screen are enough.** A test player reads only the screen, does its own arithmetic, and gets 15 questions in a row right.
- **Nothing gives a range away.** Before "Check", the page's text is the same whatever the hidden pressure is, and whether the typed figures are right or wrong.
- **Only a ranking that the learner put together is recorded,** whatever order the flags, letters and "Check" are pressed in.
- **No label covers another or is cut off** on some three dozen terrains, from 360 to 1,280 pixels wide. To make room, a point hides its labels while the chosen one is beside it. An answer's field shows its whole figure from 360 to 1,880 pixels.
- **The sliders** are tried with generated swipes, and the psi switch with the same drill played both ways.
- **Saving** is tried with reloads, two tabs, double clicks, damaged or full storage, and drills from three earlier releases.

## The code

It's all in site/src, and `stet release` writes the finished site to site/dist.

| Modules | What they have |
|-|-|
| line, ledger, range | They have the physics, the list of gains and losses, and the safe inlet pressures, in kPa. |
| units, shares, shown_range | They round a pressure, a sum and a range to the figures that are shown. |
| expectation | It works out what someone expects who miscounts an effect. |
| question | It says what makes a question fair and decisive, and marks a reply. |
| promises/ | It has the proofs about safety, fairness, marking, neglect and psi, in a file each. |
| terrain, dealer, stock | They invent questions, and keep those that were written by hand. |
| fit, weights, diagnosis | They measure the learner. |
| drill, ranking, session | They hold the state of a drill, and save it and the choice of psi. |
| faults, reasons | They find what's wrong with a range, and what decided a question. |
| verdict, lesson, words | They put those findings, and the figures, into words. |
| showing, plot | They say what an answered question shows for each setting of the switches, and where it goes in the picture. |
| app, scene, markers, slider, asking, debrief, working, profile, logbook, help | They are the views. |

A module's tests are beside it, under the same name. Crowded labels are tested in labels.tests, and the choice of psi in psi_choice.tests. The tests share values in samples, storage in staging, a learner's steps in player, the picture's scale in measure, their own arithmetic in walks, and old saves in golden/.

The page uses Stet's look, icons, tabs, dialogs, extra/sortable and extra/data_table. It leaves these parts, which might have fitted.

- The ledger and a range's heights are ordered lists, and not extra/data_table. A running sum's order mustn't change, and each height has to stand under its own kilometer.
- A range's two ends don't use widgets/range_slider, whose ends can't be empty or cross, as a learner's can.
- There are no widgets/shortcuts, since a round has few controls and the focus moves on by itself.
- There are no widgets/tooltips, since every figure that's needed is always in sight, on a touch screen too.
