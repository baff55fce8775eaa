# Pressure Over the Hills

A pipeline drill. It draws a liquid line over invented hills, with pumps and changes of pipe size, and asks you to rank marked points by pressure, to estimate a gauge, or to find the safe range of inlet pressure. From your answers it works out how much of height, friction and pumping you really count, and builds the next terrain so that the one you underrate decides the answer.

- **Answer** by picking the flags from highest pressure to lowest, by dragging the letters, or by sliding or typing a reading or the two ends of a range. "Check" waits until at most one point lacks a place, and moving any letter places them all. For a range it waits for both ends. A swipe that scrolls the page leaves a slider's figure as it was.
- **Then the pressure line appears,** with the lowest and highest pressure at the km marks, and a note that a pump's intake and outlet can pass them. Where kilometers tie, it names the one nearest the inlet. Press anywhere on the picture to see the sums for that kilometer. "Stop the flow" takes friction away, and "As I see it" draws the line that your weights predict. That line may leave the picture, so the key gives its pressure at the chosen kilometer, even below 0 or above 4,000 kPa. "Show in psi" gives the same terrain in psi.
- **The logbook** opens any of your last 100 terrains again. It's all kept in your browser, and nothing is sent anywhere.

It's written in Stet, whose pages are experimental. It has only been tried in Chromium.

    stet run --watch    # serves it at http://127.0.0.1:8080, and needs Node 22.15 or later
    stet prove          # proves the claims
    stet test           # runs the tests, most of the page's in Chromium
    stet release        # writes the site to site/dist

## Ranges

- **An inlet pressure is safe** when every kilometer from 0 to 12 has at least the minimum of 300 kPa and at most the pipe's rating, both flowing and stopped. The rating is a multiple of 100 up to 4,000. The question shows both limits and every kilometer's height, and hides the inlet's pressure.
- **An answer is right** just when each figure is at its true end or up to 200 kPa inside it. A least above the greatest is taken, and is wrong.
- **The verdict** gives the true range and the kilometer that sets each end. For an unsafe figure it gives the worst kilometer, and for one that's too cautious, how much is given away. The picture draws both limits along the pipe, and a switch goes between the true least and greatest.
- **Forgetting the stopped line** has no weight of its own. If a wrong range would be right, with the same margin, on a line that only ever flowed, the lesson begins by saying so.
- **A range is only dealt** if it's at least 400 kPa wide, the limits on pressure and on the pressure line hold throughout it, and both ends of a pump's kilometer keep the minimum without its boost and the rating with it. Anyone who counts the announced effect at 80% or less, and the others in full, has a figure more than 100 kPa from any right one.
- **Both figures count in the fit,** as one answer, and a margin of up to 200 kPa isn't held against you.

## Showing psi

- **"Show in psi"** gives an answered terrain's pressures in psi, at 6.895 kPa to the psi, in the drill and in the logbook. Heights, distances and the lines in the picture stay as they are.
- **Questions are asked, answered and marked in kPa,** so there's no switch before "Check". It never changes a mark, the score, the weights or the next terrain.
- **It starts off, and is remembered** from one terrain to the next, after a reload and after "Start over".
- **Pressures, gains and losses are whole psi,** each less than 1 psi from its kPa figure. Rates have decimals.
- **A range is rounded inward, so nothing unsafe looks safe.** The least and the minimum go up, and the greatest and the rating go down, wherever they're shown. Your own figure reads as within the range just when it's safe. At a safe inlet pressure, no reading is past a limit.

## Limits

- **The weights are those of a learner who has been warned.** It's practice, so the drill announces which effect will decide the next terrain.
- **It uses the browser's ordinary storage.** A reload loses an answer that hasn't been checked, a browser that's killed can lose the last minute's answers, and there's no export. A release from before ranges can't read a drill that has one.
- **Six answers may very rarely name the wrong effect** as the least counted.
- **The diagnosis lags** a few answers behind a learner who changes.
- **The diagnosis may miss or misname a mistake** that the three weights can't express.
- **The page isn't laid out for high contrast or enlarged text.**

## Where the brief was silent

- **What do pumps do when the flow is stopped?** Here a valve at the far end is shut and each pump keeps its boost, so stopping changes friction alone. The page says so on those questions.
- **"Enough to tell"** is 150 kPa, and an estimate is right within 100 kPa.
- **"Underrated"** is a fitted weight of 80% or less. If none is, the next terrain tries the effect that's most in doubt.
- **Effects that tie for least counted** take turns of three terrains, a ranking, an estimate and a range. Only equal percents tie. Effects that are equally in doubt take turns too, and each gets all three kinds in nine terrains.
- **"Decisive"** means that someone who counts the underrated effect at its fitted weight or less, and the other two in full, gets the question wrong. For an estimate, that holds even if they round to the slider's 10 kPa, or expect something off the gauge and give its end. A range is always built for 80%, as an estimate is, which covers any lower fitted weight.
- **A second blind spot** could cancel the first, so the dealer also looks for a question that someone with all three fitted weights gets wrong, even if they round each pressure to 10 kPa. If it finds none, it deals one that is only decisive. That happens with rankings when the weights are nearly alike, since scaling every effect together keeps every order.
- **A figure past the other end of a range** is unsafe, and the verdict gives the limit that it passes. A least above the greatest is also said to be so.
- **The diagnosis** has a sentence for each underrated effect, the least counted first, with ties in the order height, friction, pumping. It says "may be" of anything that doesn't fit a weight's whole likely range. "You're ignoring" needs that range to be within 0% to 20%.
- **Counting friction on a stopped line** has no weight of its own. If a wrong answer there would be right on the same line flowing, the lesson begins by saying so. A ranking isn't right there if two of its points would tie. The fit takes such an answer like any other, so it may put it down to height or pumping.
- **Sums in psi still add up.** A ranking's or an estimate's pressure is always the nearest whole psi. A range's is the nearest that fits with its ends and limits. Where the nearest gains and losses wouldn't add up to a reading, one or more are rounded the other way: height first, then friction, and a pump last, since the picture has its figure too. So a pump's row is now and then 1 psi from its label, and so is a lesson's figure from the ledger's or the table's.
- **A difference in a verdict in psi** is that of the two figures shown, or "less than 1" if they're the same psi. So 100 kPa can read as 14 or 15 psi, and the mark goes by the kPa. If your figure is within a psi of the range's other end, or of your other figure, that difference can be a whole psi short of what you gave away. The verdict then says "more than".
- **On a range in psi,** the pressure that an unsafe figure leads to, and the one in "As I see it", read as past a limit just when they are.
- **A rate in psi** has up to three decimals per meter and two per kilometer.
- **The choice of psi** is shared by the browser's tabs. If it can't be read, the switch is off.
- Terrains go ranking, estimate, range, by their number. Every fifth line is stopped, unless it's a range, friction has to decide it or the search for terrain finds nothing.

## The rules, and what's proved

These are proved for every line, question and drill. Two gaps apply to all of them.

- **They cover the figures that the page works out, and not how it shows them.** That the picture, the tables and the sentences give those figures, and follow the switches, is only tested.
- **A "point" is a whole kilometer.** Nothing is proved of the pipe in between. A pump stands halfway between two points, so its intake can be some hundreds of kPa below the lowest at the km marks, and its outlet as far above the highest.

| Pressure | Where |
|-|-|
| The pressure at every point equals the inlet's plus the listed whole-number gains and losses. Each of those is the right figure for its climb, section of pipe or pump. | ledger.stet |
| From one point to the next, the pressure changes by just the climb, that pipe's friction and any pump. | line.stet |
| With the flow stopped, friction contributes nothing, and the pressure line is level except at pumps. With it on, the line falls along every kilometer, apart from a pump's boost. | line.stet, ledger.stet |
| The sections of pipe run end to end, and each has its true size. | ledger.stet |
| "At the km marks" has the points with the lowest and highest pressure. If points tie, it has the one nearest the inlet. | line.stet |

| Fair questions | Where |
|-|-|
| Any two points to be ranked differ by at least 150 kPa. | promises.stet |
| Flowing or stopped, every point has from 300 to 4,000 kPa, and the pressure line is no higher than 460 m. Both ends of a pump's kilometer have at least 300 kPa without its boost. | promises.stet |
| A range is at least 400 kPa wide, and is asked with the flow on. At any safe inlet pressure the rule above holds, and both ends of a pump's kilometer are within the rating with its boost. | promises.stet |
| Friction never decides a question about a stopped line. | promises.stet |
| Terrains go ranking, estimate, range, by their number. | drill.stet |

| Marking | Where |
|-|-|
| A ranking can be checked just when at most one point lacks a place. None has a place to begin with, and picking a flag places only that one. That moving a letter places them all is only tested. | ranking.stet |
| A ranking is marked right just when it has each point once, from highest to lowest. The order that's given as the answer is marked right. | question.stet, promises.stet |
| An estimate is marked right just when it's within 100 kPa. | question.stet |
| The true range has all the safe inlet pressures and no others, whatever the hidden one is. The points that set its ends are the worst at any inlet pressure. | promises.stet |
| A range is marked right just when each figure is at its true end or up to 200 kPa inside it. So one that's marked right has no unsafe pressure in it, nor a least above its greatest. | question.stet, promises.stet |
| "That would be right with the flow on" applies just to a wrong answer about a stopped line that would be right if it were flowing. It never applies to a range. | question.stet |
| "That would be right if the flow never stopped" applies just to a wrong range that would be right, with its 200 kPa of margin, if the line only flowed. Its greatest then always takes the stopped line past the rating. | question.stet, promises.stet |
| A question takes one answer, and a second changes nothing. Earlier answers stay as they were, except that a logbook of 100 drops its oldest. | drill.stet |
| "Start over" only erases the logbook after a yes in a dialog. This proof rests on Stet's experimental model of a page. | app.stet |

| Your weights, and the next terrain | Where |
|-|-|
| The weights that are kept with an answer are fitted to the logbook up to it, and only the last 16 answers have a say. That they're a good fit is only tested. | drill.stet, fit.stet |
| An effect is underrated just when its weight is 80% or less. The diagnosis takes each such effect once, the least counted first, with ties in the order height, friction, pumping. | weights.stet |
| If any effect is underrated, the next question is built around one that's counted least. Otherwise it's built around the one that's most in doubt. Either way, it's the effect that's announced. | drill.stet, weights.stet |
| Someone who counts that underrated effect at its fitted weight or less, and the other two in full, gets the question wrong. In a range, one of their figures is more than 100 kPa from any right one. That a range also catches everyone up to 80% isn't proved. | drill.stet, promises.stet |
| The drill also looks for a question that catches all three of your weights together. If it finds one, answering by those weights is wrong, even with each pressure rounded by under 10 kPa. That it finds one is only tested. | weights.stet, promises.stet |
| While the same underrated effects tie for least counted, any nine terrains in a row have a ranking, an estimate and a range for each. | drill.stet |
| The pressure in "As I see it" counts each effect at your weight for it, to within a kPa. | weights.stet |

| In psi | Where |
|-|-|
| The sums still add up. The ledger and the points side by side lead exactly from the inlet's figure to the point's, and the two figures in a ranking's or a range's lesson make up the difference between its points. | ledger.stet |
| A pressure, a gain, a loss or the difference of two readings is less than 1 psi from its kPa figure, and a ranking's or an estimate's pressure is the nearest. In kPa, all are exact. | units.stet, ledger.stet, range.stet |
| The least and the minimum are rounded up, and the greatest and the rating down. Every pressure in the range that's shown is safe, in either unit. With the inlet at an end, the sums begin with that end's figure, and no reading is past a limit as it's shown. | range.stet, promises.stet |
| Your figure reads as within the range just when it's safe, and your least and greatest never change places. The differences in a range's verdict are only tested. | promises.stet, range.stet |
| Along a line, a higher pressure never reads lower. Points to be ranked keep their order and are at least 21 psi apart. | promises.stet |
| The ledger never shows a gain as a loss, a loss as a gain, or friction on a stopped line. | promises.stet |

### Where the proofs stop

- **Terrain** is invented at random, and each is checked against these rules before it's asked. What's proved is that the check is enough, and that nothing gets around it. If none passes, a question that was written by hand is asked instead, with its flow on.
- **A saved drill** is checked as it's read. One that's damaged or has an unfair question gives a fresh drill and a notice, without asking. The old text stays in the browser's storage, but the page can't restore it. A readable drill's weights and score are taken as they were saved.
- **Answers from earlier releases** are kept as they are. An untouched ranking is fitted like any other, since it can't be told from a real A > B > C > D. An estimate from the first release may only catch someone who gives exactly the reading that they expect, while a new one allows for rounding.
- **Luck.** Someone whose sums are out by more than the rounding can still be right by chance.
- **Errors.** A rule says nothing of a step that stops with an error (a panic).

## What's only tested

- **The fit.** It's a Bayesian estimate on a grid. The 16th answer from the end still counts, and a newer one counts for more. Simulated learners get their weights back to within 20 points, have a single weight of 0% or 50% found within six answers, and aren't accused when they're right, whatever margin they leave in a range. A milder blind spot takes longer. It hasn't been tried on real learners, so read the percents as a guide and not as a grade.
- **That only a ranking which the learner put together is recorded.** A test presses flags, letters and "Check" in drawn orders, and reads back what's saved.
- **That the figures on the screen are enough.** A test player reads only the screen, does its own arithmetic, and gets 15 questions in a row right, including both ends of five ranges exactly.
- **That nothing gives a range away.** Before "Check", the page's text is the same whatever the hidden pressure is, and whether the figures typed are right or wrong. No reading or line is drawn.
- **That the psi switch only changes what's shown.** It's saved apart from the drill, and the marking, the fit and the dealer are never given it. Tests see that the saved drill is the same with it on or off, that nothing in the picture moves, that no psi shows before "Check" and no kPa after it, and that it's remembered.
- **That the nearest whole psi are used** for a ranking's or an estimate's gains and losses wherever they add up to the reading and to each effect's total, that the ledger's rows add up to the table's, and the rates in psi.
- **That no label covers another or a pump's icon, or is cut off,** on some three dozen terrains and on steep slopes, from 360 pixels wide to 1,280. That includes the learner's estimate, a range's heights, and a reading at any kilometer. A few terrains are also tried in psi. A marked point hides its own labels while such a reading is beside it.
- **That a swipe which scrolls changes nothing,** on drawn swipes from every slider, and that a slide, a tap or an arrow key still sets the figure. Touch has only been tried in Chromium's emulation.
- **That an answer's field shows its whole figure,** by touch or mouse, at two dozen widths from 360 pixels to 1,880.
- **Everything that's drawn or worded,** including the pressure line, the limits' lines, the verdicts, the standpipes, the ledger's rows for each liquid, the meters and the logbook. Tests read these back and compare them with answers worked out by hand. One sees that a pressure line at 460 m is in the picture. The "As I see it" line has no such limit. It leaves the picture on about 5% of terrains for someone who ignores height, and on half for someone who counts it backward.
- **That the search catches a learner who underrates something,** on every estimate and range, and on every ranking if one weight is 70% or less and 40 points below another. Friction's weight doesn't count on a stopped line.
- **That the search finds fresh terrain,** that every fifth line is stopped, that effects which are equally in doubt take turns, and that a line which is just within the limits is used.
- **How the page copes** with reloads, two tabs, double clicks, damaged or full storage, and drills that the first release and the last ones without ranges and without psi saved.

The physics is rounded for mental arithmetic, and has no surges, fittings or pump curves.

## The code

It's all in site/src.

| Files | What they have |
|-|-|
| line, ledger, range, units | The physics, the list of gains and losses, the safe inlet pressures, and rounding to psi |
| question, promises | What makes a question fair and decisive, and how it's marked |
| terrain, dealer, stock | Inventing questions |
| fit, weights, diagnosis | Measuring the learner |
| drill, ranking, session | The state of a drill, and saving it and the choice of psi |
| plot, words | Geometry and sentences |
| app, scene, markers, slider, asking, debrief, working, profile, logbook, help | The views |
| samples, staging, player, measure, golden/ | What the tests share |

The page uses Stet's look, icons, tabs, dialogs, extra/sortable and extra/data_table. It leaves these parts, which might have fitted.
- **extra/data_table, for one point's ledger.** That's a running sum with a bar for each step, whose order mustn't change, so it's an ordered list.
- **extra/data_table, for a range's heights.** Each has to stand under its own kilometer on the ruler, so they're an ordered list too.
- **widgets/range_slider, for a range's two ends.** Its ends can't be empty or cross, and a learner's can.
- **widgets/shortcuts.** A round has only a few controls, and the focus moves to the verdict and then to the next question by itself.
- **widgets/tooltips.** Every figure that's needed is always in sight, on a touch screen too.
