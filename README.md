# What Makes a Caricature

An essay that you play with, in which a political cartoonist teaches her stand-in to find a likeness before the deadline.

Read it from the top. Pick a subject from a crowd of invented faces, watch their average emerge, and guess what's unusual about your subject. Drag a slider to stretch those differences, or go through the average to the opposite face. See a stock big nose lose the likeness, change the crowd, and exaggerate only three features. Pick the subject out of a lineup. Then draw new sitters against the clock, have them marked, put your clippings in front of the lineup, and download your sketches.

It's a web page with no server, written in Stet. Stet's pages are experimental, and this one has been tried only in Chromium. These commands need Node 22.15 or later.

    stet run --watch    # serves it at http://127.0.0.1:8080
    stet test           # runs the tests, some of them in Chromium
    slow/glance.py      # watches the lineup's scroll in Chromium, in real time
    stet prove          # proves the claims
    stet release        # writes the site to site/dist

## Its rules

A face is sixteen measurements, or features. Each has a usual value, and a scatter, which is how far invented faces typically stray from that value.

The proofs cover the rules that work on those numbers. **How the page uses the rules is only tested:** that each control does its own job and no more, that it uses the current crowd, subject or clipping, that the answer is kept when the reader changes something else, and that the right thing is drawn and said. That holds for every rule below.

**With no exaggeration, every feature returns exactly to its original value.** This is proved for every face, average and choice of features. It's also proved that:

- −100% gives the average, and −200% gives the opposite face as far as that can be drawn.
- A positive exaggeration never moves a measurement toward the average, and dragging the slider one way never turns a measurement back.
- Features that aren't chosen keep their measurements, and the stock nose changes only the nose's.
- At most three different features are picked at once. A pick leaves the others alone, except that a fourth replaces the oldest.

A part that keeps its measurement may still move or look smaller. A longer nose pushes the mouth down, and a face that's too big for its paper is shrunk to fit.

The face, the jaw, the mouth, the nose, the eyes and the gap between them are proved to be laid out just as wide as they're measured. That the ink follows all sixteen measurements is only tested, and there's one exception: very short hair is lengthened on a very low crown, where it would otherwise end above the head.

**Distinctive features are ranked by how unusual they are within the current crowd.** Unusual means standard deviations from the crowd's mean, and the subject counts as one of the crowd. For any face and crowd, it's proved that the ranking has each feature once, most unusual first, and that ties go from hair to chin. It compares the square of that figure, rounded down to a millionth. It's also proved that the average is the mean, to the nearest tenth of a millimeter, and that the subject has the same face in every crowd.

Tests choose each of the four crowds, read back the chapters that depend on it, and compare them with a plain model of the sums.

**A guess's mark never changes.** The reader has one guess, which lasts until she chooses another subject or invents a crowd. It's marked against the crowd that's current when she presses "Check my eye" or "Just tell me", and in any other crowd the verdict names that one. The ranking and "What stands out" go on following the current crowd, and the ticks stay on her picks.

It's proved that a revealed guess has a mark unless nothing was picked, that the mark counts her picks among the three answers, and that neither a later pick nor a second reveal changes it. That those answers are the current crowd's top three, and that the mark survives a change of crowd, are only tested.

**Each lineup contains the subject exactly once.** This is proved of every lineup that can be made. It goes by the measurements, so a twin is left out. It's also proved that:

- A round with a stranger's sketch or chapter 7's has six different members of one crowd, provided that five of that crowd don't have the subject's face. That invented crowds have no twins is only tested.
- A stranger's sketch is made from the face of that lineup's subject. How each style draws it is only tested.
- A round is won exactly when the person picked is its subject. A second answer is ignored, and answering changes nothing else in the round.

That the subject stands in a random place, and that the scoreboard counts each stranger once, are only tested.

**No face represents a real person or an ethnic type.** This is kept by design, and can't be proved. A face comes from a random generator, and there are no photographs or measurements of anyone. Skin, eyelids, lips and hair texture don't vary, every nose is round, and people are named for stationery.

What's proved is the range that invented faces fall in: every feature is within 2.6 scatters of its usual value, with two exceptions. The campaign team and the budget committee may differ in the smile, the brows' height and slant, and the hair's height. The lookalikes gather round the subject's top three features in the Assembly, whichever those are, so they can share a build of face with that one invented person. How faces are spread within the range is only tested: in all four crowds, each feature follows one bell curve, and no two go together.

The ink, the words, the witness's matches, the map and the percentages are only tested. A ruler reads a portrait's SVG paths, and checks on generated faces that each feature is inked to scale and in the right direction, that the words for it agree, that the mouth stays on the head, that the nose never covers an eye, that the hair and the ears are lined wherever they show, that each ear's line reaches the head, and that the face and any tracing stay on its paper. It's also tested that Tab marks every feature that the pointer can, and that the bar at the top doesn't cover the focus.

## On deadline

In chapter 9, a job brings a sitter from the current crowd, seat by seat, skipping the essay's subject. The reader picks up to three features, and pushes each by up to four notches either way. A notch is the feature's scatter. The job is filed when she says so, or after 60 seconds unless she took it with "No clock".

Each pushed feature gets the first mark that fits, going by its slider. A feature's weight is the squared figure that orders the ranking.

| Mark | When | It earns |
|-|-|-|
| Stock | The essay calls it ordinary in the sitter | nothing |
| Backward | It's pushed against the way that the sitter differs from the mean | minus its weight |
| Timid | It's pushed one notch | half its weight |
| Caught | Otherwise | its weight |

The score is her total as a percentage of the top three's weights, with halves rounded up, and never below 0. The drawing runs if it scores at least 50 and the witness names the sitter. The critique shows her drawing, the cartoonist's, the sitter, the average of the job's crowd, and whoever the witness named. The last six drawings hang as clippings, and a tally counts them all. Changing the crowd or the subject, or inventing a crowd, closes the critique and drops an open job.

**Her drawing differs from the sitter in three features at most, and a feature at 0 is exactly the sitter's.** This is proved of the measurements, for every sitter and every setting of the sliders. It's also proved that a notch adds the scatter as far as can be drawn, and that a feature which isn't picked has no push.

**A job is filed once at most, and its clipping never changes afterward.** It's proved that filing closes the open job, counts it once, and hangs its drawing, sitter, crowd and score ahead of the five newest clippings, which stay as they were. With no job open, filing does nothing. It's also proved that taking, drawing or dropping a job leaves the clippings and the tally alone, and that each sitter comes from the next seat that isn't the subject's. That the clippings survive a new crowd or subject is only tested.

**No drawing outscores the top three, all Caught, which score 100. Reversing a Backward push never lowers the score.** These are proved for every sitter, crowd and setting of the sliders. So are the table of marks, the score's rounding, and the verdict that follows from a score and the witness's answer.

The rest is only tested: the clock, which changes drop a job, whom the witness names, the cartoonist's drawing, the critique's other faces and its list of marks and misses, the downloads, the keyboard and the layout on a phone.

## Lining up a clipping

"Line it up" plays a clipping as a round of chapter 8, with its sitter as the right answer and decoys from the current crowd. It replaces any round that's under way, unscored, and leaves an open job running.

A clipping outlasts its crowd, so its sitter may not be in the current one. Six people from that crowd would then leave no right answer. So the sitter walks in all the same, with five from the current crowd. Anyone there who has the sitter's name is passed over, or the answer could read "No, you picked Senator Paperclip. It was Senator Paperclip." Chapter 8 promises "at least five" from the crowd in every round, so its words are no clue to the answer.

It's proved that the sitter is the right answer. The other five are proved to come from the crowd, with neither the sitter's face nor their name, provided that it has five such people. It's only tested that they're the five most alike, and so the same as in any other round when the sitter is in the crowd.

**The sketch in a clipping's round is exactly the drawing that was filed.** It's proved that a round made from a clipping has that clipping's drawing as its sketch, in any crowd, and that answering leaves it alone.

**Lining up a clipping changes no clipping, no tally and none of the strangers' scores.** It's proved that starting or answering a round leaves the clippings, the tally and any job or critique as they were, and that only a stranger's round adds to the scores. That a replaced round isn't scored is only tested.

The second and a half, the focus, the keyboard and the message are only tested.

## Her place on the screen

These rules are only tested, in Chromium, on chosen and generated windows and scroll positions. "In sight" means wholly on the screen and below the bar.

**Unless she scrolls, every round's sketch is in sight for its second and a half,** in any window of at least 320 by 340.

**When the clock or a change of crowd or subject ends a job, she either sees the job's message or keeps her place.** The focus isn't lost, or pushed under the bar. Her place is the focused control, if that's in sight and isn't the bar's or the job's. Otherwise it's whatever is at the middle of the screen, or the job's message if that's in sight above it.

- When a job is dropped or a critique is closed, the sentence that says why comes into sight if she has scrolled past it and any of its sheet still shows below the bar. Otherwise she keeps her place.
- At zero she's taken to the verdict if she's at the job. That means that the focus isn't outside the job, and that her drawing or its focused control is on the screen, or its sheet is at the middle. Dragging a slider by finger gives it the focus.
- If the sheet is at the middle of the screen and the focus is elsewhere, zero brings the verdict into sight and leaves the focus alone.
- Anywhere else she keeps her place at zero, so a clipping's focused button keeps its height, though it may change column. If that clipping comes down, the same button of the oldest that's left gets the focus. If the focus was on one of the job's controls, the job's sheet gets it. Neither pulls her back.

## Choices and limits

- Nothing is saved. A reload, a new subject or an invented crowd starts the work over, without asking. Only a reload clears the lineup's scores, the clippings, their tally and the place in the order of sitters.
- The lookalikes may share a build of face, since it's that of one invented person. No other crowd may.
- Each feature has limits to what can be drawn. Exaggeration stops there, and chapters 4 and 9 say when it has.
- Hair always comes at least halfway down from the crown to the eyes. So very short hair on a very low crown may end lower in a caricature than in the portrait.
- One width never gives way to another. Cheeks puff out round a mouth that's wider than its jaw, and eyes that are too wide for their face bulge past it.
- A nose that reaches an eye passes behind it, and keeps its size. A low, heavy or steep brow may overlap an eye, where it reads as a scowl.
- The hair and the ears have an ink line wherever their edges show, and those lines end behind the head. Beside a narrow jaw, the hair sweeps up to meet it and an ear's lobe curls in. The blue tracings leave those ends off.
- The witness names whoever departs from the average in most nearly the same direction as the drawing. That favors caricature by construction, so it illustrates the idea and isn't evidence for it. The page calls it a toy model.
- A lineup's decoys are the five people whom the witness finds most like its subject.
- A round jumps as far as it takes to show its sketch, where links glide, so that none of the second and a half is lost. Changing the crowd or the subject drops any round, even a clipping's.
- A critique always shows five faces, so the sitter is there twice when the witness is right.
- A dropped job uses up its seat. Choosing the crowd or the subject that's already current drops nothing.
- A job's clock runs on in a hidden tab.
- A job that she hasn't touched is still filed at zero. With six clippings up, that takes down the oldest for good.
- A stranger in the lineup may be someone whom she has drawn, and that round is scored like any other.
- A job's picker draws no calipers, since the chapter gives no hints.
- Marks go by the slider, so +4 earns as much as +2.
- If a sitter is so plain that one of their top three is ordinary, that one is Stock if pushed and Missed if not, and 100 may be out of reach.
- At 667 pixels wide, "Can't be drawn any further." wraps, and moves its slider down by 15 pixels.
- At 320 pixels wide, clippings that she's looking at without the focus can shift by about 21 pixels at zero.
- The page stays light on a dark device, since it's ink on paper.
- The closing's two citations haven't been checked against the sources.

## The code

In site/src, `face`, `caricature`, `crowd`, `cast`, `picks`, `guess`, `lineup`, `round`, `witness`, `draft`, `marking`, `job` and `newsroom` are the rules, and have no vars or views. `desk` is the state that the chapters share, `place` keeps the reader's place on the screen, drawing/ turns measurements into ink, and chapters/ has the essay. model.tests is the plain model, drawing/ruler.tests is the ruler, and drawing/loupe.tests finds what shows once the layers are painted. Keep them apart from the code that they check.

The table of measurements is extra/data_table, and the controls have the starter's look. The ranking is an ordered list and not a data table, since it's a chart whose order mustn't be changed. A critique's marks are a list too, of six remarks at most. The crowds aren't widgets/tabs, since all four caricatures have to show at once and the choice affects the whole page.
