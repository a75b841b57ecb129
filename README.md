# What Makes a Caricature

This is an essay that you play with. A political cartoonist teaches her stand-in, the reader, to find a likeness before the deadline: see how a face differs from the crowd's average, and keep going in that direction.

It's a web page with no server, written in Stet. Stet's pages are experimental, and this one has been tried only in Chromium.

## Run it

You need Stet and Node 22.15 or later, and the tests also need Chromium.

    stet run --watch    # serves the page at http://127.0.0.1:8080
    stet test           # runs the tests
    slow/glance.py      # watches the lineup's scroll in real time
    stet prove          # proves the claims
    stet release        # writes the site to site/dist

## Draw a caricature

In chapters 1 to 8 you stretch invented faces, see a stock nose lose the likeness, and play a lineup. Chapter 9 puts that to work. Try this on a fresh page.

1. Scroll to chapter 9, "On deadline", and press "Take a job". Senator Paperclip sits for you. For more than a minute, tick "No clock" first.
2. Compare the sitter with the average. The hair is longer, the face is wider and the forehead is lower.
3. Pick Hair length, Face width and Forehead, and set their sliders to +2, +2 and −1.
4. Press "File it".

The page says "It runs. The witness knew Senator Paperclip at once." Your score is 84. Long hair and wide face are Caught, and low forehead is Timid, because one notch isn't enough.

## What's proved and what's only tested

The proofs cover the rules that work on numbers, for every input. **How the page uses those rules is only tested:** that each control does its own job and no more, that it uses the current crowd, subject or clipping, that an answer is kept when something else changes, and that the right thing is drawn and said.

| Rules about | Proved | Only tested |
|-|-|-|
| [Faces](#faces) | The range that invented faces fall in | Their spread within it |
| [Exaggeration](#exaggeration) | The measurements, and the three picks | The controls |
| [The ranking](#the-ranking) | The average and the order | The words, the map and the witness |
| [The guess](#the-guess) | That its mark never changes | Which crowd marks it |
| [The lineup](#the-lineup) | Who stands in it, and which rounds score | The choice of decoys, and the glance |
| [Jobs](#jobs) | The drawing, marks, score and clippings | The clock, and what a critique shows |
| [The ink](#the-ink) | The widths that are laid out | All that's drawn |
| [Her place on the screen](#her-place-on-the-screen) | Nothing | The focus and the scroll |

## The rules

"She" is the reader. The subject is the person whom the essay draws, and a sitter is one whom she draws in a job.

### Faces

A face is sixteen measurements, or features. Each has a usual value, and a scatter, which is how far invented faces typically stray from that value. There are four crowds: the Assembly, the campaign team, the budget committee and the lookalikes.

**No face represents a real person or an ethnic type.** This is kept by design, and can't be proved. Faces come from a random generator, with no photographs or measurements of anyone. Skin, eyelids, lips and hair texture don't vary, every nose is round, and people are named for stationery.

These are proved:

- Every feature is within 2.6 scatters of its usual value, with the next two exceptions.
- The campaign team and the budget committee may differ in the smile, the brows' height and slant, and the hair's height.
- The lookalikes gather round the subject's top three features in the Assembly. So they alone may share a build of face, which is that of one invented person.
- The subject has the same face in every crowd.

It's only tested that in every crowd each feature follows one bell curve, no two features go together, and nobody has a twin.

### Exaggeration

These are proved:

- **With no exaggeration, every feature returns exactly to its original value.**
- Each feature has limits to what can be drawn, and exaggeration stops there.
- −100% gives the average, and −200% gives the opposite face as far as that can be drawn.
- A positive exaggeration never moves a measurement toward the average, and dragging the slider one way never turns a measurement back.
- Features that aren't chosen keep their measurements, and the stock nose changes only the nose's.
- At most three different features are picked at once. A pick leaves the others alone, except that a fourth replaces the oldest.

It's only tested that chapters 4 and 9 say when a feature has been stopped.

### The ranking

A feature is as unusual as its number of standard deviations from the mean of the crowd, which includes the subject. Its weight is the square of that figure, rounded down to a millionth.

These are proved:

- **Distinctive features are ranked by how unusual they are within the current crowd.** The ranking has each feature once, the heaviest first, and ties go from hair to chin. The top three are its first three.
- The average is the mean, to the nearest tenth of a millimeter.

These are only tested:

- The words, the map and the percentages follow the current crowd. Tests read the chapters back in all four, and compare them with a plain model of the sums.
- The witness names whoever departs from the average in most nearly the same direction as a drawing.

### The guess

In chapter 3 she guesses the subject's top three.

These are proved:

- Once the answer is revealed, her guess has a mark unless nothing was picked. The mark counts her picks among the three answers.
- **A guess's mark never changes,** whether by a later pick or a second reveal.

These are only tested:

- She has one guess, which lasts until she chooses another subject or invents a crowd.
- It's marked against the top three in the crowd that's current when she presses "Check my eye" or "Just tell me".
- In any other crowd the mark stays, and the verdict names the crowd that gave it. The ranking and "What stands out" follow the current crowd, and the ticks stay on her picks.

### The lineup

A round of chapter 8 shows a sketch, and then six people. The sketch is her own from chapter 7, a stranger's, or a clipping that she plays with "Line it up".

These are proved:

- **Each lineup contains its subject exactly once.** This goes by the measurements, so a twin is left out.
- A round with her own sketch or a stranger's has six different members of one crowd, provided that five of that crowd don't have the subject's face.
- A stranger's sketch is made from the face of that lineup's subject, though how each style draws it is only tested.
- **The sketch in a clipping's round is exactly the drawing that was filed,** and its sitter is the right answer, even in a crowd that they don't belong to.
- The other five in a clipping's round come from the crowd, with neither the sitter's face nor their name, provided that it has five such people. A namesake is passed over because the answer is told by name.
- A round is won exactly when the person picked is its subject. A second answer is ignored, and answering changes nothing else in the round.
- Only the first answer to a stranger's round adds to the scores. A new round replaces any that's under way, and one that's replaced or dropped isn't scored.
- **Lining up a clipping changes no clipping and no tally.** Starting or answering any round leaves those as they were, along with any job or critique.

These are only tested:

- The sketch shows for a glance of a second and a half, unless she has ticked "No hurry". The round's message gets the focus, and the keyboard can start a round.
- The subject stands in a random place, and the decoys are the five whom the witness finds most like them. So in its own crowd, a clipping has the lineup that any other round would.
- Changing the crowd or the subject drops any round, even a clipping's.
- An open job's clock runs on during a round.
- Chapter 8 promises "at least five" from the crowd in every round, so its words are no clue to the answer.

### Jobs

In chapter 9, a job brings a sitter from the current crowd. She picks up to three features, and pushes each by up to four notches either way. Filing the job brings a critique, and hangs her drawing as a clipping.

These are proved:

- Sitters come seat by seat, skipping the essay's subject. A dropped job uses up its seat.
- A notch adds the feature's scatter, as far as can be drawn. A feature that isn't picked has no push.
- **Her drawing differs from the sitter in three features at most, and a feature at 0 is exactly the sitter's.**
- Each pushed feature gets the first mark in the table below that fits. Marks go by the slider, so +4 earns as much as +2.
- The score is her total as a percentage of the top three's weights, with halves rounded up, and never below 0.
- **No drawing outscores the top three, all Caught, which score 100. Reversing a Backward push never lowers the score.**
- The drawing runs if it scores at least 50 and the witness names the sitter. Otherwise it's spiked.
- **A job is filed once at most, and its clipping never changes afterward.** Filing closes the job, counts it once in the tally, and hangs its drawing, sitter, crowd and score ahead of the five newest clippings. With no job open, filing does nothing.
- Taking, drawing or dropping a job leaves the clippings and the tally alone.

| Mark | When | It earns |
|-|-|-|
| Stock | The feature is ordinary in the sitter: under half a standard deviation from the mean | nothing |
| Backward | It's pushed against the way that the sitter differs from the mean | minus its weight |
| Timid | It's pushed one notch | half its weight |
| Caught | Otherwise | its weight |

These are only tested:

- A job is filed when she says so, or after 60 seconds unless she took it with "No clock". The clock runs on in a hidden tab.
- A critique lists her marks, and any of the top three that she missed. It always shows five faces: her drawing, the cartoonist's, the average of the job's crowd, the sitter, and whoever the witness named, even if that's the sitter again.
- Changing the crowd or the subject, or inventing a crowd, drops an open job or closes the critique, and keeps the clippings. Choosing the crowd or the subject that's already current drops nothing.
- She can download each clipping, and the sketch in the closing chapter.
- A job can be drawn by keyboard, and fits a phone.

### The ink

It's proved that the face, the jaw, the mouth, the nose, the eyes and the gap between them are laid out just as wide as they're measured, so one width never gives way to another.

These are only tested, by reading the SVG paths of generated faces:

- Each feature is inked to scale and in the right direction, and the words for it agree.
- The one exception is that hair always comes at least halfway down from the crown to the eyes. So very short hair on a very low crown may end lower in a caricature than in the portrait.
- The mouth stays on the head. Cheeks puff out round a mouth that's wider than its jaw.
- A nose that reaches an eye passes behind it, and keeps its size.
- The hair and the ears have an ink line wherever their edges show, and those lines end behind the head. Beside a narrow jaw, the hair sweeps up to meet it and an ear's lobe curls in. The blue tracings leave those ends off.
- A face and any tracing over it stay on their paper, shrunk to fit if need be.

### Her place on the screen

These are only tested, in Chromium, on chosen and generated windows and scroll positions. "In sight" means wholly on the screen and below the bar at the top. "Zero" is the moment when a job's clock runs out.

- Tab marks every feature that the pointer can, and the bar doesn't cover the focus.
- **Unless she scrolls, every round's sketch is in sight for its whole glance,** in any window of at least 320 by 340. Links glide, but a round jumps, and only as far as it has to.
- **When the clock or a change of crowd or subject ends a job, she either sees the job's message or keeps her place.** The focus isn't lost, or pushed under the bar.

Her place is the focused control, if its middle is on the screen and below the bar, and it isn't the bar's or the job's. Otherwise it's whatever is at the middle of the screen, or the job's message if that's in sight above it.

- When a job is dropped or a critique is closed, the sentence that says why comes into sight if she has scrolled past it and any of its sheet still shows below the bar. Otherwise she keeps her place.
- At zero she's taken to the verdict if she's at the job. That means that the focus isn't outside the job, and that either its sheet is at the middle of the screen, or the middle of her drawing or of its focused control is showing. Dragging a slider by finger gives it the focus.
- If the sheet is at the middle of the screen and the focus is elsewhere, zero brings the verdict into sight and leaves the focus alone. But a focused control that's her place is kept instead.
- Anywhere else she keeps her place at zero, so a clipping's focused button keeps its height, though it may change column. If that clipping comes down, the same button of the oldest that's left gets the focus. If she has scrolled away from one of the job's controls, the job's sheet takes its focus. Neither pulls her back.

## Limits

- Nothing is saved. A reload, a new subject or an invented crowd starts the work over, without asking. Only a reload clears the lineup's scores, the clippings, their tally and the place in the order of sitters.
- The witness favors caricature by construction, so it illustrates the idea and isn't evidence for it. The page calls it a toy model.
- A part that keeps its measurement may still move or look smaller. A longer nose pushes the mouth down, for instance.
- Eyes that are too wide for their face bulge past it. A low, heavy or steep brow may overlap an eye, where it reads as a scowl.
- A job that she hasn't touched is still filed at zero. With six clippings up, that takes down the oldest for good.
- A stranger in the lineup may be someone whom she has drawn, and that round is scored like any other.
- A job's picker draws no calipers, since the chapter gives no hints.
- If a sitter is so plain that one of their top three is ordinary, that one is Stock if pushed and Missed if not, and 100 may be out of reach.
- At 667 pixels wide, "Can't be drawn any further." wraps, and moves its slider down by 15 pixels.
- At 320 pixels wide, clippings that she's looking at without the focus can shift by about 21 pixels at zero.
- The page stays light on a dark device, since it's ink on paper.
- The closing's two citations haven't been checked against the sources.

## The code

It's all in site/src. The rules have no vars or views, and can be read in this order:

1. `face`, `picks` and `crowd` have the features, the average, the ranking and the top three.
2. `caricature`, `witness` and `words` exaggerate, recognize and describe a face.
3. `cast` invents the crowds, and `guess` marks her guess.
4. `draft`, `marking`, `job` and `newsroom` take a job from its sliders to its clipping.
5. `lineup` and `round` make a round, and `game` says what starts, ends and outlasts one.

`desk` holds the state that the chapters share, and `place` keeps her place when a job ends. drawing/ turns measurements into ink, chapters/ has the views, and `app` puts them in order.

A file's tests are beside it. In chapters/, zero.tests, interruption.tests and glance.tests check her place on the screen, and clipping_rounds.tests plays the clippings. The shared helpers are in helpers.tests, reading.tests and chapters/*_steps.tests.

model.tests is the plain model. In drawing/, ruler.tests measures the ink, loupe.tests finds what shows once it's painted, and layer_order.tests names the layers for both. Keep these, and the claims' and tests' own sums and tables, apart from the code that they check.

The table of measurements is extra/data_table, and the controls have the starter's look. The ranking is an ordered list and not a data table, since it's a chart whose order mustn't be changed. A critique's marks are a list too, of six remarks at most. The crowds aren't widgets/tabs, since all four caricatures have to show at once and the choice affects the whole page.
