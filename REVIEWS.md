# Reviews

Bugs 1 to 3 are fixed, and the owner has settled every question below. README.md has the rules as they stand.

## 2027-01-09, of 718568e

Two bugs, both in what a phone shows. I found no wrong measurement, ranking, score or lineup.

### Bugs

**1. On a phone held sideways, the bar hides the top of a stranger's sketch for the whole glance.**

- Input: at 667 by 375, press "Test my sketch", scroll down until all six people show, and pick one. The page scrolls back to the message by itself. Without scrolling, press "Try a stranger".
- Right: the whole sketch is in sight for its second and a half, as a clipping's is in the same window. Forehead and hair height are two of the features that she has to go by, she gets one look, and this round is scored.
- Seen: the sketch runs from −2 to 246 px, and the bar from 0 to 54. The top of the hair is hidden, and on a tall head so is the hairline, leaving a face cut off just above the brows. The next round is the same. It also happens at 667 by 340 and 690 by 390, but not upright or at 1280 by 600.

**2. When the clock runs out, the page jumps away from the clipping that she's using.**

- Input: at 390 by 780, file two jobs and take a third. Scroll to the clippings, tap "Download" on Senator Clipboard's with that button in the middle of the screen, and wait for zero.
- Right: her clipping and its focused button stay in sight. README.md says that the focus and the scroll stay put at zero, and that the bar doesn't cover the focus.
- Seen: the page jumps by a row of clippings. The button goes from 368 px down the screen to 1 px, wholly under the bar, and Senator Clipboard's drawing leaves the screen. The only drawing in sight is Senator Paperclip's, with its own buttons where her row was. It's the same with four clippings, but not at 1280 by 800.
- Also at zero: with six clippings and the focus on the oldest, that clipping comes down and nothing has the focus. The next Tab skips the other clippings, and goes to the closing.

### For the owner to decide

README.md names each of these, and each could catch a reader out.

- **Chapter 8 promises six people from the current crowd, and a clipping's round may have five.** File Senator Paperclip in the Assembly, choose the campaign team, and line the clipping up. Under "six people from the campaign team walk in, and exactly one of them was the subject" stand five Delegates and Senator Paperclip, who is the answer. TICKET.md also says six. Should the sentence change, or the round use the clipping's own crowd?
- **The clock can cost her a drawing while she's elsewhere.** With six clippings up, a job that she has left untouched is filed at zero, and takes down the oldest for good, even one that scored 100 and was never downloaded. Lining up clippings with a job open now invites this.
- **One press loses her guess and its mark.** After "Show me another face", choosing the first subject again doesn't bring them back. You settled this earlier, so it's listed only as tried.

### What I tried

I drove the released site in Chromium, in real time, at widths from 320 to 1500, with mouse and touch.

- For all 24 subjects of four invented Assemblies, the measurements at −200%, −100%, 0% and +200% and the ranking's figures matched a separate model in exact fractions. Back at 0%, the ink was the portrait's.
- So did the scores, verdicts and witness of 100 random jobs. Each was lined up, with the filed drawing as its sketch, the sitter there once, and the strangers' scores untouched.
- For 3,840 sitters from all four crowds, through the rules alone, no drawing that pushed the top three by 2, 3 or 4 notches the right way scored 100 and was spiked. The witness knew every caricature at +200%.
- Double clicks and taps on "Take a job", "File it" and "Line it up", two answers at once, a change of crowd in mid-glance, a guess carried through the crowds, a tab frozen past zero, downloads, Back, and serving from a folder all behaved.
- About 100 extreme drawings looked whole, by eye.

## 2027-01-09, of 3e7319d

A second look, at what the review above left out. I found one new bug, again in what the screen shows, and no wrong number. The code hasn't changed since that review.

### Bug

**3. Changing the crowd near the foot of an open job throws her down the page, and she never sees that the job was dropped.**

- Input: at 390 by 780, tick "No clock", file a job and take another. Scroll until the job's sheet ends 200 px down the screen, with Senator Paperclip's clipping whole below it. Choose the campaign team in the bar.
- Right: "You changed the crowd, so that job was dropped, unmarked." comes into sight, or at least the clipping stays where it was. The deadline ticket asked for "a sentence that says why". With a critique open in place of the job, the same steps give both.
- Seen: the page jumps by 867 px, and the screen shows only chapter 10. The clipping is wholly above the screen, and the sentence is 795 px above it. Nothing in sight says that her drawing has gone.
- It happened wherever I put the end of the sheet in the top half of the screen, also at 844 by 390 and 1280 by 720. At that last size, with the end at 345 px, she's still at the job: all three faces, the sliders' places and "File it" are in sight. They vanish, and the sentence is 150 px above the screen.

### For the owner to decide

- **On a touch screen, she can be drawing at zero and still miss the verdict.** README.md says that she's taken to it only if the focus isn't outside the job, but dragging a slider by finger doesn't move the focus. At 390 by 780, file two jobs, take a third and pick two features. Line up a clipping and answer. Scroll back until the first slider is 300 px down the screen, drag it, and wait. At zero she's left at the marks, with "Spiked." and its reason 340 px above the screen, and the critique's faces out of sight too. Without the trip to the lineup, she's taken to the verdict. Should a drag count as being at the job?
- **"Strangers you've recognized" can count someone she has just drawn.** After I filed Senator Paperclip, that sitter was the stranger in 26 of 600 rounds, and each was scored. A clipping's round of the same face isn't. Should sitters be passed over, as the essay's subject is?

### What I tried

I drove the released site in Chromium, with mouse, touch and keyboard.

- For all 24 subjects of three Assemblies, each in all four crowds, chapters 3, 6 and 7 named the same top three. Chapter 7's percentage fit the ranking's rounded figures, and the map's dots stayed on it. At the full push, the witness knew every caricature, and from 2 to 15 of 24 stock noses. No subject whose nose was both short and narrow was known by a stock one.
- Through about 3,800 random presses and slider moves across the essay, the clippings stayed the drawings that were filed, the scoreboard matched the strangers' answers, and the chapters agreed on the subject and the sketch. The closing's download had the ink that was on the screen.
- In 600 strangers' rounds, the right answer stood in each place 93 to 108 times, and was never the essay's subject.
- Tab and Shift+Tab through the whole page, at seven sizes from 320 to 1280 wide, never hid the focus, and nothing ran off the side.
- These behaved too: sorting the measurements and then moving the slider, a key in mid-glide, replacing a slider while a finger holds it, links into a chapter, leaving with a job open and coming back, German, Arabic and Turkish settings, dark and high-contrast modes, and the glance on a processor slowed six times.
