# What Makes a Caricature

An essay that you play with, in which a political cartoonist teaches her stand-in to find a likeness before the deadline.

Read it from the top. Pick a subject from a crowd of invented faces, watch their average emerge, and guess what's unusual about your subject. Drag a slider to stretch those differences, or go through the average to the opposite face. See a stock big nose lose the likeness, change the crowd, and exaggerate only three features. Then pick the subject out of a lineup, and download your sketch. Nothing is saved, so a reload starts the lesson over.

It's a web page with no server, written in Stet. Stet's pages are experimental, and this one has been tried only in Chromium. These commands need Node 22.15 or later.

    stet run --watch    # serves it at http://127.0.0.1:8080
    stet test           # runs the tests, two of them in Chromium
    stet prove          # proves the claims
    stet release        # writes the site to site/dist

## Its rules

**With no exaggeration, every feature returns exactly to its original value.** This is proved for every face, average and choice of features. It's also proved that −100% gives the average, that −200% gives the opposite face as far as that can be drawn, that features which aren't chosen stay as they are, and that a positive exaggeration never moves a feature toward the average. The stock nose is proved to change only the nose.

**Distinctive features are ranked by how unusual they are within the current crowd.** Unusual means standard deviations from the crowd's mean, and the subject counts as one of the crowd. It's proved that the ranking has each feature once, in order of the square of that figure, rounded down to a millionth. The average is proved to be the mean, to the nearest tenth of a millimeter. That the page passes the current crowd to the ranking is only tested, as is the order of ties, which is from hair to chin.

**Each lineup contains the subject exactly once.** This is proved of every lineup that can be made, and it goes by the measurements, so a twin is left out. A lineup is proved to have six people if five others were offered. That the page offers them, draws that lineup and marks the answer correctly is only tested.

**No face represents a real person or an ethnic type.** This is kept by design, and can't be proved. A face is sixteen numbers from a random generator, and there are no photographs or measurements of anyone. Skin, eyelids, lips and hair texture don't vary, every nose is round, and people are named for stationery. A test checks that no two features go together in the Assembly. It's proved that the habits which set the campaign team and the budget committee apart touch only the smile, the brows' height and slant, and the hair's height. The lookalikes gather round one invented subject's top three features.

It's also proved that the subject has the same face in every crowd, that at most three different features are picked at once, and that a lineup can be answered only once.

The drawing, the witness, the map, the percentages and everything that the views show are only tested. Page tests read the figures and portraits back.

## Choices that the brief left open

- Each feature has limits to what can be drawn. Exaggeration stops there, and the slider's chapter says when it has. A face's outline also gives way to eyes or a mouth that wouldn't fit in it.
- The witness names whoever departs from the average in most nearly the same direction as the drawing. That favors caricature by construction, so it illustrates the idea and isn't evidence for it. The page calls it a toy model.
- A lineup's decoys are the five people whom the witness finds most like its subject.
- The page stays light on a dark device, since it's ink on paper.

## The code

In site/src, `face`, `caricature`, `crowd`, `cast`, `picks`, `lineup`, `round` and `witness` are the rules, and have no vars or views. `desk` is the state that the chapters share, drawing/ turns measurements into ink, and chapters/ has the essay.

The table of measurements is extra/data_table, and the controls have the starter's look. The ranking is an ordered list and not a data table, since it's a chart whose order mustn't be changed. The crowds aren't widgets/tabs, since all four caricatures have to show at once and the choice affects the whole page.
