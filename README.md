# Raked Lines, Rising Tide

A shore seen from above, drawn in the browser by WebGPU. Each morning an artist rakes a new labyrinth into pale and black sand. The tide comes in, and its waves rock the grains into ripples: furrows that suit the waves' spacing grow, others fork, join or fade, and black grains collect in the troughs. At low tide the evening sun gilds the lines that survived, and their banks. At night a storm planes the same sand flat for tomorrow. A day takes about two and a half minutes.

    stet run     # serves it at http://127.0.0.1:8080
    stet test    # runs the tests, and with --scripts those in test/
    stet prove   # proves the claims

## Playing
| You can | Key | |
|-|-|-|
| Drag a rake | 1, 2, 3 | Fine, medium or broad, on dry sand or under the waves. Under the waves that suit the rake, lines along the shore last best. Under finer waves, lines that run toward the sea do. |
| Undo | U, Ctrl+Z | At low tide, takes back your latest stroke, for your last ten. |
| Set down a stone, or lift one | 4 | The water is weak behind it, and over several tides leaves a bank around that shelter. There can be twelve, and the storm takes them. |
| Choose the waves | C, G, L | Calm waves suit the fine rake, gentle ones the medium rake, and lively ones the hoe. Calm water can't lift black grains, so it leaves a dark ghost of the drawing. The sand feels weaker waves at once, though the picture takes a few seconds to settle. The night's storm ignores your choice. |
| Call the tide | T | At low tide, as often as you like on one drawing. Unless you rake, no patch scores more than an earlier tide left it that day. |
| Smooth the sand | S | At low tide, this brings on the storm. Nobody can rake during it. |
| Send the artist away | A | The sea then waits until you call it. |
| Show the outline | O | The lines as they were raked: gold where they survive, blue where they don't, and white while they wait for the tide. |
| Keep the drawing | K | Saves it in the sketchbook, at any time of the day or night. |
| Open or close the sketchbook | B | Each sketch has its picture, its figures, "Rake again" and "Remove", which asks first. While it's open at low tide, the sea waits, and T, S and Undo do nothing. |

With only a keyboard, the arrow keys move a ring over the shore, and two at once move it diagonally. Space lowers or lifts the rake there, or a stone.

Undo, Keep and Remove answer with a notice, which takes the place of the last one. It shows under the caption, or above the book while that's open, and from 320 pixels wide it covers no button.

On a touch screen, a pinch doesn't zoom the page, and one finger scrolls the book. If a browser is set to zoom anyway, then for as long as it's zoomed a finger moves the view and doesn't rake, and a pinch anywhere brings the page back.

## Undo
**Undo takes back your latest stroke as if you had never made it.** The sand goes back at once, and the figure, the gold, the outline and today's drawing follow. Whatever the artist and the low tide's waves have done since stays done, as they would have done it without that stroke. Pressed again, it takes back the one before, for your last ten strokes. If your rake is down, it's lifted. A press that moved no sand isn't a stroke. The sea then waits, as it does after a stroke. Undo never takes back a stone or a stroke of the artist's, never changes the sketchbook, and has no redo.

**It works at low tide, on the strokes that you've made since that low tide began.** A stroke begins when it first moves sand. If your rake is down as a tide ends, whatever it rakes from then on is a new stroke, which Undo takes back, and what it raked before stays. When Undo takes nothing back, it changes nothing, leaves your rake down, and says why. During a tide or a storm its button is disabled, and its keys say why. While the book is open it does nothing, and says nothing.

## The sketchbook
**A sketch** is every stroke that has moved sand today and hasn't been taken back, the artist's or yours, counted or waiting, in the order that they began, and the stones now down. It has each stroke of the artist's that had a tine on the shore, even if it moved no sand. In the storm, it has the stones as they stood when that began. Keep refuses, and says why, if there's no stroke, if the book already has this drawing or eight others, if the strokes total over 20,000 cells, or if the browser can't save. Sketches and their figures last through a reload. If what's saved can't be read, the book is empty and says so, and the next Keep puts the old text aside under the key `sketchbook.unread`. A second unreadable book replaces the one that was put aside.

**Rake again** works only at low tide, and brings on the storm. Next morning the artist sets down the sketch's stones and rakes its strokes, in place of a new design and her own stone, even if she has been sent away. She takes at most 40 seconds. Calling the tide or the storm, or sending her away, stops her. If she's asked back that morning, she starts the sketch again if she was stopped, and otherwise adds nothing. A sketch is never scaled: the middle of its shore goes on the middle of this one, and whatever falls off is left out. Where your whole rake was off its own shore, she rakes nothing, on any shore. Drawings are pictured and compared without those parts too, so one that differs from a sketch only there is already kept.

**A day's first tide is a trial of a sketch** if the day's strokes and stones were exactly the sketch's when it began, with not even one tine fallen off the shore, and if until it ended nobody raked, no stone was set down or lifted, and one choice of waves stood. It isn't one if other waves have worn the drawing: that is, if they were the choice at any time since its first stroke began, and the page's figure is under 95% as the tide begins. A stroke that was taken back doesn't count as the first. As a trial ends, the page's figure is noted for that sketch under those waves, in place of any earlier one. Keeping a drawing later that day, unchanged since such a tide, notes that figure too. Nothing else notes one. A false figure that an older page noted stays until a new trial replaces it. On a day when she rakes a sketch, the first evening says "Noted in the sketchbook", or "Not noted" and why. On other days it only speaks if the tide was a trial of a sketch in the book.

## Limits
- **The shore takes its shape from the window when the page loads,** and is cropped around the labyrinth if the window changes shape later. So a turned phone shows a band through the labyrinth's middle, and the figure still counts what's out of view.
- **A reload or a storm takes a drawing that you haven't kept.** S starts the storm without asking, and unless the artist is away, the storm comes by itself 26 seconds after the tide.
- **A second tide leaves less of a line, and how much depends on when it's called.** Ripples still creep, and a line that has slid doesn't count. Under the waves that suit it, a fine line along the shore goes from about 72% to between 48 and 66, a hoe's from about 60% to between 11 and 64, and a medium line from about 63% to between 0 and 54.
- **A line at the very top or bottom of the shore is worn unevenly,** since the waves linger on the one at low tide and the bed ends at the other. On 376 rows, a first tide leaves from 19 to 49% of a medium line on row 20, and as little as 43% of a hoe's on rows 56 and 360.
- **A stroke through the low tide's wash is measured against the heights that the rake left, old ripples and all.** Such a stroke keeps 0% of a lively tide if it's raked at once, and 20% after a quarter of an hour of Lively.
- **Where only part of your rake was off the shore, she rakes its whole width** on a shore that has room, and the tide is still noted. Where it came back onto the shore, she lowers hers facing along the stroke, and so leaves out any dab that a tine made only as the head swung round beyond the edge.
- **If the artist was already sent away when she came for a sketch,** stopping her takes two presses of A: one to invite her, and one to send her away.
- **Her 40 seconds are the shore's.** On a machine that can't keep up with 60 steps a second, they take longer, as the tide does.
- **Strokes that can still be taken back slow the low tide a little.** Each has a fork, which is a copy of the shore without it, and the artist and the waves work there too. In JavaScript on a slow machine, a low tide's step on the largest shore takes about 4 ms. With ten strokes on dry sand it takes 7, and with ten that reach into the sea, 20. If the artist is raking the longest sketch as well, that's about 43.
- **The gold takes a few seconds to fade when a tide is called,** so a stroke that then starts to count gleams for a moment.

## The rules that it keeps

### Proved
The *record* is the height at which a rake left each cell. A *patch* is 8 cells by 8, and its *ceiling* is the most that it can score. A stroke *counts* once the sand is compared with it, and until then it *waits*. Scoring is described after the rules.

The sand and the water:
- **Pale and black grains are each conserved,** whatever the rakes, tides, storms and Undo do. The page is given the true totals. (sand.stet, report.stet)
- **Only rakes, water and Undo move sand.** The artist only rakes in the morning, and you can't rake at night. (world.stet, app.stet)
- **Water only moves grains that it's strong enough to lift.** That takes a flow of 20 for pale grains and 45 for black ones, and it leaves sand with no flow alone. From the moment that you choose Calm, no water but the night's storm moves a black grain. (ripples.stet, world.stet)
- **Water heaps no cell above 4,000 grains,** which is twice the height of flat sand. A rake can. (ripples.stet)
- **The sand never feels stronger waves than you chose,** except in the storm, and feels none past the water's edge. A stone can only weaken them, and with no stone down they have their full strength. (sea.stet, stones.stet, world.stet)

The figure:
- **The record has the heights that the rake really left.** Every cell that a stroke changes is recorded at its new height, and a cell is only recorded when a rake moves a grain into it or out of it. A new morning clears the record, the waiting strokes and the ceilings. (sand.stet, rake.stet, artist.stet, world.stet)
- **A stroke made after the ebb waits for the next tide.** It counts when you call the tide that evening, at the heights that it left, and just the patches that it's in lose their ceilings. That the ebb begins when the water starts to fall is only tested. (sand.stet, world.stet)
- **Raking after the ebb earns nothing.** No move of a waiting stroke lifts any patch's score. Where it changes a height, that patch and the eight around it get ceilings no higher than they scored just before. That it caps no other patch is only tested. (survival.stet, sand.stet, world.stet)
- **Until another stroke counts, no patch scores more than a tide left it, and nor does the whole figure.** That holds through evening raking, Undo, later tides and the storm. (survival.stet, sand.stet, world.stet)
- **Survival is measured against the strokes that count,** exactly as described below. There's a figure whenever one of them has left a cell above or below level. A drawing that's just as it was raked scores 100%, unless a ceiling holds it down. Flat sand scores 0%, and so does a patch with nothing drawn in it. (survival.stet)
- **The figure and the gold keep up with the sand.** They're worked out afresh every third of a second, and as a tide or a night ends. The evening's caption speaks of gold exactly when some patch scores 25% or more. (traces.stet, world.stet, report.stet)

Undo:
- **Undo goes back to the latest fork.** A *fork* is a copy of the shore from just before a move of your rake, and your rake never marks it. The sand, the record and today's strokes become the fork's, the figure follows, and your rake is lifted. That this takes back the whole of your latest stroke and nothing else, so that the artist's lines and the waves' work stay, is only tested. (forks.stet, world.stet)
- **Undo works exactly when the tide is out and there's a fork,** and otherwise changes nothing. There are at most ten forks, and none lasts into a tide or a storm. That each stroke gets one, and that a rake which is down as a tide ends starts a new stroke, are only tested. (forks.stet, world.stet)
- **Undo moves no stone, doesn't stop the artist, and leaves the day's trial and the saved sketchbook alone.** (world.stet, controls.stet)

The sketchbook:
- **Only a day's first tide can be a trial, and only if nobody interferes.** Raking a grain, setting down or lifting a stone, or changing the waves spoils it. Its figure is the page's as that tide ends. That an undisturbed tide does make a trial is only tested. (journal.stet, world.stet)
- **A first tide starts as a trial unless the figure is under 95% and other waves are listed for the drawing,** whether it's called or comes by itself. Listing the waves since the first stroke, through Undo too, is only tested. (journal.stet, world.stet)
- **Only a trial notes a figure,** under its own waves, and for a sketch with exactly the day's strokes and stones. No other figure changes. Listing the day's strokes and stones, leaving out the parts where the whole rake was off its own shore, and telling whether anything fell off this one, are only tested. (book.stet, journal.stet)
- **Keep takes a drawing exactly when it's new, has 1 to 20,000 cells of strokes, and the book has fewer than eight.** A refusal changes nothing. Telling that it's new is only tested. (book.stet)
- **Nothing but Remove loses, alters or reorders a sketch,** and that takes no other sketch, and only after a yes. Saving the book and reading it back are only tested, and if any of what's saved can't be read, the whole book is empty. (book.stet, app.stet)

These gaps are shared:
- The rules are about the shore and the book. It's only tested that the page passes on your keys, your drags and each trial, and that the water, gold, outline and words that you see match them.
- The rules about moving sand say what can't happen, so a rake or a sea that did nothing would keep them. They don't say where a rake may dig, and they say nothing of a step that panics.
- The flows of 20 and 45, the heap of 4,000, the hop of 10 below, the gold's 25% and the strength of each kind of wave are the code's own numbers, so only tests would notice if one changed.

Survival compares recorded heights with present ones, measured from level, over the raked cells in a patch of 8 by 8 and the eight patches around it. Depth is the slope of the line that best fits the new heights to the old, and shape is the square of their correlation. The formula gives a patch the lesser of the two, rounded down and kept from 0 to 100%. So new ripples that cross the old lines don't count, and nor does a stain of black grains. The whole figure is the patches' average, weighted by the squares of the heights that were drawn in each. Sand that's raked again is measured against its new heights, once the stroke counts.

When a tide ends, each patch's figure becomes its ceiling, and from then on it scores the lesser of that ceiling and today's formula. A patch loses its ceiling when a new stroke in it starts to count, and a new morning clears them all. The whole figure, the gold, the outline and the caption all follow these scores.

The viewer is an artist too, and a stroke made before the ebb counts at once. The ebb begins 39.4 seconds into the tide's 58, and a stroke made after that waits until the next tide begins. Meanwhile the sand is compared with the drawing as it stood at the ebb, and once a waiting stroke touches a patch or one of the eight around it, that patch's ceiling falls to what it scored just before. So raking as the tide goes out, or in the evening, can spoil what survived, but earns nothing. When the next tide begins the stroke counts, against the heights that it left. A new morning clears it. If there are only waiting strokes, the page says "Your lines are waiting for the tide".

### Checked as it runs
Outside the night's storm, water carries a grain no more than 10 cells in one hop. Each eddy's hop is checked as it's made, and a longer one stops the world. It's proved that only a flow of more than 96 carries a grain by anything but a checked hop, and that only the storm has such a flow. (ripples.stet, sea.stet)

Before each move of a waiting stroke, only the patches in its reach are scored. If it touched any other, the world would stop. (sand.stet)

Indexes and sums that the compiler couldn't prove safe have guards, which stop the world if they fail.

### Only tested
- That grains move at all, and what they form: flat sand grows ripples of about the waves' spacing, suited furrows grow, fine ones fade, broad ones fork, lines that nearly meet join, black grains gather in the troughs, and a storm flattens the shore. site/src/tides.tests follows lines through whole tides on a narrow strip of shore, six tides on one drawing, and eight round a stone.
- That under the waves that suit its rake, a line along the shore ends its first tide within a cell of where it was raked, and scores 45% or more, within 20 points whenever the tide is called. The place and the score are tried on rows 80 to 340 of 376, and the 20 points on three rows at twelve moments. Each half of a wave still rocks it the way that the water runs.
- Which way a line lasts best, under the waves that suit each rake and under finer ones.
- That sand only moves under the water that's drawn, whatever the viewer does, and that no sand is drawn dry while water runs over it.
- That the survey agrees with a plain model, on random sand and on the artist's work through real tides. That checks the formula in the proof, too. The model also keeps its own waiting strokes and ceilings, through whatever raking and calling of the sea. site/src/traces.tests watches the figure and the gold at every step.
- That the artist rakes any drawing again exactly, to a 64th of a cell, on its own shore or a larger one, and nothing where the whole rake was off the shore. That she rakes 20,000 cells within 40 seconds. What falls off a smaller shore, and what stops her.
- The sketchbook on the page: its figures, pictures and words, the keyboard, a phone, reloads, two tabs, full storage, damaged data, and that the sea waits for it.
- That after any Undo the shore is, grain for grain, that of a twin world where those strokes were never made, with the artist at work and in the wash too. That the sea waits. Its button, keys and words, on a phone and with the book open.
- That no pinch leaves a button out of reach. test/pinch.py touches the built page in Chromium's phone mode. It hasn't been tried on a real phone.
- That only one notice shows, and that it covers no button, in 30 windows from 320 by 320 to 1280 by 800.
- That the gold keeps off the sand beside the lines.
- The rakes' furrows, that a stone shelters the sand and where, the round of the day, and the birds.
- That a labyrinth is one path, which visits every part of every ring and never crosses itself, and that no spiral is raked over it.
- That each tool leaves the same marks by the keys as by a pointer.
- The page and its picture. site/src/app.tests plays it on a software GPU, reads its text, and looks in the picture for the furrows, ripples, water, foam, moving grains, stones, birds, artist, shadows, gold and outline. It hasn't been tried on a real GPU.

The specks that drift under the waves are only for show, and aren't counted as sand. The artist and the birds leave no footprints.

## The code
It's all in site/src. The sand moves on the CPU, in whole grains, which is what lets its rules be proved. The GPU only draws.

| For | Read |
|-|-|
| The rules | sand, ripples, survival |
| What acts on the sand | rake, sea, stones, day |
| The artist | labyrinth, design, artist |
| Sketches and their trials | sketch, journal, book |
| Undo | forks |
| Putting them together | world |
| Drawing | picture, and then ground, water, traces, light, patterns, artist_look, stone_look, specks and sanderlings |
| The page | app, controls, panels, report, notices, sketchbook, book_look |

The page uses Stet's look, icons, tooltips, shortcuts, dialog and toasts. It leaves out extra/gestures, since a drag here is a stroke of the rake, and the shore doesn't pan or zoom. It leaves out extra/data_table, since the book is at most eight pictures in a fixed order, with nothing to sort or filter. It saves through `Storage`, since a `storage.slot` would show a sketch that it had failed to save.
