# Raked Lines, Rising Tide

This is a shore to draw on, seen from above, in a browser that has WebGPU. You rake lines into pale and black sand, let the tide rework them into ripples, and see how much of your drawing survives.

Left alone, the shore plays a day in about two and a half minutes. In the morning an artist rakes a new labyrinth. Then the tide rocks the grains: furrows that suit the waves' spacing grow, others split, join or fade, and black grains collect in the troughs. In the evening the low sun lights what survived in gold, and at night a storm planes the same sand flat.

## Try it
1. Run `stet run` in this folder, and open http://127.0.0.1:8080.
2. Press A to send the artist away, and S to smooth the sand. The storm takes 19 seconds.
3. Drag from left to right across the middle of the shore, to rake a straight line. The top right corner says "100% of the drawing survives".
4. Press T to call the tide, and wait a minute. The line turns gold, and the corner says that about 60% survives.
5. Press K to keep the drawing.
6. Press C for calm waves, press B to open the sketchbook, and choose "Rake again". After a storm, the artist rakes your line.
7. When she has finished, press T and wait a minute. The page says "Noted in the sketchbook."
8. Press B. Your line has about 60% under Gentle, and about 10% under Calm, whose ripples are too fine for the medium rake that you used.

## Words
- The shore is a grid of **cells**, each about two pixels wide on a laptop. A cell's height is its number of grains, and **level** sand has 2,000.
- A **stroke** is one pull of a rake, which begins when it first moves sand. A press that moves none isn't a stroke.
- The **record** is the height at which a rake left each cell.
- A **patch** is 8 cells by 8. Its **score** says how well its sand still matches the record, and its **ceiling** is the most that it can score.
- The **figure** is the percentage of the whole drawing that survives.
- The **gold** is the evening light on the lines that survived, and on their banks.
- **Low tide** is the morning or the evening. The **ebb** is when the water starts to fall, 39.4 seconds into the tide's 58.
- The **flow** is how hard the water runs over a cell, from 0 to 120.
- A **sketch** is a drawing that you've kept, and a **trial** is a tide that tests one fairly.

## Controls
| You can | Key | What happens |
|-|-|-|
| Choose a rake | 1, 2, 3 | Drag the fine rake, the medium rake or the broad hoe, on dry sand or under the waves. Nobody can rake in the storm. |
| Set down a stone, or lift one | 4 | The water is weak behind it, and over several tides leaves a bank around that shelter. There can be twelve, and the storm takes them. |
| Undo | U, Ctrl+Z | This takes back your latest stroke. |
| Choose the waves | C, G, L | Calm suits the fine rake, Gentle the medium rake, and Lively the hoe. The sand feels weaker waves at once, though the picture takes a few seconds to settle. The storm ignores your choice. |
| Call the tide | T | This works at low tide, as often as you like on one drawing. |
| Smooth the sand | S | At low tide, this brings on the storm without asking. |
| Send the artist away | A | The sea then waits until you call it. |
| Show the outline | O | It shows the lines as they were raked: gold where they survive, blue where they don't, and white while they wait for the tide. |
| Keep the drawing | K | This saves it in the sketchbook, at any time of the day or night. |
| Open or close the sketchbook | B | Each sketch has its picture, its figures, "Rake again" and "Remove", which asks first. While it's open, T, S and Undo do nothing and say nothing, and at low tide the sea waits. |

Under the waves that suit a rake, lines along the shore last best. Under finer waves, lines that run toward the sea do. Calm water can't lift black grains, so it leaves a dark ghost of the drawing.

With only a keyboard, the arrow keys move a ring over the shore, and two at once move it diagonally. Space lowers or lifts the rake there, or a stone.

On a touch screen, a pinch doesn't zoom the page, and one finger scrolls the book. If a browser zooms anyway, a finger moves the view and doesn't rake, until a pinch anywhere brings the page back.

Undo, Keep and Remove answer with a notice, which replaces the last one. It shows under the caption, or above the open book, and from 320 pixels wide it covers no button.

## The rules

### The figure
**A patch is scored on the raked cells in it and in the eight patches around it.** Their recorded heights are compared with their present ones, both measured from level. Depth is the slope of the line that best fits the new heights to the old, and shape is the square of their correlation. The score is the least of depth, shape and the patch's ceiling, rounded down and kept from 0 to 100%. So new ripples that cross the old lines don't count, and nor does a stain of black grains.

**The figure is the patches' average,** weighted by the squares of the heights that were drawn in each. The gold, the outline and the caption follow the same scores.

**A stroke counts at once if it's made before the ebb, and otherwise waits.** Meanwhile the sand is compared with the drawing as it stood at the ebb. When the next tide begins the stroke counts, at the heights that it left, which replace any earlier ones. If there are only waiting strokes, the page says "Your lines are waiting for the tide".

**Ceilings stop a lost line from coming back.** When a tide ends, each patch's score becomes its ceiling. When a waiting stroke touches a patch or one of the eight around it, that patch's ceiling falls to what it scored just before. So raking after the ebb can spoil what survived, but earns nothing. A patch loses its ceiling when a stroke in it starts to count.

**A new morning clears** the record, the waiting strokes and the ceilings.

### Undo
**Undo takes back your latest stroke as if you had never made it.** The sand goes back at once, and the figure, the gold, the outline and today's drawing follow. What the artist and the low tide's waves have done since stays done, as they would have done it without that stroke. Your rake is lifted, and the sea waits as it does after a stroke. Undo never takes back a stone or a stroke of the artist's, never changes the sketchbook, and has no redo.

**It works at low tide, on your last ten strokes since that low tide began.** If your rake is down as a tide or a night ends, what it rakes from then on is a new stroke, and what it raked before isn't taken back. When Undo takes nothing back, it changes nothing, leaves your rake down, and says why. During a tide or a storm its button is disabled, and its keys say why.

To do this, each of those strokes has a **fork**: a copy of the shore without it, where the artist and the waves work too.

### The sketchbook
**Today's drawing** has every stroke that hasn't been taken back, counted or waiting, in the order that they began. It has each stroke of the artist's that had a tine on the shore, even if it moved no sand. It also has the stones now down, or in the storm, those that were down when that began.

**Keep** refuses, and says why, if there's no stroke, if the book already has this drawing or eight others, if the strokes total over 20,000 cells, or if the browser can't save. Sketches and their figures last through a reload. If any of what's saved can't be read, the whole book is empty and says so, and the next Keep puts the old text aside under the key `sketchbook.unread`. A second unreadable book replaces the one that was put aside.

**Rake again** works only at low tide, and brings on the storm. Next morning the artist sets down the sketch's stones and rakes its strokes, in place of a new design and her own stone, even if she has been sent away. She takes at most 40 seconds. Calling the tide or the storm, or sending her away, stops her. If she's asked back that morning, she starts the sketch again if she was stopped, and otherwise adds nothing.

**A sketch is never scaled.** The middle of its shore goes on the middle of this one, and whatever falls off is left out. Where your whole rake was off its own shore, she rakes nothing, on any shore. Drawings are pictured and compared without those parts too, so one that differs from a sketch only there is already kept.

### Trials
Only a day's first tide can be a trial of a sketch, and it's one if all of these hold:
- As it began, the day's strokes and stones were exactly the sketch's, and not even one tine had fallen off the shore.
- Other waves hadn't worn the drawing. They have if they were the choice at any time since its first stroke began, and the figure is under 95% as the tide begins. A stroke that was taken back doesn't count as the first.
- Until it ended, nobody raked, no stone was set down or lifted, and one choice of waves stood.

As a trial ends, the figure is noted for that sketch under those waves, in place of any earlier one. Keeping a drawing later that day, unchanged since such a tide, notes that figure too. Nothing else notes one. A false figure that an older page noted stays until a new trial replaces it.

On a day when she rakes a sketch, the first evening says "Noted in the sketchbook", or "Not noted" and why. On other days it only speaks if the tide was a trial of a sketch in the book.

## Limits
- **A reload or a storm takes a drawing that you haven't kept.** Unless the artist is away, the storm comes by itself 26 seconds after the tide.
- **The shore takes its shape from the window when the page loads,** and is cropped around the labyrinth if that changes shape. So a turned phone shows a band through the middle, and the figure still counts what's out of view.
- **A second tide leaves less of a line, and how much depends on when it's called,** since ripples creep, and a line that has slid doesn't count. Under the waves that suit it, a fine line along the shore goes from about 72% to between 48 and 66, a hoe's from about 60% to between 11 and 64, and a medium line from about 63% to between 0 and 54.
- **A line at the very top or bottom is worn unevenly,** since the low tide's waves linger on the one and the sand ends at the other. On 376 rows, a first tide leaves from 19 to 49% of a medium line on row 20, and as little as 43% of a hoe's on rows 56 and 360.
- **A stroke through the low tide's wash is recorded with the old ripples in it.** It keeps 0% in a lively tide if it's raked at once, and 20% after a quarter of an hour of Lively.
- **Where only part of your rake was off the shore, she rakes its whole width** on a shore that has room, and the tide is still noted. Where it came back onto the shore, she lowers hers facing along the stroke, and so leaves out any dab that a tine made only as the head swung round beyond the edge.
- **If the artist was already sent away when she came for a sketch,** stopping her takes two presses of A: one to invite her, and one to send her away.
- **Her 40 seconds are the shore's.** On a machine that can't keep up with 60 steps a second, they take longer, as the tide does.
- **Forks slow the low tide a little.** On a slow machine, a low tide's step on the largest shore takes about 4 ms. With ten strokes on dry sand it takes 7, and with ten that reach into the sea, 20. If the artist is raking the longest sketch as well, that's about 43.
- **The gold takes a few seconds to fade when a tide is called,** so a stroke that then starts to count gleams for a moment.
- **The specks that drift under the waves are only for show,** and aren't counted as sand. The artist and the birds leave no footprints.

## What is proved, checked and tested
`stet prove` proves the claims, and `stet test --scripts` runs the tests.

### Proved
The sand and the water (sand, ripples, sea, stones, world, report and app):
- Pale and black grains are each conserved, and the page is given the true totals.
- Only rakes, water and Undo move sand. The artist only rakes in the morning, and you can't rake at night.
- It takes a flow of 20 to lift pale grains and 45 to lift black ones, and sand with no flow is left alone. Once you choose Calm, no water but the storm moves a black grain.
- Water heaps no cell above 4,000 grains, though a rake can.
- The sand feels no waves past the water's edge, and outside the storm, none stronger than you chose. A stone can only weaken them, and with no stone down they have their full strength.

The figure (survival, sand, rake, journal, traces, world and report):
- Every cell that a stroke changes is recorded at its new height, and a cell is only recorded when a rake moves a grain into it or out of it.
- Scores and the figure follow the formula above. A drawing that's just as it was raked scores 100%, unless a ceiling holds it down. Flat sand scores 0%, and so does a patch with nothing drawn in it. There's a figure whenever a stroke that counts has left a cell above or below level.
- A waiting stroke lifts no score, and lowers the ceilings around each height that it changes. It counts when the evening's tide is called, and just its own patches then lose their ceilings.
- Until another stroke counts, neither a patch nor the figure scores more than a tide left it. A new morning clears the record, the waiting strokes and the ceilings.
- The figure and the gold are worked out afresh every third of a second, and as a tide or a night ends. The evening's caption speaks of gold exactly when some patch scores 25% or more.

Undo (forks, world and undo):
- It works exactly when the tide is out and there's a fork, and otherwise changes nothing. There are at most ten forks, and none lasts into a tide or a storm.
- The sand, the record and today's strokes become the latest fork's, the figure follows, and your rake is lifted. A fork is the shore from just before a move of your rake, which never marks it.
- It moves no stone, doesn't stop the artist, and leaves the day's trial and the saved sketchbook alone.

The sketchbook (journal, book, world and app):
- Only a day's first tide can be a trial. It starts as one unless the figure is under 95% and other waves are listed for the drawing. Raking a grain, setting down or lifting a stone, or changing the waves spoils it.
- Only a trial notes a figure, which is the page's as that tide ends. It goes under the trial's waves, for a sketch that matches the strokes and stones listed for the day, and no other figure changes.
- Keep takes a drawing exactly when it's found to be new, has 1 to 20,000 cells of strokes, and the book has fewer than eight. A refusal changes nothing.
- Nothing but Remove loses, alters or reorders a sketch in the book. That takes no other sketch, and only follows a yes.

The proofs about moving sand say what can't happen, so a rake or a sea that did nothing would keep them. They don't say where a rake may dig, and they say nothing of a step that panics.

### Checked as it runs
If one of these checks fails, the world stops.
- Outside the storm, water carries a grain no more than 10 cells in one hop. Each hop is checked as it's made, and it's proved that only the storm's flows, of more than 96, carry a grain in any other way.
- A move of a waiting stroke touches only the patches in its reach, which were scored just before.
- Indexes and sums that the compiler couldn't prove safe are in range.

### Only tested
The sand and the water:
- Grains do move. Flat sand grows ripples of about the waves' spacing, suited furrows grow, fine ones fade, broad ones split, lines that nearly meet join, black grains gather in the troughs, and a storm flattens the shore.
- Lines last best in the directions given above. Under suited waves, a line along the shore ends its first tide within a cell of where it was raked, and scores 45% or more, on rows 80 to 340 of 376. On three rows, twelve moments of calling the tide give figures within 20 points. Each half of a wave still rocks a line the way that the water runs.
- Sand only moves under the water that's drawn, and none is drawn dry while water runs over it.
- Each rake leaves its own furrows, a stone shelters the sand behind it, the day goes round, and the birds keep out of the water.
- A labyrinth is one path, which visits every part of every ring and never crosses itself, and no spiral is raked over it.
- The code's own numbers are as given here: the flows of 20 and 45, the heap of 4,000, the hop of 10, the gold's 25% and each wave's strength.

The figure:
- The formula in the proof agrees with a plain model, which keeps its own waiting strokes and ceilings.
- The ebb begins when the water starts to fall, and a waiting stroke lowers no ceilings but those around it.

Undo:
- Each stroke gets a fork, and a rake that's down as a tide or a night ends starts a new stroke.
- After any Undo the shore is, grain for grain, that of a twin where those strokes were never made, and the sea waits.

The sketchbook:
- The day's strokes, stones and waves are listed rightly, through Undo too, and an undisturbed first tide does make a trial.
- The book tells whether a drawing is new, what was off its own shore, and whether anything fell off this one.
- The artist rakes any drawing again to a 64th of a cell, rakes 20,000 cells within 40 seconds, and stops when she should.
- The book is saved and read back, through reloads, two tabs, full storage and damaged data.

The page, which hasn't been tried on a real GPU or a real phone:
- The example under "Try it" plays as shown. The page passes on your keys, your drags and each trial, and each tool leaves the same marks by the keys as by a pointer.
- The words and the picture match the shore and the book, on a software GPU, and the gold keeps off the sand beside the lines.
- Only one notice shows, and it covers no button, in 30 windows from 320 by 320 to 1280 by 800.
- No pinch leaves a button out of reach, in Chromium's phone mode (test/pinch.py).

## The code
It's all in site/src, and world.stet is the place to start. The sand moves on the CPU, in whole grains, which is what lets its rules be proved. The GPU only draws.

| For | Read |
|-|-|
| The sand and the water's work | sand, ripples |
| The figure | survival, with survival_spec, survival_proofs and patch_grid |
| What acts on the sand | rake, sea, stones, day |
| The artist | labyrinth, design, artist |
| Sketches and their trials | sketch, journal, book |
| Undo | forks, undo |
| Drawing | picture, and then ground, water, traces, light, patterns, artist_look, stone_look, specks and sanderlings |
| The page | app, panels, report, notices, sketchbook, book_look |
| The viewer's input | controls, and then pointer, zoom, ring and toolbar |
| The tests' shared helpers | shores.tests, deeds.tests, book_helpers.tests, page_helpers.tests |

The page uses Stet's look, icons, tooltips, shortcuts, dialog and toasts. It leaves out extra/gestures, since a drag here is a stroke of the rake, and the shore doesn't pan or zoom. It leaves out extra/data_table, since the book is at most eight pictures in a fixed order, with nothing to sort or filter. It saves through `Storage`, since a `storage.slot` would show a sketch that it had failed to save.
