# Raked Lines, Rising Tide

A shore seen from above, drawn in the browser by WebGPU. Each morning an artist rakes a new labyrinth into pale and black sand. The tide comes in, and its waves rock the grains into ripples: furrows that suit the waves' spacing grow, others fork, join or fade, and black grains collect in the troughs. At low tide the evening sun gilds whatever survived. At night a storm planes the same sand flat for tomorrow. A day takes about two and a half minutes.

    stet run     # serves it at http://127.0.0.1:8080
    stet test    # runs the tests
    stet prove   # proves the claims

| You can | Key | |
|-|-|-|
| Drag a rake | 1, 2, 3 | Fine, medium or broad, on dry sand or under the waves. Lines along the shore last best. |
| Set down a stone, or lift one | 4 | The water is weak behind it. There can be twelve, and the storm takes them. |
| Choose the waves | C, G, L | Calm waves suit the fine rake, gentle ones the medium rake, and lively ones the hoe. Calm water can't lift black grains, so it leaves a dark ghost of the drawing. |
| Call the tide | T | At low tide, as often as you like on one drawing. |
| Smooth the sand | S | At low tide, this brings on the storm. Nobody can rake during it. |
| Send the artist away | A | The sea then waits until you call it. |
| Show the outline | O | The lines as they were raked: gold where they survive, and blue where they don't. |

The shore takes its shape from the window when the page loads, and is cropped if the window changes shape later. Nothing is saved.

## The rules that it keeps

### Proved
- **Pale and black grains are each conserved.** The shore always has exactly the number of each that it began with, whatever the rakes, tides and storms do. Other modules can't write the sand's fields, so this covers code that's added later. (sand.stet)
- **Water only moves grains that it's strong enough to lift.** In a step of the waves, no cell loses pale grains under a flow of less than 20, or black ones under less than 45, and a cell with no flow doesn't change at all. This is proved for whatever flows the step is given. That the flows are those of the water you see is only tested. (ripples.stet)
- **The record of a drawing is of the heights that the rake really left.** Each time a rake moves grains, the two cells' new heights are recorded, and no other cell's height or record changes. A step of the waves never alters the record. (sand.stet, ripples.stet)
- **Survival is right at its two extremes.** If every raked cell is at its recorded height, any figure that the survey gives is 100%. If the shore is flat, any figure is 0%. That it gives a figure at all, and the figures in between, are only tested. (survival.stet)

Survival compares recorded heights with present ones, a small patch at a time. A patch scores for keeping both the depth and the shape of its furrows, so new ripples that cross the old lines don't count, and nor does a stain of black grains. Sand that's raked again is measured against its new heights, and the record is cleared each morning.

### Only tested
- That grains move at all, and what they form: flat sand grows ripples of about the waves' spacing, suited furrows grow, fine ones fade, broad ones fork, black grains gather in the troughs, and a storm flattens the shore.
- The rakes' furrows, the stones' shelter, the round of the day, and the birds.
- That a labyrinth is one path, which visits every part of every ring and never crosses itself.
- The page and its picture. site/src/app.tests plays it on a software GPU, reads its text, and looks in the picture for the furrows, ripples, water, foam, moving grains, stones, birds, artist, shadows and gold. It hasn't been tried on a real GPU.

The specks that drift under the waves are only for show, and aren't counted as sand. The artist and the birds leave no footprints.

## The code
It's all in site/src. The sand moves on the CPU, in whole grains, which is what lets its rules be proved. The GPU only draws.

| For | Read |
|-|-|
| The rules | sand, ripples, survival |
| What acts on the sand | rake, sea, stones, day |
| The artist | labyrinth, design, artist |
| Putting them together | world |
| Drawing | picture, and then ground, water, traces, light, patterns, artist_look, stone_look, specks and sanderlings |
| The page | app, controls, panels, report |

The page uses Stet's look, icons, tooltips and shortcuts. It leaves out extra/gestures, since a drag here is a stroke of the rake, and the shore doesn't pan or zoom.
