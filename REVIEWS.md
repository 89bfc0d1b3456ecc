# Reviews
Both bugs below have since been fixed, and the owner has settled each question. README.md says what holds today.

## 2027-01-09, at 2c5227c, after Undo

### Bug: a wider window rakes a line that was never drawn, and its figure replaces the sketch's
**Input.** In a window of 400 by 640, on a bare shore, press the mouse at (200, 400) with the medium rake. Drag out of the window to (440, 400), on up to (440, 130), and let go. The sand shows one line, which runs to the right edge. Keep it, and give it a gentle trial: the book's picture has that one line, and 62%. Reload in a window of 640 by 640, choose Rake again, and call a gentle tide.

**The right answer.** She rakes the line that was drawn, and it's noted at about 63%, as it is when the stroke stops at the shore's edge. Or else the evening says "Not noted". The sketchbook's ticket says that every figure is "what a first tide really left of that whole sketch, with nothing added", and the mouse's path outside the window never moved any sand.

**What it did.** She raked an L, whose second leg of 158 cells is longer than the line, and is in neither the first drawing nor the book's picture. The evening said "Noted in the sketchbook", and 32% replaced the 62%, under a picture that still shows one line.

A page test's pointer can't leave the window, so I made the drag in the built page in Chromium, and gave the stroke that it saved to a page test for the tides. It also shows in a world alone. On a strip, pull from (10, 190) through (130, 190) to (130, 60), call a gentle tide, and keep it: 65%. Raked again on 200 columns by 376 rows, it's noted at 33%.

### For the owner to decide
README.md gives the rule behind each of the first three.
- **A slip that began in the tide's last second can't be taken back.** I lowered the hoe 57 seconds into a tide and moved it 10 pixels, then dragged it across a line in the evening. The figure fell from 49 to 37%. With the rake still down, U said "you have no stroke from this low tide", though nearly all of it was made then.
- **Strokes that reach into the sea slow the whole low tide.** In a window of 1920 by 1080, with nothing drawn by the GPU, a page test of a minute's low tide took 28 seconds with no stroke of mine and 70 with ten such strokes. That's slower than the clock. With the artist away, it lasts until you call the sea.
- **One unreadable sketch empties the whole book,** and the page has no way to bring back what's put aside. If it happens twice, the next Keep writes over the first text under `sketchbook.unread`. I only got there by editing the storage.
- **On a phone 320 pixels wide,** the buttons take four rows, and a notice covers the waves' buttons and part of Undo until it goes. From 360 pixels they take two.

### Tried, with nothing found
- 2,460 Undos on 60 shores, against a twin where those strokes were never made: in the wash, off the edge, with the rake still down, in evenings, with stones, and while the artist raked a design or a sketch, was stopped or came back. The sand, the drawing and the trial always matched.
- 24,000 random deeds on 40 shores, at every stage of the day. Nothing panicked, and each sketch that was kept came back exactly on its own shore. Also 300 random steps on the page.
- A tide, Rake again and a second trial in windows from 100 by 100 to 3840 by 400 and 300 by 2400. A storm after the hoe had been scrubbed 2,000 times over one place.
- S, T, U and B while Remove is asking. S and T in the book after its last sketch is removed. Letting go of a drag over the buttons.
- The buttons at 13 sizes from 320 to 1024 pixels wide, and pictures of a phone's gold and sketchbook. Nothing was tried on a real GPU.

## 2027-01-09, at f8ada40, a second look
The code hasn't changed since the review above, so its bug is still open. This one looked at touch, real storage and long runs.

### Bug: on a phone, a pinch in the sketchbook leaves the shore zoomed in, with no button in reach
**Input.** On a touch screen of 390 by 800, tap Artist to send her away, then Keep, and then Sketchbook. To see the sketch better, spread two fingers on its picture, from 100 to 180 pixels apart around (195, 440). The page zooms to 1.4 times. Tap Rake again.

**The right answer.** The buttons and the figure are in view again, or a pinch brings them back, as it does while the book is open. The sketchbook's ticket says that all of it works on a phone, and Undo's says that Undo can be reached in a window of this size.

**What it did.** The book closed and the zoom stayed. The screen showed only sand, with none of the 14 buttons, no caption and no figure. Pinching, swiping and a double tap neither zoomed out nor moved the view, and a reload kept the zoom. So there's no way to call the tide, keep a drawing or open the book, and with the artist away the sea never comes. The tries also rake lines across the sketch, with Undo out of reach. When I called the tide from a keyboard, the evening said "Not noted". Leaving the book by Close, after a pinch around (290, 330), hides the buttons in the same way.

I saw it in the built page, in Chromium's phone mode with two-finger touch events. It hasn't been tried on a real phone.

### For the owner to decide
- **Waves that were chosen before a trial can lower its figure, which is still noted.** On a strip, rake again a sketch of one fine line on row 50, and wait a minute after she leaves. With Calm chosen all along, a calm trial gives 72%. With Lively chosen until just before the tide, the low tide's wash has worn the line to 25%, and the calm trial gives 2%. On the page at 1280 by 720, a fine line from (440, 100) to (840, 100) and half a minute of Lively replaced Calm's 56% by 31%, with "Noted in the sketchbook". It meets README.md's rule for a trial, and only lines near the sea suffer. But the ticket wants each figure to be what a tide left "under the waves that it's listed for".
- **A stroke in the wash gets credit for the wash's own ripples and bank.** They grow for as long as the sea waits, and half an hour of Lively heaps the bank to the limit of 4,000 grains. On a strip, a medium stroke down column 60, from row 10 to row 300, keeps 0% of a lively tide if it's raked at once, 11% if it's raked after five minutes, and 22% after half an hour. Under Gentle it stays between 1 and 5%.

### Tried, with nothing found
- 120 days in a row under each kind of wave, on a shore of 120 by 376. Sand and black grains drift a little toward the land, and have settled by the 20th day, with each twelfth of the shore within 40 grains of level on average. One storm clears the bank of a two-hour low tide.
- Chromium's own storage: Keep and Remove when it's really full, two tabs, and killing the browser a second after a Remove. Nothing was lost, and nothing came back. With seven sketches of 20,000 cells, Keep and opening the book each took under half a second.
- A double tap on Remove where "Yes, remove it" then appears, and on "No" over Rake again. The second tap does nothing.
- S in the book after a click on its title or on a notice, and after Escape from Remove's question. Keys after a click on Call the tide has disabled that button, and a capital K.
- 1,500 random steps in the built page, with up to three fingers, cancelled touches, keys, and the window turned in the middle of a stroke. Nothing panicked.
- Nothing was tried on a real GPU.
