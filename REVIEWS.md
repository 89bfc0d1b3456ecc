# Reviews

## 2027-01-09, at 2c5227c, after Undo

### Bug: a wider window rakes a line that was never drawn, and its figure replaces the sketch's
**Input.** In a window of 400 by 640, on a bare shore, press the mouse at (200, 400) with the medium rake. Drag out of the window to (440, 400), on up to (440, 130), and let go. The sand shows one line, which runs to the right edge. Keep it, and give it a gentle trial: the book's picture has that one line, and 62%. Reload in a window of 640 by 640, choose Rake again, and call a gentle tide.

**The right answer.** She rakes the line that was drawn, and it's noted at about 63%, as it is when the stroke stops at the shore's edge. Or else the evening says "Not noted". The sketchbook's ticket says that every figure is "what a first tide really left of that whole sketch, with nothing added", and the mouse's path outside the window never moved any sand.

**What it did.** She raked an L, whose second leg of 158 cells is longer than the line, and is in neither the first drawing nor the book's picture. The evening said "Noted in the sketchbook", and 32% replaced the 62%, under a picture that still shows one line.

A page test's pointer can't leave the window, so I made the drag in the built page in Chromium, and gave the stroke that it saved to a page test for the tides. It also shows in a world alone. On a strip, pull from (10, 190) through (130, 190) to (130, 60), call a gentle tide, and keep it: 65%. Raked again on 200 columns by 376 rows, it's noted at 33%.

### For the owner to decide
README.md gives the rule behind each of the first three.
- **A slip that began in the tide's last second can't be taken back.** I lowered the hoe 57 seconds into a tide and moved it 10 pixels, then dragged it across a line in the evening. The figure fell from 49 to 37%. With the rake still down, U said "you have no stroke from this low tide", though nearly all of it was made then.
- **Strokes that reach into the sea slow the whole low tide.** In a window of 1920 by 1080, with nothing drawn by the GPU, a page test of a minute's low tide took 28 seconds with no stroke of mine and 70 with ten such strokes. That's slower than the clock. With the artist away, it lasts until you call the sea.
- **One unreadable sketch empties the whole book,** and the page has no way to bring back what's put aside. If it happens twice, the next Keep writes over the first text under `sketchbook.unread`. I only got there by editing the storage.
- **On a phone 320 pixels wide,** the buttons take four rows, and a notice covers the waves' buttons and part of Undo until it goes. From 360 pixels they take two.

### Tried, with nothing found
- 2,460 Undos on 60 shores, against a twin where those strokes were never made: in the wash, off the edge, with the rake still down, in evenings, with stones, and while the artist raked a design or a sketch, was stopped or came back. The sand, the drawing and the trial always matched.
- 24,000 random deeds on 40 shores, at every stage of the day. Nothing panicked, and each sketch that was kept came back exactly on its own shore. Also 300 random steps on the page.
- A tide, Rake again and a second trial in windows from 100 by 100 to 3840 by 400 and 300 by 2400. A storm after the hoe had been scrubbed 2,000 times over one place.
- S, T, U and B while Remove is asking. S and T in the book after its last sketch is removed. Letting go of a drag over the buttons.
- The buttons at 13 sizes from 320 to 1024 pixels wide, and pictures of a phone's gold and sketchbook. Nothing was tried on a real GPU.
