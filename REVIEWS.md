# Reviews

## 2027-01-08, at 3c3444f

Three bugs, all in the layout on phones. None was found in the air's account, the straws' switch or the timeline.

### Bugs

1. **On a phone on its side, the three figures for the air run together.** On a touch screen 750 wide and 340 tall, choose four times and leave the page alone until 24:38, which is about six minutes at that speed.
   - It should show three numbers that can be told apart, since they're the page's account of the air. The ticket asked the same of their labels.
   - It shows `11,394,543101,320,657112,715,200`, with 0 pixels between them. Blown already touches escaped at 21:43, once it has nine digits, and with eight the gap is under 5 pixels. It's the same at 667 by 375 and 568 by 320, but not at 844 by 390.
2. **On a short upright phone, the blown figure is off the screen.** Load the page on a touch screen 320 wide and 480 tall, or 454 tall.
   - All four figures and the legend should be in view, without scrolling sideways, as they are at 320 by 640.
   - "= blown" and its number end 37 pixels past the right edge, and the page scrolls sideways. At 480, the legend is a column 49 pixels wide that's cut off above and below, so that it reads "air, so a bubble takes on", and "Bubbles Air in the foam" reads as one label.
3. **On a small phone, the frame takes less than half of the page.** Load the page on a touch screen 375 wide and 553 tall.
   - The canvas should be more than half as tall as the page. The last two tickets say that on a phone the frame takes most of it.
   - It's 252 pixels tall, or 46%. At 320 by 568 it's 267, or 47%.

### For the owner to decide

- **Should the straws' switch work after Last burst or the left arrow?** Both usually leave the foam paused at an earlier moment, where the button is dimmed and R does nothing. The ticket says that the switch works while paused. README.md has this as its open question.
- **Should Blow say when it can do no more?** Hold it on one bubble in a tall frame with the straws off. Within 15 seconds the frame is full and tight, and blown stops growing though the pointer is still down. Neither the page nor README.md mentions that limit.
- **Should the frame change shape when a phone is turned?** It keeps its shape until New foam, which discards the foam. Loaded at 390 by 664 and turned to 844 by 340, it takes a quarter of the width.

### What was tried

- **The rules, at full size, in frames from the tallest to the widest.** Four lives of about seven minutes had random blowing, popping, wetting, switching and going back. Nothing panicked, the air always added up, only Blow added any with the straws off, and moments that were gone back to had the same figures and cells' checksum.
- **The straws:** nine minutes off and then on again, on again under one great bubble, and several refills. Taps with Blow in an empty frame always left a bubble, even in a corner.
- **Last burst,** once on the page, and in a test for each of 178 bursts in seven minutes: the place to ring was near the wall, and the wall was thin enough to glow just before it went.
- **The built page, in Chromium:** 25 minutes of foam, whose Wasm memory stopped at 135 MB, 240 new foams in a row, and 1,500 random keys, presses and drags. Also a held Enter, Caps Lock, two mouse buttons, the slider's own keys, a lost GPU, and 36 window sizes.
- **Not tried:** a real phone or GPU, Safari and Firefox. The GPU was in software, and most frames weren't drawn.
