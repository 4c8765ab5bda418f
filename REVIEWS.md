# Reviews

## 2027-01-08, at 3c3444f

Three bugs, all in the layout on phones. None was found in the air's account, the straws' switch or the timeline.

### Bugs

1. **On a phone on its side, the three figures for the air run together.** On a touch screen 750 wide and 340 tall, choose four times and leave the page alone until 24:38, which is about six minutes at that speed.
   - It should show three numbers that can be told apart, since they're the page's account of the air. The ticket asked the same of their labels.
   - It shows `11,394,543101,320,657112,715,200`, with 0 pixels between them. Blown already touches escaped at 21:43, once it has nine digits, and with eight the gap is under 5 pixels. It's the same at 667 by 375 and 568 by 320, but not at 844 by 390.
2. **On a short upright phone, the blown figure is off the screen.** Load the page on a touch screen 320 wide and 480 tall, or 454 tall.
   - All four figures and the legend should be in view, without scrolling sideways, as they are at 320 by 640.
   - "= blown" and its number end 37 pixels past the right edge, and the page scrolls sideways. At 480, the legend is a column 49 pixels wide that's cut off above and below, so that it reads "air, so a bubble takes on", and "Bubbles Air in the foam" reads as one label.
3. **On a small phone, the frame takes less than half of the page.** Load the page on a touch screen 375 wide and 553 tall.
   - The canvas should be more than half as tall as the page. The last two tickets say that on a phone the frame takes most of it.
   - It's 252 pixels tall, or 46%. At 320 by 568 it's 267, or 47%.

### For the owner to decide

- **Should the straws' switch work after Last burst or the left arrow?** Both usually leave the foam paused at an earlier moment, where the button is dimmed and R does nothing. The ticket says that the switch works while paused. README.md has this as its open question.
- **Should Blow say when it can do no more?** Hold it on one bubble in a tall frame with the straws off. Within 15 seconds the frame is full and tight, and blown stops growing though the pointer is still down. Neither the page nor README.md mentions that limit.
- **Should the frame change shape when a phone is turned?** It keeps its shape until New foam, which discards the foam. Loaded at 390 by 664 and turned to 844 by 340, it takes a quarter of the width.

### What was tried

- **The rules, at full size, in frames from the tallest to the widest.** Four lives of about seven minutes had random blowing, popping, wetting, switching and going back. Nothing panicked, the air always added up, only Blow added any with the straws off, and moments that were gone back to had the same figures and cells' checksum.
- **The straws:** nine minutes off and then on again, on again under one great bubble, and several refills. Taps with Blow in an empty frame always left a bubble, even in a corner.
- **Last burst,** once on the page, and in a test for each of 178 bursts in seven minutes: the place to ring was near the wall, and the wall was thin enough to glow just before it went.
- **The built page, in Chromium:** 25 minutes of foam, whose Wasm memory stopped at 135 MB, 240 new foams in a row, and 1,500 random keys, presses and drags. Also a held Enter, Caps Lock, two mouse buttons, the slider's own keys, a lost GPU, and 36 window sizes.
- **Not tried:** a real phone or GPU, Safari and Firefox. The GPU was in software, and most frames weren't drawn.

## 2027-01-08, at fa14d98

A second look at the same code, so the three bugs above are still there. It found two more: one in the pin, and one in high-contrast colors.

### Bugs

1. **A click of the pin that slips by one pixel usually pops two bubbles.** Load the page in a window 1060 wide and 600 tall, play past 0:30, and go back to 0:30 with the left arrow. At normal speed, choose Pop, press at (530, 250) in the window for a tenth of a second, and move one pixel to the right before letting go.
   - It should pop the one bubble that was clicked, as the same click does with no slip: Bubbles goes from 248 to 247, and escaped to 98,676. The hint and README.md say that a tap pops a bubble, and a hand often slips that far.
   - It pops a neighbor too, which wasn't under the pointer when the click began. Bubbles goes to 246, and escaped to about 117,900.
   - It happened at 24 of 36 places at 0:30, at 12 of 18 at 1:00, and at 14 of 18 with an emulated finger. In a test of the world at 0:30, it was 84 of 150 places for a click at normal speed, and 133 for one at four times.
   - A press there that creeps ten pixels in a second lets out 483,923, though the same ten pixels at once pop only the first bubble.
2. **In high-contrast colors, the timeline can't be seen.** Load the page with forced colors on, as Windows' contrast themes have them. Chromium's emulation shows it, in both light and dark.
   - The timeline's track and thumb should be in view, as the buttons are, since dragging the thumb is how to go back.
   - Neither is drawn, which leaves three ages under a blank strip. The keys to Sides and Pressure lose their bars and colors too, and are only their labels.

### For the owner to decide

- **Should a press end when the mouse is seen with no button down?** If the page never hears the release, the tool stays on and follows the pointer until the next click, and a paused foam keeps moving. Blow added 300,000 in two seconds that way. A context menu can swallow a release, but here it was left out by hand, so this isn't counted as a bug.
- **Should the frame keep a least height, and the page scroll?** At 341 by 162, which is a laptop at 400% zoom, the canvas has no height at all. With the browser's font at 24 pixels, it's 38 pixels tall at 360 by 640.

### What was tried

All but the last of these used the built page in Chromium.

- **A slow device,** which README.md says no test runs: the CPU slowed 20 times, and every frame drawn in software. The foam ran slower, and the key for Pause was taken within a quarter of a second.
- **The whole browser's memory,** over 15 minutes of foam. The page's process stopped growing at 5:00, about 170 MB above its start. The GPU's process grew by about as much, nearly all of it by then.
- **The timeline:** clicks on the thumb, drags away and back, a canceled touch, a sweep after moments had dropped off, and New foam in the middle of a drag. The keys still work once Last burst has disabled its own button.
- **The window:** sizes from 1 by 1 to 16,000 by 300 and back, leaving the page and returning, selected text under a drag, and no WebGPU. The canvas is the size that it was before the straws' switch in 319 of 320 windows, all but 360 by 340 with a mouse.
- **The picture, by eye:** an empty frame, one great bubble, each tint, and Last burst on a phone with three pixels to the point.
- **The rules, in tests at full size:** Blow, held still on a bubble at 204 places, always gave that bubble at least half of its air. Over ten minutes in a wide frame, bubbles with fewer than six sides mostly shrank, and those with more mostly grew.
- **Not tried:** a real phone, mouse or GPU, Safari and Firefox.
