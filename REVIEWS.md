# Reviews

## 2027-01-09, at 6ef13cf

Two small bugs. Each needs storage that's full or a text that's damaged. I found none in ordinary play.

### What I tried
All of this was in a real Chromium, on the page that `stet run` serves.
- 355 random steps in two browsers and a second tab, with 75 loads of new and old copies. Each load gave the right cases and message, and the page read and drew the same as after a reload.
- Odd files: with a byte order mark, laid out by hand, doubled, nested 100,000 deep, of 50 MB, with a case twice, and with a number, spot or budget out of range. A copy of 9,999 closed cases loaded in 2 s, and was saved again byte for byte.
- The same file twice, loading during the solvent, killing the browser after a load, clearing or filling the storage, and two tabs that both ask about the solvent.
- Cases 1 to 400, played well and badly by native code and judged again by the page. The seals all agreed, and good play always earned five.

### Bugs, worst first

**1. Once the notice that the browser can't save has been dismissed, removals and loads are lost with no warning.**
- Input: fill the site's localStorage. In case 1, mark Crown, and dismiss "Your changes couldn't be saved on this device." (On a phone it lies over the casebook's Close button.) A minute later, count 4 and apply the solvent. Then load a copy in which case 2 is begun, and reload.
- Right answer: the solvent and the load each come with a notice. README.md says that the solvent "still goes ahead, with a notice that it couldn't save", and that a copy that doesn't fit "is loaded with a notice".
- What it did: it showed no notice for either. It gave the report, and then "Loaded 1 case." After the reload, case 1 was open again and case 2 was gone.

**2. A misspelled "count" in an open case is accepted, and the count is lost with no message.**
- Input: in case 2, X-ray the hat and count 8. Save a copy, change `"count":8` to `"cuont":8` in the file, and load it in the same browser.
- Right answer: "That file couldn't be read as a casebook.", and nothing changes. README.md says that notes which both lack a field and have an unknown one can't be read.
- What it did: it said "Loaded 1 case.", and the count of 8 was gone. The same slip in the browser's own save also clears the count, and the page doesn't name the case.

### For the owner to decide
I saw each of these. They follow README.md, but could hurt a player.
1. **Should a sample say "try either scan" when infrared can't trace the patch?** In case 21, prick (52, 10), and the azurite band says so. Infrared there costs 2 florins, and gives "too little of it to trace". No infrared plate traces that Crown, and an X-ray does. Of the first 200 cases, 30 have such a band somewhere. The page also says that a pinprick shows "which scans are worth buying".
2. **Should loading ask before it drops newer notes?** In case 2, X-ray the hat and save a copy. X-ray the mouth, prick the hat, and load the copy. The page says "Loaded 1 case.", both examinations go for good, and 4 florins come back. The ticket asks for this. But it happens to anyone who loads a copy for one case after going further in another, and it lets a player examine for nothing.
3. **Should a case that's closed here give way to a copy?** The ticket says that each case in the file takes the place of this browser's notes. With case 1 closed here for 3 seals, a copy that has it with 5 gives "Nothing new in that copy.", and says that case 1 stays. That keeps the brief's rule that a removal can't be undone.
4. **Should a copy be refused if its notes don't belong to the painting?** Spend 4 florins in case 3, and load a copy in which case 2's number has been changed to 3. It's counted as loaded. Case 3's own notes go, the copy's are never shown, and the case starts afresh with no message.
5. **Should the message about a lost case go when a copy brings that case back?** It still says that case 2 "starts afresh", even after a reload, though the notes are there again.
6. **Should an overlap of fewer than 8 spots be evidence?** In case 38, X-ray (0, 22) and (79, 22), and use infrared at (0, 22). At (21, 15), Look names Crown on top, and the pinprick's line says that Column lies there too. Yet "Column and Crown" is listed as a doubt, and that has to be settled for the fifth seal.

## 2027-01-09, at 46654c3

Three small bugs, none of which loses a saved case. The last review looked at copies and storage, so this one looked at the pictures, aiming and the ways of giving input. I didn't try its two bugs again, and the code hasn't changed since.

### What I tried
This was in a headless Chromium, on the page that `stet run` serves and on the one that `stet release` writes. Fingers, the pen and the screens were emulated, and the GPUs were software ones.
- A whole case by keyboard alone, 40 drags by mouse, moves by finger, double taps, a held Enter, and leaving a case during the solvent. Choosing a doubt on touch screens of 10 sizes.
- Going Back to a page whose case another tab had closed, a frozen tab, and storage that's blocked. Opening 60 cases in a row didn't grow the memory.
- 369 removals that take one earlier patch too many, in cases 1 to 70, each compared with the archive's picture. Every picture that earned the seal for the face was nearer to it than any that missed, with under 0.1% of its pixels plainly different.
- In native code, one pinprick through every different stack of layers, for 956 doubts in cases 1 to 200.

### Bugs, worst first

**1. If the browser's GPU process restarts, the portrait goes blank and stays so.**
- Input: start Chromium with its canvas on the GPU. (I used `--enable-gpu --enable-gpu-rasterization --ignore-gpu-blocklist --use-angle=gl-egl`.) In case 1, prick the hat. Restart the GPU process with DevTools' `Browser.crashGpuProcess`, which stands in for a driver's reset. Wait 10 seconds, X-ray the hat, and choose Look.
- Right answer: the portrait and the X-ray are drawn, or the page says to reload. Chromium gives the canvas back, and the game can't be played without it.
- What it did: the easel was an empty dark frame, and the sample's picture and the three cards' pictures were gone. The X-ray cost 3 florins and showed nothing, and there was no message. In another run, the solvent left a heap of swabs on the empty frame, over "This is all that's on the canvas now." A reload brings everything back.

**2. On a high-density screen, a click can prick a different spot from the one that the ring and the line show.**
- Input: use a mouse in a window of 1440 by 900, at 2 device pixels to the pixel. In case 6, X-ray the hat and the mouth, use infrared on the hat, and prick the hat and the mouth. Choose "Frigate and Tapestry". Rest the mouse at (783.5, 235) in the window, just inside the shade's left edge. The ring is on spot (50, 18), and the line says "Under the needle: Fool's cap, Straw hat, Frigate, Tapestry, Top hat." Click without moving.
- Right answer: the sample is from (50, 18), as shown. A prick there settles all four doubts.
- What it did: it pricked (49, 18), which is outside the shade and misses Tapestry. The florin was spent, and all four doubts stayed. I saw this only with the pointer less than a pixel past a spot's edge, and it matters only where that's a patch's edge too.

**3. A copy with nothing new in it can be counted as loaded.**
- Input: in case 1, mark Crown and then Rude tongue, and save a copy. Unmark Crown, mark it again, and load the copy.
- Right answer: "Nothing new in that copy." The same two patches are marked, and the ticket counts only the cases that changed.
- What it did: it said "Loaded 1 case.", though nothing that a player can see had changed.

### Seen, but perhaps not the page's fault
With those GPU flags but `--use-angle=swiftshader`, the sitter had no skin, dress or back hair in cases 1, 2 and 6, and the background showed through her face. That happened with both of Skia's back ends, Ganesh and Graphite. She was drawn rightly with no GPU, on Mesa, and with Ganesh on Vulkan, so it may be the driver. It's worth one look on a real GPU.

### For the owner to decide
I saw each of these. They follow README.md, but could hurt a player.
1. **Should the shade leave out spots that can't help?** In case 143, use infrared on the hat, X-ray the hat and the mouth, prick the hat, and choose "Column and Crown". No one prick among its 2,683 shaded spots settles that pair, and the spot that's already been pricked is shaded too. A prick at (15, 30), which isn't shaded, does settle it. Following the shade, I took three of the five florins that were left. After the solver's scans and a prick in the hat, 11 of the first 200 cases have a doubt that no one shaded prick settles. The ticket for doubts called the shade only a guide, but the page says that it's "where to prick".
2. **Should a pen's tap only aim, as a finger's does?** On a touch screen, choose the X-ray and tap the hat with a pen. That spends 3 florins at once. A pen that can't hover gets no sight of the plate first.
3. **Should a band be named outright while its patch is in doubt?** In case 35, X-ray and prick the hat, and leave the list alone. The sample calls its upper Naples yellow band "Top hat" and its lower one "Volcano", and says "Your order fits." The truth is the reverse. The doubts do list that pair. With the list as the page arranges it, this happens in 4 of the first 200 cases.
4. **Should the page follow the keyboard's ring in a low window?** At 683 by 325, which is a small laptop zoomed to 200%, move the ring to the mouth with the arrow keys. It goes below the window, where the line under the easel is too. The arrows don't scroll, and Enter still pays.
