# Reviews

## 2027-01-09, at 6ef13cf

Two small bugs. Each needs storage that's full or a text that's damaged. I found none in ordinary play.

### What I tried
All of this was in a real Chromium, on the page that `stet run` serves.
- 355 random steps in two browsers and a second tab, with 75 loads of new and old copies. Each load gave the right cases and message, and the page read and drew the same as after a reload.
- Odd files: with a byte order mark, laid out by hand, doubled, nested 100,000 deep, of 50 MB, with a case twice, and with a number, spot or budget out of range. A copy of 9,999 closed cases loaded in 2 s, and was saved again byte for byte.
- The same file twice, loading during the solvent, killing the browser after a load, clearing or filling the storage, and two tabs that both ask about the solvent.
- Cases 1 to 400, played well and badly by native code and judged again by the page. The seals all agreed, and good play always earned five.

### Bugs, worst first

**1. Once the notice that the browser can't save has been dismissed, removals and loads are lost with no warning.**
- Input: fill the site's localStorage. In case 1, mark Crown, and dismiss "Your changes couldn't be saved on this device." (On a phone it lies over the casebook's Close button.) A minute later, count 4 and apply the solvent. Then load a copy in which case 2 is begun, and reload.
- Right answer: the solvent and the load each come with a notice. README.md says that the solvent "still goes ahead, with a notice that it couldn't save", and that a copy that doesn't fit "is loaded with a notice".
- What it did: it showed no notice for either. It gave the report, and then "Loaded 1 case." After the reload, case 1 was open again and case 2 was gone.

**2. A misspelled "count" in an open case is accepted, and the count is lost with no message.**
- Input: in case 2, X-ray the hat and count 8. Save a copy, change `"count":8` to `"cuont":8` in the file, and load it in the same browser.
- Right answer: "That file couldn't be read as a casebook.", and nothing changes. README.md says that notes which both lack a field and have an unknown one can't be read.
- What it did: it said "Loaded 1 case.", and the count of 8 was gone. The same slip in the browser's own save also clears the count, and the page doesn't name the case.

### For the owner to decide
I saw each of these. They follow README.md, but could hurt a player.
1. **Should a sample say "try either scan" when infrared can't trace the patch?** In case 21, prick (52, 10), and the azurite band says so. Infrared there costs 2 florins, and gives "too little of it to trace". No infrared plate traces that Crown, and an X-ray does. Of the first 200 cases, 30 have such a band somewhere. The page also says that a pinprick shows "which scans are worth buying".
2. **Should loading ask before it drops newer notes?** In case 2, X-ray the hat and save a copy. X-ray the mouth, prick the hat, and load the copy. The page says "Loaded 1 case.", both examinations go for good, and 4 florins come back. The ticket asks for this. But it happens to anyone who loads a copy for one case after going further in another, and it lets a player examine for nothing.
3. **Should a case that's closed here give way to a copy?** The ticket says that each case in the file takes the place of this browser's notes. With case 1 closed here for 3 seals, a copy that has it with 5 gives "Nothing new in that copy.", and says that case 1 stays. That keeps the brief's rule that a removal can't be undone.
4. **Should a copy be refused if its notes don't belong to the painting?** Spend 4 florins in case 3, and load a copy in which case 2's number has been changed to 3. It's counted as loaded. Case 3's own notes go, the copy's are never shown, and the case starts afresh with no message.
5. **Should the message about a lost case go when a copy brings that case back?** It still says that case 2 "starts afresh", even after a reload, though the notes are there again.
6. **Should an overlap of fewer than 8 spots be evidence?** In case 38, X-ray (0, 22) and (79, 22), and use infrared at (0, 22). At (21, 15), Look names Crown on top, and the pinprick's line says that Column lies there too. Yet "Column and Crown" is listed as a doubt, and that has to be settled for the fifth seal.
