# Under the Painted Smile

A puzzle in a web page. Generations of owners have had a portrait's smile, hat and background repainted, and an old letter describes one of those versions. You have a few florins with which to find it.

1. **Examine her.** A pinprick (1 florin) shows the pigment of every layer at one spot. Infrared (2) sees through some pigments, and stops at the others. An X-ray (3) adds up the dense ones. A patch that shows well in a scan is *traced*, and joins your list.
2. **Drag the patches into order of age.** The page says which of your evidence an order goes against, and which pairs it leaves in doubt. Choose one of those to see where to prick.
3. **Mark what came after the letter,** say how many repaintings there were, and apply the solvent. You get one try at each portrait.

Then you're judged on the face, your care, the order, the count and the proof, and told what really happened. There are 9,999 cases, each made up from its number, and they get harder up to the sixth. A mouse, a finger or the keyboard will do. Progress is kept in the browser, and the casebook can save a copy of it to load in another.

    stet run --watch    # serves it at http://127.0.0.1:8080
    stet test           # needs Node 22.15 or later, and Chromium
    stet test --scripts # also restarts Chromium's graphics under the built page
    stet prove
    stet release        # writes the site to site/dist

After a change to art/, cases/ or rules/, also check all 9,999 cases. That takes about two minutes on four cores, so `stet test` doesn't do it.

    stet build slow/every_case.stet && tmp/every_case

It's written in Stet, whose pages are experimental. This one has been tried only in Chromium, and not on a real GPU. With SwiftShader as its GPU, the sitter had no skin or dress.

## The rules, and how they're checked

A *listed* patch is one on your own list. A *spot* is one square of the portrait's 80 by 100 grid, and a *plate* is the rectangle that a scan covers. A *sample* is what a pinprick brings up, with a *band* for each layer. Your *notes* on a case are your examinations, list, marks and count. The solvent *closes* the case.

Three gaps are shared by the rules below.
- The proofs are about the rules' answers. That the page asks about the right case, spot and list, and puts the answers into the right words and pictures, is only tested.
- The proofs about true orders, doubts and advice assume that no painting has the same smile, hat or background twice. That's tested of all 9,999 cases.
- Notes that have been edited by hand, in a save or a copy, are believed if they can be read. So are their florins and seals.

**Every scan and sample comes from one fixed list of overlapping patches.**
- Proved: the layers at a spot are just the painting's patches that cover it, in order. An X-ray's reading is the sum of their densities. Infrared stops at the highest that blocks it. A sample has each one's pigment, in order, whatever order the player has listed.
- Only tested: when enough of a patch shows for it to be traced, or to be seen over another.

**A true order is never said to go against the evidence.**
- Proved: a list that would earn the seal for the order fits what the eye sees, every scan and every sample, however few patches it has.
- Only tested: that a wrong order is noticed.
- Not promised: "fits" takes in only the samples, and which patches the eye or infrared shows over which, at 8 spots or more. It doesn't use an X-ray's sums, or what a patch's shape suggests. So you may be able to rule out an order that fits, or settle a pair that's in doubt.

**Two listed patches are in doubt if they share a spot, and orders that fit all the evidence have them either way round.** An open case lists its doubts alphabetically, for nothing. The line above the button that commits counts them if your order fits, and so does the question before the solvent.
- Proved: the doubts are exactly those pairs, in alphabetical order. They don't depend on how your list is arranged or marked, or on what you bought first.
- Proved: if your order fits and nothing is in doubt, it earns the seal for the order. There may still be patches that you haven't traced.
- Proved: the doubts give nothing away. They depend only on your patches' outlines and pigments, which of them you saw over which, and your samples.
- Only tested: that the line above the button means the same by "fits" as the doubts do, and that they never come before the newest evidence. slow/every_case.stet compares them with trying every order, at each step of a solution to each case.
- Measured by hand: a pinprick took under 50 ms in Chromium, in the slowest searches found among the first 2,500 cases.

**Choosing a doubt shows where to prick.** The easel outlines just the two patches, and any listed patch that overlaps one of them and has its pigment. It shades where both lie. If they share a pigment, it shades where just one lies, together with a patch of another pigment that that one is in doubt with. If there's no such spot, it shades wherever just one lies, and the legend says that another scan may be needed first.
- Proved: just those patches and spots are picked out, and they depend only on your patches' outlines and pigments and on the doubts, which give nothing away.
- Only tested: drawing them, the legend, that the shade follows each examination, bringing the easel into view and putting the doubt down. At each step of a solution to each case, every doubt has some shade, and no two of its outlines are drawn alike. Two orders that fit would also give different samples at each shaded spot, unless two listed patches there share a pigment or the legend asks for a scan.
- Not promised: the shade is only a guide. A prick in it may settle some other doubt, so that the chosen one takes several, or none at all. It can cover a spot that you've already pricked, and a prick outside it may do better.

**The seal for the proof** takes the seals for the order and the count, no pair in doubt, and every patch traced, except that a buried madder need only have been in a sample. A case that was closed when there were four seals is judged for it from its saved notes.
- Proved: it's earned exactly then, whatever was removed. When the casebook notes a case's seals, it notes as many as were earned.
- Only tested: the report's reasons, that the seals are noted when a case closes, and judging an earlier version's cases again.

**An open case shows only what the eye sees and what's been paid for.** Tracing a patch gives you its whole outline and its pigment, even if the scan caught only part of it.
- Proved of the line under the easel: it reads a scan exactly where a plate of that scan has been bought, and names only listed patches. It depends only on what you've seen and traced at that spot.
- Proved of the canvas: it's told to draw only the untouched portrait, the plates that were bought, or your unmarked tracings in your order. It's never told to draw an earlier version or every layer. Only listed patches are outlined or lit up, and the pinprick's outlines are drawn in an order that says nothing about age.
- Proved of the list: it starts with what the eye traces and gains what each scan traces, and a traced patch does show in that light and that plate. Where new finds go depends only on which they are. The starting order, and which mistake a warning names, depend only on which listed patches were seen over which.
- Only tested: what the letter says, and that the page shows nothing more. package.stet keeps the page's views from measuring a painting, but they can still read its patches.

**A sample names a band only when your list leaves no doubt.** While your list fits a sample, the top band is the patch that Look names at that spot, if you've listed it highest there. Any other band gets a patch's name, or "Not traced", only if every way of matching the list to the sample agrees. So a sample can't always tell a listed patch from an untraced one of the same pigment. It then says "Open sea, or not traced", and doesn't guess or go by what you haven't seen. If the list doesn't fit, no band is named.
- Proved: a sample is matched against just the listed patches that cover its spot, in your order. If that order is true, the sample fits and names no band wrongly. The top band follows Look, as above. The names depend only on the sample's pigments, your listed patches at that spot and what Look names there.
- Only tested: when Look can name a patch, that a band is named whenever every way of matching agrees, and that none is named if the list doesn't fit.
- Not promised: the names go by your order. A wrong order that fits, such as one that swaps two patches of one pigment, can give a band the wrong name.

**A sample says which scan to try for a band that isn't traced.**
- Proved: it suggests the X-ray exactly when that shows the band at that spot, and "either scan" exactly when both scans do. It says "no scan sees it" just of a pigment that neither picks up. For any other band it suggests infrared, which may have to find the patch somewhere else.
- Not promised: a scan may show too little of the patch to trace it. After "either scan", there may be no place at all where infrared traces it.

**Patches whose order can't affect any observation may be listed either way.**
- Proved: an order earns its seal exactly when no two listed patches that share a spot are the wrong way round. Swapping two neighbors that share no spot changes the layers at no spot.
- Only tested, but of all 9,999 cases: the order of every two traced patches that overlap can be found out.

**Removing a patch reveals exactly what lay beneath it.**
- Proved: a removal leaves the other layers at each spot as they lay, with the highest of them on top. The seals for the face and for care are both earned exactly when every later patch is removed and no earlier one is.
- Proved: if the seal for the face is earned, the letter's smile and hat show at just the spots where they did then, and no other smile or hat shows at any.
- Only tested: that the background has to look the same too, and that losing an earlier patch doesn't cost that seal if the picture is unchanged. A smile's faint creases don't count as part of it.

**A removal can't be undone after committing.**
- Proved: no examination, move, mark or count changes a closed case's notes. The solvent is applied only after you've said yes to a question.
- Proved: no operation on the casebook, even loading a copy, changes or drops a closed case's notes. They stay that case's notes even if they name patches that the painting doesn't have.
- Only tested: that what's removed is what the question named, that the page changes the casebook by those operations alone, that it reads back as it was saved, and that all this holds over a reload and across tabs. It's kept in the storage that outlasts a killed browser. The tests check where it's kept, and a real Chromium was killed by hand.
- Not promised: everything starts again if the browser's storage is cleared, and a reload loses what the browser couldn't save. If two tabs save within a few milliseconds, one's change may be lost. Damage can cost a case too, as follows.

**A copy carries the casebook to another browser.** "Save a copy" downloads painted-smile-casebook.json, with every case that's begun or closed. Loaded where nobody has played, it gives every case just as it was left.
- Proved: a copy holds the notes on just the casebook's cases, and the closed ones' seals. Unless it's refused, loading it into an empty casebook gives exactly those.
- Only tested: that a copy which the page wrote is never refused, the download, and that saving changes nothing.
- Measured by hand: a copy of 9,999 closed cases (3 MB) took 1.4 s to load in Chromium, and 0.15 s to save. It took 1.1 s to turn away a copy's 9,999 open cases (4 MB), each lacking an examination.

**Loading a copy never touches a case that isn't in it, one that's closed here, or one that's ahead of it.** A case is *ahead* if it's open both here and in the copy, and the copy lacks an examination that was bought here. The order of buying doesn't matter. The page says which cases stayed, and why. Each other case in the copy takes the place of this browser's notes, and the page counts those that changed. If the file isn't a casebook, or any case in it can't be read, nothing changes.
- Proved, once the file has been read: a case that isn't in it, or that's closed here or ahead, keeps its notes and seals. Just the cases that are ahead are reported as such. Every other case in it is stored as it was saved, with its seals if it was closed. The count is of the cases whose notes changed, and if it's 0 the casebook is just as it was. Loading doesn't change which case a reload opens, or any message about lost cases.
- Only tested: which files are refused, including a copy that's cut off after any byte, and that they change nothing. Also the messages, that the easel, the list and other tabs follow, and that both buttons stay in view, in windows as narrow or as low as 320 pixels.
- Tried by hand in Chromium: opening the file chooser by mouse, finger and keyboard, and cancelling it.
- Not promised: that the copy's list, marks and count are newer than yours. A case that the copy has closed comes in even if it lacks some of your examinations.
- Not promised: that notes belong to their painting, which takes an edit by hand or a changed painting to break. If an open case's notes name a patch that its painting doesn't have, the case starts afresh. Such notes can still come in from a copy, and this browser's can still count as ahead until you do something in that case.
- Not promised: the same marks, made in another order, count as a loaded case.
- Not promised: a browser has room for about 5 MB. A copy that doesn't fit is loaded with a notice that it couldn't be saved, and a reload loses it.

**No examination, removal or load goes unsaved without a notice.** Each one that can't be saved still goes ahead, and brings back "Your changes couldn't be saved on this device.", however recently that was dismissed. Any other change brings it only if the save before had worked. It goes by itself once a save succeeds. This is only tested.

**Damage to one case's notes never changes, reopens or loses another case.** A case whose notes can't be read starts afresh and loses its seals, even if it was closed. Damage to which case was open, or to a count of seals, costs no case and gets no message: case 1 opens, and the seals are counted again when the casebook is next shown. If the text is too broken to tell the cases apart, the game starts again, or from an earlier version's copy if there is one.

**If the page couldn't read some saved cases, it says so,** and names those whose numbers it can read. The message stays, through play and reloads, until it's dismissed in any tab. The damaged text is kept under "casebook.unread" at the next save, if there's room.
- Proved, once the text has been taken apart into cases: a case whose number and notes could be read is kept, with notes that were found under that number. If it's closed, it keeps any seals that could be read and are possible. An open case has none.
- Proved, likewise: every case that isn't kept is reported. It's named, unless its number is unreadable or belongs to a case that's kept. If all are kept, nothing new is reported. An earlier loss that wasn't dismissed is still reported.
- Only tested: taking the text apart, with a slip at every byte of a save and a cut after every byte. Also choosing between two cases with one number, counting the seals again, showing the message and keeping the text aside.
- Not promised: a misspelled count in an open case's notes is dropped without a message, in a save or a copy.
- Not promised: the message about a lost case stays until it's dismissed, even if a copy restores that case.
- Not promised: if the punctuation between two cases is spoiled, both may be lost, and the page says so. Damage that leaves a readable save, such as a case's number changed to one that isn't in use, can't be told from an edit by hand.

**The budget is small, and can't be overspent.**
- Proved: an examination goes ahead exactly when the case is open, it's new and it can be afforded. It costs its price, and a refused one changes nothing.
- Proved: after a load, a case that's still open has every examination that it had before.
- Only tested: that no copy which the page wrote lets you spend the same florins twice in one browser.
- Not promised: the budget limits what's in your notes, and not what you've seen in another browser, or before your notes were lost.

**The line that says whether your order fits is in view whenever the button that commits is.** It's just above that button, and their box covers no card. This is only tested, in windows from a phone's to a large desk's.

**Where the list scrolls by itself, a scan's new cards come into view,** as many as fit, and neither the easel nor the page moves. The list says "More above" or "More below" at an edge that hides any of it. This is only tested, in case 6.

**A mouse's click examines exactly the spot or plate that's shown,** even if the arrow keys have moved the ring from under the mouse. If none is shown, it aims where the mouse is. This is only tested, on both sides of an edge, at six densities and zooms.

**A finger's tap only aims, and the button that pays then comes up in view.** This is only tested, in windows from a phone's to a large desk's.
- Not promised of a pen, which pays at once, as a mouse does.

**Each price is plainly nearer to its own tool than to the next,** and goes under the tool's name on a narrow easel. Every tool is whole, and at least 44 pixels each way for a finger. This is only tested, in windows from 320 pixels wide.

**The arrow keys reach and read any spot that a mouse can,** and a ring shows which. This is only tested. Only a mouse lights up a patch by pointing at its card, and the pinprick's outlines show the same edges.
- Not promised: the keyboard's ring can leave a very low window, since the arrows don't scroll.

**Every case can be won.** A case is set only if the program's own solver finds examinations that solve it. The search gives up with a panic after 100 histories, and no number needs more than 25.
- Proved: a case that's set has a budget of at most 19 florins, which covers the solver's examinations. With the eye, those trace every patch that has to be removed. The true count is one that the page offers.
- Only tested, but of all 9,999 cases: the search finds one, and all five seals can be earned. Every order that fits the solver's examinations is a true one, and agrees with the letter on what to remove. A patch that can't be traced turns up in a sample. `stet test` tries the first 30 cases and a sample of the rest, and slow/every_case.stet tries them all.

**A case's number always gives the same painting,** since saved notes name their case by number. This is only tested. Every case's motifs, pigments, shapes, letter's age and budget are pinned in audit/pins.txt. `stet test` checks 224 cases and every shape that a patch can take, and slow/every_case.stet checks them all. Those run as native code. The page's JavaScript was run by hand on all 9,999, and gave the same.

**The pictures follow the rules.** Nothing about the drawing is proved. The canvas is painted from outlines, and the rules go by a grid of 80 by 100 spots made from those outlines, so the two can differ by part of a spot along an edge. In a few cases, page tests read back the scans, the preview and the outlines at every spot that's clear of an edge, and the archive and removals at every other such spot. A scan's tone is checked exactly where the paint is plain, and within a range where it shows a motif.

**When the browser's graphics restart, every picture comes back by itself, as it was.** Your notes and the tool in hand stay. This is only tested, by test/graphics.mjs. It restarts Chromium's GPU process under an open case and under the archive, and wipes the canvases under each tool, a doubt's shade, a closed case's views and the solvent. Its GPU was Mesa's software one.

## Choices that the brief left open

- One patch is one repainting, and the original isn't counted.
- Any traced patch can be removed, even a buried one, and it takes nothing else with it.
- The order is judged only on the patches that you traced.
- From case 6 on, one patch from before the letter may be buried madder, which no scan sees. It still counts.
- After a case is closed, an archive shows every version. The portrait itself stays as you left it.
- A casebook that an earlier version saved is carried on with, in a new place. The old copy is left as it was, so it's what an earlier version would see, and what stands in if the new one is too broken to tell the cases apart.
- The doubts come just after the newest piece of evidence, and before the rest.
- A chosen doubt's outlines differ in color and dashes, and don't show their pigments. A legend under the frame names them, and the frame shrinks a little if that needs the room.
- Choosing a doubt clears the aim and leaves the focus on its button, so a second tap or Enter can't pay for a pinprick. Choosing it again leaves the pinprick in hand.
- Any madder that isn't on your list counts as buried, even if a sliver of it shows.
- The casebook saves whether a case earned the proof beside its count of the other four seals, so an earlier version can still read it. A case with no such note reads "Closed" until it's judged again. That happens once, while the casebook is open, at about ten cases a second.
- When the browser can't save, the solvent still goes ahead, and a reload then reopens the case. The notice is a toast at the window's bottom right corner. Until it's dismissed, it may cover the button that commits, or a finger's button that pays.
- An overlap of fewer than 8 spots isn't evidence, since a player can hardly see it.
- A save that's been edited by hand, and can still be read, is believed. A case's notes may lack a field or have an unknown one, but both at once is taken for a misspelling, and that case can't be read. The count is the exception, since an open case needn't have one.
- A band that could be either of two listed patches reads "A, B, or not traced".
- A text that's been cut off keeps the cases that come before the cut. If there are none, it's too broken.
- If two cases in a save have the same number, the one whose list fits that painting is kept.
- A page that's open when its save is damaged still has every case, and puts them back at its next save.
- The ticket for copies has every case in a file take the place of this browser's notes. That would undo a removal if the case is closed here, so such a case stays as it is, even if the copy closed it another way. It isn't counted as loaded, and the page says that it was kept.
- Two browsers' examinations are never merged. If each has one that the other lacks, neither's copy of that case comes in until it's closed or has them all.
- A copy has the form of a save, and one that's been edited by hand is believed in the same way. But it has to have a list of cases, and a spoiled count of seals is enough to refuse it. It doesn't carry which case was open, or a message about lost cases.
- The two buttons are above the casebook's list, and the focus still starts on case 1. What a load did is said beneath them, until the next load or until the casebook is closed.
- A change to the motifs' shapes, the solver or the generator can change the paintings under people's saved games. If an open study then names a patch that's gone, it gives way to a fresh one. A closed study stays closed, and its report is about the new painting. The casebook's count of its seals catches up when it's next opened.

## The code

| In site/src | What's there |
|-|-|
| rules/ | The painting, the probes, the player's study, the evidence and its advice, the doubts, what the easel may show and the verdict, with the claims about them |
| cases/ | Making up a case: the patches' shapes, the solver and the letter. Also the saved casebook, its copies, and reading one that's damaged |
| audit/ | Checks of a whole case, for the tests and slow/every_case.stet. The page doesn't use them |
| art/ | The sitter and the motifs, as lists of marks |
| draw/ | Putting those on a canvas, by daylight, in a scan or as a tracing, and noticing when the browser has wiped one |
| game.stet, bench.stet, solvent.stet | The page's state: what's saved, the tool or doubt in hand and the cleaning |
| views/ | The markup |

The page uses Stet's look, icons, tabs, dialogs, toasts, the file button from uploads and extra/sortable. A load's message isn't a toast, since that would cover the casebook's Close button on a phone. The page leaves out extra/zoomable, since a drag or a double click on the portrait would fight with aiming a tool. It leaves out widgets/shortcuts, since its only keys aim within the easel, and extra/panes, since the easel's size follows the window's height.
