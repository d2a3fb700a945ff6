# Under the Painted Smile

This is a puzzle in a web page. Generations of owners have had a portrait's smile, hat and background repainted, and an old letter describes one of those versions. You have a few florins with which to find it. There are 9,999 cases, and they get harder up to the sixth.

## Start it

You need Stet, and Node 22.15 or later. Run this in the project's folder:

    stet run

Then open http://127.0.0.1:8080. You can play with a mouse, a finger, a pen or the keyboard, and your progress is kept in the browser.

## How to play

1. **Examine her.** A pinprick costs 1 florin, and brings up a *sample*, with a *band* of pigment for each layer at that spot. Infrared costs 2, and sees through some pigments and stops at the others. An X-ray costs 3, and adds up the dense ones. A patch of paint that shows well in a scan is *traced*, and joins your list.
2. **Drag the patches into order of age,** with the newest on top. The page says which evidence your order goes against, and which pairs are still in doubt. Choose a doubt to see where to prick.
3. **Mark what came after the letter,** say how many repaintings there were, and apply the solvent. That *closes* the case, so you get one try at each portrait.

You can earn five seals: for the face, your care, the order, the count and the proof. Then you're told what really happened.

### Case 1, played to five seals

The letter describes a one-sided smile, a haymaker's hat that's still wet and a mountain on fire. You start with 15 florins, and your list has Rude tongue, Crown and Volcano.

1. Choose **X-ray**, and click the highest green jewel on her crown. It sits by itself on the tall middle point, above the row of red and green ones. Frigate joins your list.
2. Keep the X-ray in hand, and click her mouth. That finds Smirk.
3. Choose **Infrared**, and click the highest green jewel again. That finds Straw hat.
4. Choose **Pinprick**, and click the highest green jewel once more, which leaves 6 florins. From the top, the sample has Madder, Naples yellow, Bone black and Vermilion. The page says "This order goes against Pinprick 4."
5. The vermilion is the volcano's, so drag **Volcano** to the bottom of your list, by the six dots on its card. The page says "This order fits the evidence so far."
6. Tick **Remove** on Rude tongue, Crown and Frigate, which cover the letter's smile and hat. Say that she was repainted **6** times.
7. Press **Remove 3 patches for good**, and then **Apply the solvent**.

The report says "There she is, exactly.", and the casebook reads "5 of 5 seals".

## What's proved, and what's only tested

Stet proves these things of the game's rules:
- Every scan and sample comes from one fixed list of patches, and a removal reveals exactly what lay beneath.
- A true order is never said to go against the evidence, and an order that fits with nothing in doubt is true.
- The doubts, and the names in a sample, give away nothing that you haven't seen or paid for.
- A case's budget can't be overspent, and no operation on the casebook changes a closed case.

It's only tested that every case can be won and keeps its painting, though that's tested of all 9,999. The drawing, the layout, the aiming and the browser's storage are only tested too. So is the example above, at every spot of the jewel and the mouth.

The proofs have three gaps. They're about the rules' answers, so it's only tested that the page asks the right questions and shows those answers truly. Those about true orders, doubts and advice assume that no painting has the same smile, hat or background twice, which is tested of every case. And notes that have been edited by hand are believed if they can be read, with their florins and seals.

Stet's pages are experimental, and this one has been tried only in Chromium. It hasn't been tried on a real GPU. With SwiftShader as its GPU, the sitter had no skin or dress.

## The rules in full

A rule below is proved only where it says so. A *spot* is one square of the portrait's 80 by 100 grid, and a *plate* is the rectangle that a scan covers. A *listed* patch is one on your list. Your *notes* on a case are your examinations, list, marks and count.

### The cases

One patch is one repainting, and the original isn't counted. From case 6 on, one patch from before the letter may be *buried madder*, which no scan sees. It still counts.

A case is made up from its number, and is set only if the program's own solver can solve it. It's proved that its budget is at most 19 florins and covers the solver's examinations. It's proved too that those and the eye trace every patch that has to be removed, and that the page offers the true count. The search panics after 100 histories, but no number needs more than 25.

It's tested of every case that all five seals can be earned, and that a patch which can't be traced turns up in a sample. So is the rule that every order which fits the solver's examinations is true, and agrees with the letter on what to remove.

A number always gives the same painting, since saved notes name their case by number. audit/pins.txt pins every case's motifs, pigments, shapes, letter's age and budget, and a change to the shapes, the solver or the generator can upset them. If an open case's notes name a patch that its painting lacks, the case starts afresh. A closed one stays closed with a report on the new painting, and its count of seals catches up when it's next opened.

### Examining

It's proved that an examination goes ahead exactly when the case is open, it's new and you can afford it, that it costs its price, and that a refused one changes nothing. The budget limits only what's in your notes, and not what you saw in another browser or before your notes were lost.

It's proved that the layers at a spot are just the patches that cover it, in order. It's also proved that an X-ray reads the sum of their densities, that infrared stops at the highest which blocks it, and that a sample has each one's pigment in order.

An open case shows only what the eye sees and what you've paid for. Tracing a patch gives you its whole outline and its pigment, even if the scan caught only part of it. These parts of that rule are proved:
- The list starts with what the eye traces and gains what each scan traces, and a traced patch does show in that light and plate. Where new finds go depends only on which they are. The starting order, and which mistake a warning names, depend only on which listed patches were seen over which.
- The line under the easel reads a scan exactly where you've bought a plate of it, and names only listed patches. It depends only on what you've seen and traced at that spot.
- The canvas is told to draw only the untouched portrait, the plates that you bought, or your unmarked tracings in your order. Only listed patches are outlined or lit up, and the order of the pinprick's outlines says nothing about age.

It's only tested when enough of a patch shows to trace it or to see it over another, what the letter says, and that the page shows nothing more. package.stet keeps the views from measuring a painting, but they can still read its patches.

### Samples

It's proved that a sample is matched against just the listed patches at its spot, in your order, and that a true order names no band wrongly. So is the rule that the top band is the patch which Look names there, if your list fits and has it highest. It's proved too that the names depend on nothing but those patches, what Look names and the sample's pigments.

Any other band gets a name, or "Not traced", just when every way of matching your list to the sample agrees. Otherwise it reads "Open sea, or not traced", or "A, B, or not traced". If the list doesn't fit, no band is named. A wrong order that fits, such as one that swaps two patches of one pigment, can give a band the wrong name.

For a band that isn't traced, it's proved that the sample suggests the X-ray exactly when that shows the band at that spot, and "either scan" exactly when both do. It's also proved that it says "no scan sees it" just of a pigment that neither picks up, and otherwise suggests infrared. Following that advice can still waste florins. Infrared may have to find the patch somewhere else, a scan may show too little to trace, and after "either scan" there may be no place where infrared traces it.

### Orders and doubts

An order is *true* if no two listed patches that share a spot are the wrong way round. It's proved that just the true orders earn the seal for the order, and that swapping two neighbors which share no spot changes no layers. It's also proved that a true order fits the eye, every scan and every sample, however few patches it has. That a wrong order is noticed is only tested.

"Fits" takes in only the samples, and which patches the eye or infrared shows over which at 8 spots or more, since a player can hardly see less. It ignores an X-ray's sums and what a shape suggests. So you may be able to rule out an order that fits, or settle a doubt.

Two listed patches are *in doubt* if they share a spot, and orders that fit have them either way round. It's proved that the doubts are exactly those pairs, in alphabetical order, whatever your order and marks, and whatever you bought first. It's also proved that they depend only on your patches' outlines and pigments, which you saw over which, and your samples, and that an order which fits with nothing in doubt is true, though some patches may still be untraced.

An open case lists its doubts for nothing, just after the newest evidence and before the rest. The line above the button that commits counts them if your order fits, and so does the question before the solvent. It's only tested that this line means the same by "fits" as the doubts do.

### Choosing a doubt

The easel outlines the pair, and any listed patch that overlaps one of them and has its pigment. It shades where both lie. If they share a pigment, it shades where just one lies together with a patch of another pigment that it's in doubt with. Failing that, it shades wherever just one lies, and says that another scan may be needed first. It's proved that just those patches and spots are picked out, and that they depend only on the doubts and your patches' outlines and pigments.

The shade follows each examination, and the easel comes into view. The outlines differ in color and dashes, and don't show their pigments. A legend under the frame names them, and the frame shrinks if that needs the room. Choosing a doubt clears the aim and leaves the focus on its button, so a second tap or Enter can't pay. Choosing it again puts it down, and leaves the pinprick in hand.

At each step of a solution to each case, it's tested that the doubts are those which trying every order finds, that each has some shade, and that no two of its outlines look alike. Two orders that fit would also give different samples at each shaded spot, unless two listed patches there share a pigment or the legend asks for a scan. Still, the shade is only a guide. A prick in it may settle another doubt or none, it can cover a spot that you've pricked, and a prick outside it may do better.

### The solvent and the seals

You can remove any traced patch, even a buried one. It's proved that this leaves the other layers at each spot as they lay, with the highest on top. It's also proved that the solvent waits for you to say yes to a question, and that no examination, move, mark or count then changes the case's notes. That it removes just what the question named is only tested. Afterwards an archive shows every version, and the portrait stays as you left it.

It's proved that you earn the seals for both the face and your care exactly when you remove every later patch and no earlier one. With the seal for the face, it's proved that the letter's smile and hat show just where they did then, and that no other shows. It's only tested that the background has to look the same too, and that losing an earlier patch keeps that seal if the picture is unchanged. A smile's faint creases don't count as part of it.

It's proved that you earn the seal for the proof exactly when you have those for the order and the count, no pair is in doubt, and every patch is traced, whatever you removed. A buried madder need only have been in a sample, and any madder that isn't listed counts as buried, even if a sliver of it shows.

It's proved that when the casebook notes a case's seals, it notes as many as were earned. It saves the proof apart from its count of the other four, so that an earlier version can still read it. A case that lacks either reads "Closed" until it's judged again from its notes. That happens once, while the casebook is open, at about ten cases a second.

### Saving

It's proved that no operation on the casebook, even a load, changes or drops a closed case's notes, whatever patches they name. It's only tested that the page uses those operations alone, and that the casebook reads back as it was saved, over a reload and across tabs. It's kept in the storage that outlasts a killed browser. Everything starts again if that's cleared, and if two tabs save within a few milliseconds, one's change may be lost.

A casebook that an earlier version saved is carried on with, in a new place. The old one is left as it was, and is what an earlier version would see.

A browser has room for about 5 MB. A change that can't be saved still goes ahead, but a reload loses it, even if it's the solvent or a load. Each unsaved examination, removal or load brings up "Your changes couldn't be saved on this device.", however recently you dismissed that. Any other change brings it only if the save before had worked. The notice goes by itself once a save succeeds. It lies at the window's bottom right, and until it's dismissed it may cover the button that commits, or a finger's button that pays.

### A damaged save

Damage to one case's notes never changes, reopens or loses another case. A case that can't be read starts afresh and loses its seals, even if it was closed. The page says so, and names the cases whose numbers it can read. That message stays through play and reloads until it's dismissed in any tab, even if a copy restores the case. The damaged text is kept under "casebook.unread" at the next save, if there's room.

Once the text has been taken apart into cases, these rules are proved. Each case whose number and notes can be read is kept, with notes that were found under that number. A closed one keeps any seals that are readable and possible, and an open one has none. Every other case is reported, and named unless its number is unreadable or belongs to a case that's kept. If all are kept, nothing new is reported, and a loss that wasn't dismissed still is.

The rest is only tested, in part with a slip and a cut at every byte of a save:
- Damage to which case was open, or to a count of seals, costs no case and gets no message. Case 1 opens, or the seals are counted again.
- A text that's cut off keeps the cases before the cut. If there are none, or the cases can't be told apart, the game starts again, from an earlier version's casebook if there is one.
- If the punctuation between two cases is spoiled, both may be lost, and the page says so.
- If two cases have one number, the one whose list fits that painting is kept.
- A case's notes may lack a field or have an unknown one, but both at once is taken for a misspelling, and that case can't be read. An open case needn't have a count, so there a misspelled one is dropped without a message.
- Damage that leaves a readable save, such as a number changed to one that isn't in use, can't be told from an edit by hand.
- A page that's open when its save is damaged still has every case, and puts them back at its next save.

### Copies

"Save a copy" downloads painted-smile-casebook.json, and changes nothing. It's proved that a copy holds just the casebook's cases and the closed ones' seals, and that loading it where nobody has played gives exactly those, unless it's refused. That the page's own copies are never refused is only tested. A copy doesn't carry which case was open, or a message about lost cases.

A copy has the form of a save, and is read in the same way, but whole or not at all. It's refused, and nothing changes, if it has no list of cases, is cut off, or has a case or a count of seals that can't be read.

A case is *ahead* if it's open both here and in the copy, and the copy lacks an examination that was bought here, in whatever order. Once the file has been read, these rules are proved:
- A case keeps its notes and seals if it isn't in the copy, is ahead, or is closed here, even if the copy closed it another way. Just the cases that are ahead are reported as such.
- Every other case comes in as it was saved, with its seals if it was closed. So a case that's still open has every examination that it had before.
- The count of loaded cases is of those whose notes changed, and if it's 0 the casebook is just as it was. A load never changes which case a reload opens, or a message about lost cases.

The page gives that count, and says which cases stayed and why. It does so beneath the two buttons, until the next load or until the casebook is closed. The easel, the list and other tabs follow. It's tested that no copy which the page wrote lets you spend the same florins twice in one browser.

Loading has these limits:
- Two browsers' examinations are never merged. If each has one that the other lacks, neither's copy of that case comes in until it's closed or has them all.
- A copy's list, marks and count may be older than yours, and a case that it has closed comes in even if it lacks some of your examinations.
- The same marks, made in another order, count as a loaded case.
- Notes that name a patch their painting lacks can still come in. This browser's can still count as ahead, until you do something in that case.

### Aiming and layout

A mouse's click examines the spot or plate that's shown, so it examines the ring's spot even after the keys have moved the ring. If none is shown, it aims where the mouse is. A pen pays at once, as a mouse does. A finger's tap only aims, and the button that pays then comes up in view.

The arrow keys reach and read any spot that a mouse can, and the ring shows which. They don't scroll, so the ring can leave a very low window. Only a mouse lights up a patch by pointing at its card, but the pinprick's outlines show the same edges.

These rules are tested in windows from a phone's to a large desk's:
- The line that says whether your order fits is just above the button that commits, and is in view whenever that is. Their box covers no card.
- Where the list scrolls by itself, as many of a scan's new cards as fit come into view, and neither the easel nor the page moves. The list says "More above" or "More below" at an edge that hides any of it. This is tested in case 6.
- Each price is plainly nearer to its own tool than to the next, and goes under the tool's name on a narrow easel. Every tool is whole, and at least 44 pixels each way for a finger, in windows from 320 pixels wide.
- The buttons for copies are above the casebook's list, though the focus starts on case 1. They stay in view in windows as narrow or as low as 320 pixels.

### The pictures

The canvas is painted from outlines and the rules go by spots, so the two can differ by part of a spot along an edge. In a few cases, tests read back the scans, the preview and the outlines at every spot that's clear of an edge, and the archive and removals at every other such spot. A scan's tone is checked exactly where the paint is plain, and within a range where it shows a motif.

When the browser's graphics restart, every picture comes back by itself as it was, and your notes and the tool in hand stay. test/graphics.mjs tests that on Mesa's software GPU.

## Working on it

    stet run --watch    # serves the page, and reloads it as you edit
    stet test           # needs Chromium
    stet test --scripts # also tries a pen and a restart of the graphics, on the built page
    stet prove
    stet release        # writes the site to site/dist

`stet test` audits the first 30 cases and a sample of the rest, and checks the pins of 224 cases and every shape that a patch can take. After a change to art/, cases/ or rules/, check all 9,999, which takes about two minutes on four cores:

    stet build slow/every_case.stet && tmp/every_case

That runs as native code. The page's JavaScript was run by hand on every case, and gave the same paintings. Killing Chromium was tried by hand too, and so was opening and cancelling the file chooser by mouse, finger and keyboard.

These times were measured by hand in Chromium. A pinprick took under 50 ms in the slowest searches found among the first 2,500 cases. A copy of 9,999 closed cases (3 MB) took under 2 s to load and 0.15 s to save, and turning away 9,999 open ones (4 MB) took 1.1 s.

| In site/src | What's there |
|-|-|
| rules/ | The painting, the probes, the player's study, the evidence, the doubts, what the easel may show and the verdict, with their claims |
| cases/ | Making up a case: the patches' shapes, the solver and the letter |
| cases/casebook.stet | All that's saved. Its parts in cases/casebook/ have the seals, the copies and recovery from damage |
| audit/ | Checks of a whole case, which the page doesn't use |
| art/ | The sitter and the motifs, as lists of marks |
| draw/ | Putting those on a canvas, and noticing when the browser has wiped one |
| game.stet, bench.stet, solvent.stet | The open case, the tool or doubt in hand, and the cleaning |
| saving.stet, standings.stet | The browser's storage, and how far each case has got |
| views/ | The markup, and in aiming.stet what each pointer and key does |

The page uses Stet's look, icons, tabs, dialogs, toasts, the file button from uploads and extra/sortable. A load's message isn't a toast, since that would cover the casebook's Close button on a phone. The page leaves out extra/zoomable, since a drag or a double click on the portrait would fight with aiming a tool. It leaves out widgets/shortcuts, since its only keys aim within the easel, and extra/panes, since the easel's size follows the window's height.
