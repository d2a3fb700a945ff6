# Under the Painted Smile

A puzzle in a web page. Generations of owners have had a portrait's smile, hat and background repainted, and an old letter describes one of those versions. You have a few florins with which to find it.

1. **Examine her.** A pinprick (1 florin) shows the pigment of every layer at one spot. Infrared (2) sees through some pigments, and stops at the others. An X-ray (3) adds up the dense ones. A patch that shows well in a scan is *traced*, and joins your list.
2. **Drag the patches into order of age.** The page says which of your evidence an order goes against.
3. **Mark what came after the letter,** say how many repaintings there were, and apply the solvent. You get one try at each portrait.

Then you're judged on the face, your care, the order and the count, and told what really happened. There are 9,999 cases, each made up from its number, and they get harder up to the sixth. A mouse, a finger or the keyboard will do. Progress is kept in the browser.

    stet run --watch    # serves it at http://127.0.0.1:8080
    stet test           # needs Node 22.15 or later, and Chromium
    stet prove
    stet release        # writes the site to site/dist

It's written in Stet, whose pages are experimental. This one has been tried only in Chromium.

## The rules, and how they're checked

**Every scan and sample comes from one fixed list of overlapping patches.**
- Proved: the layers at a spot are just the listed patches that cover it, in order. An X-ray's reading is the sum of their densities. Infrared stops at the highest that blocks it. A sample has each one's pigment, in order, whatever order the player has listed.
- Only tested: when enough of a patch shows for it to be traced, and whether an order is said to fit the evidence.

**A sample names a band only when your list leaves no doubt.** While your list fits a sample, the top band is the patch that Look names at that spot, if you've listed it highest there. Any other band gets a patch's name, or "Not traced", only if every way of matching the list to the sample agrees. So a sample can't always tell a listed patch from an untraced one of the same pigment. It then says "Open sea, or not traced", and doesn't guess or go by what you haven't seen. If the list doesn't fit, no band is named.
- Proved: if the patches under the needle are listed as they lie, the sample fits and says nothing false about which patch a band is. The top band follows Look, as above. The names depend only on the sample's pigments, your listed patches at that spot and what Look names there.
- Only tested: picking out the listed patches under the needle, when Look can name one, that a band is named whenever every way of matching agrees, and the advice on which scan to try.

**Patches whose order can't affect any observation may be listed either way.**
- Proved: an order is accepted exactly when no two listed patches that share a spot are the wrong way round. Swapping two neighbors that share no spot changes the layers at no spot.
- Only tested: in these cases the order of every two traced patches that overlap can be found out.

**Removing a patch reveals exactly what lay beneath it.**
- Proved: a removal leaves the other layers at each spot as they lay, with the highest of them on top. The seals for the face and for care are both earned exactly when every later patch is removed and no earlier one is.
- Only tested: whether the face counts as uncovered when an earlier patch was lost too.

**A removal can't be undone after committing.**
- Proved: none of the operations on a committed study changes it, and the page commits only after the player has said yes to a question.
- Only tested: that this holds over a reload and across tabs. Clearing the browser's storage does start everything again, and so does a reload if the browser couldn't save.

**The budget is small, and can't be overspent.**
- Proved: an examination goes ahead exactly when the case is open, it's new and it can be afforded. It costs its price, and a refused one changes nothing.

**The line that says whether your order fits is in view whenever the button that commits is.** It's just above that button, and their box covers no card. This is only tested, in windows from a phone's to a large desk's.

**Every case can be won.** This is only tested, on a sample of the numbers. A solver has to find probes within the budget before a case is set, and a test checks its reasoning by trying every order that fits them.

Nothing about the drawing is proved. The canvas is painted from outlines, and the rules go by a grid of 80 by 100 spots made from those outlines, so the two can differ by part of a spot along an edge. Page tests read back pixels, lists and figures.

## Choices that the brief left open

- One patch is one repainting, and the original isn't counted.
- Any traced patch can be removed, even a buried one, and it takes nothing else with it.
- The order is judged only on the patches that you traced.
- From case 6 on, one patch from before the letter may be buried madder, which no scan sees. It still counts.
- After a case is closed, an archive shows every version. The portrait itself stays as you left it.
- A saved study names its case by number. So a change to the motifs' shapes, the solver or the generator can change the paintings under people's saved games. A test pins two cases to warn of that.

## The code

| In site/src | What's there |
|-|-|
| rules/ | The painting, the probes, the player's study and the verdict, with the claims about them |
| cases/ | Making up a case: the patches' shapes, the solver and the letter |
| art/ | The sitter and the motifs, as lists of marks |
| draw/ | Putting those on a canvas, by daylight, in a scan or as a tracing |
| game.stet, bench.stet, solvent.stet | The page's state: what's saved, the tool in hand and the cleaning |
| views/ | The markup |

The page uses Stet's look, icons, tabs, dialogs, toasts and extra/sortable. It leaves out extra/zoomable, since a drag or a double click on the portrait would fight with aiming a tool. It leaves out widgets/shortcuts, since its only keys aim within the easel, and extra/panes, since the easel's size follows the window's height.
