# Reviews

## 2027-01-09, at 3de07f5
One minor bug, which needs a browser that can't save. None in the story, the bends or the links.

Walk A is "Face Nell’s message", "Call her, without listening", "Go home". Walk B is "took the lane", "came to a green gate", "a neighbor", "the letter I had never answered", "Hurry home", "Hold the ladder for her", "Face Nell’s message", "Just listen", "Go home".

### Bug: the page says "This one is kept." of an evening that it couldn't save
- **Input:** in Chromium with site data blocked, take A, fold it and press "Walk it again". Dismiss "Your changes couldn't be saved on this device." each time that it shows. Take B, fold it, press "Walk it again", and open B from "Evenings". Then reload.
- **Right answer:** the page doesn't call B kept, or says that it will be gone when the tab is. The README says that no evening is lost except by "Forget this evening", and this sentence is what a reader would trust in place of copying the link.
- **What it did:** B was listed, and opened as "An evening you kept" and "This one is kept.", with no warning. After the reload there were no evenings, and no notice. The only warnings had come during A. With full storage, "Keep this evening" on a link does the same, once the warning for an earlier evening has been dismissed.

### For the owner to decide
Each was seen, and could cost or surprise a reader.
1. **Should a finished walk outlast a crash?** Open "got off the bus", take B, fold it, wait 20 seconds and kill the browser. It came back at the bus stop, with B gone and no notice. Evenings that were already in the list survived a kill one second after being kept.
2. **Should three phrases still take the walker from home?** Take A, and open "took the lane", "came to a green gate" and "a neighbor". The walker is at the gate, and "Fold the story" is gone. Start over, and the evening has 5 passages, though 6 were read. The README gives this as a rule, for the dog and Plot Nine too, but the ticket names no exception, and nothing on the page marks those phrases.
3. **Should a spoiled walk always leave its latest evening?** Take A, and change `"opened":[{` to `"opened":[0,{` in the saved walk. No evening is kept, though one is if a phrase was opened at home first. After A, the stile, "Just listen" and "Go home", the evening that's kept is the older one, with the call. A save that's cut short keeps none. The page says only that the walk couldn't be read. I could cause this only by editing the save.
4. **Should an altered link be refused?** B's link in lower case opens without warning, as an evening of 6 passages where B has 8. With its `M` doubled, it has three bends.
5. **Do clicks on a crowded hill matter?** With all four matters hurried past by turns, the middle of a landmark belongs to a lower bend for 4 landmarks of 48, and 27 of 60. A click on bend 59 went to bend 57. Up to 44 bends, none was wrong.

The ticket accepts the limit on two tabs. When both kept an evening at the same millisecond, one was lost in 6 tries of 6. At 5 ms apart or more, none was in 24.

### What I tried
I read the code and the prose, and ran the built site in Chromium. Apart from the above, all of this went right.
- The ticket's eight cases.
- 5,600 random steps in two tabs, against a separate model written from the README. They included reloads, changes of mind, and keeping, sending, forgetting and walking on from evenings. It compared the walker's place, the bends, the tallies, the list and the links, and that a passage's words come back the same.
- Links that were cut short, misspelled, given a query or had 200 and 201 bends. Unfolding 200 bends took about a tenth of a second.
- Storage that was full and then freed, with two tabs, a list that was cut short, and Back to a page that another tab had overtaken.
- Double clicks, a held Enter key, a whole walk by the Enter key, Back while a question is open, two small phones and dark mode. A double click or double tap on a refused link's "Start a walk" doesn't bend the lane, as the last closing note feared. Two taps 0.6 seconds apart do.

## 2027-01-09, a second look, at 0dbb57d
No new bug. The code hasn't changed, so the bug and the questions above still stand. Walks A and B are as above.

### For the owner to decide
Each was seen, and none breaks a rule in SPEC.md or README.md. The first matters most.
1. **Should a walk count as home once its words say so?** Open "walked home", "went a bend out of my way" and "bent left and brought me back to the stile", and choose "Just listen". The sentence now ends "came home humming", above an open passage about standing in the kitchen. The walker is still at the bend, though, and the bar offers "Go home". "Start over" says "If this walk got home, it is kept", without saying that this one didn't, and keeps nothing.
2. **Should a choice bring its outcome into sight on a small phone?** At 320 by 568, 375 by 553 or 667 by 375, tap "Face Nell’s message" and "Call her, without listening". All of the call is below the bar, with "Go home" in sight, so a reader could miss it. At 390 by 664 it shows.
3. **Should a phone reach the village's landmarks from home?** Take B and fold it, at 390 by 664 or 320 by 568. Only the house and the two bends are in the picture's strip, so the green gate can't be tapped. On a phone held sideways, every landmark can.
4. **Should changes be marked in high-contrast mode?** With forced colors, take A's first two steps. The bar says "What changed is marked in gold", and nothing is marked.
5. **Should the ending's buttons clear the bar when they have the focus?** With six evenings kept, take B, fold it, and Tab to "Copy the sentence". At 390 by 664, 320 by 568 and 667 by 375, over four fifths of it is under the bar. The README only promises that the picture won't cover it.

### What I tried
I ran the released site in Chromium, where the first review hadn't looked. Apart from the above, all of this went right.
- Upgrades from real builds of the two earlier versions (2c9f730 and 94b30cb), at home and away, and with an old tab left open. Nothing was lost, and an old evening and its link unfolded to the same words.
- Killing the browser a second after forgetting an evening, and after keeping one on the first visit since an upgrade. Reloading in the same instant as keeping one, 15 times.
- 1,000 bends, made by 250 presses of "Hurry home". The last took under 0.3 seconds, and that evening was kept, reloaded, unfolded and forgotten. A list of 300 evenings opened and closed in under 0.2 seconds.
- Several hundred real clicks and taps with the animations on, in four windows, checking that each one hit its control and what it brought into sight. Tabbing both ways through a walk, an ending and an evening. Short windows and large type.
- A question that another tab, Back or the folding overtakes. It's withdrawn, and nothing is replaced.
- Copying a link over plain HTTP, opening the page at /index.html or with a query, and links with broken escapes or accented letters.
- Reading the prose for a summary that contradicts its details in words that no fact covers. I found none.
