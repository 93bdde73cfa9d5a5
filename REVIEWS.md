# Reviews

## 2027-01-09, at 3de07f5
One minor bug, which needs a browser that can't save. None in the story, the bends or the links.

Walk A is "Face Nell’s message", "Call her, without listening", "Go home". Walk B is "took the lane", "came to a green gate", "a neighbor", "the letter I had never answered", "Hurry home", "Hold the ladder for her", "Face Nell’s message", "Just listen", "Go home".

### Bug: the page says "This one is kept." of an evening that it couldn't save
- **Input:** in Chromium with site data blocked, take A, fold it and press "Walk it again". Dismiss "Your changes couldn't be saved on this device." each time that it shows. Take B, fold it, press "Walk it again", and open B from "Evenings". Then reload.
- **Right answer:** the page doesn't call B kept, or says that it will be gone when the tab is. The README says that no evening is lost except by "Forget this evening", and this sentence is what a reader would trust in place of copying the link.
- **What it did:** B was listed, and opened as "An evening you kept" and "This one is kept.", with no warning. After the reload there were no evenings, and no notice. The only warnings had come during A. With full storage, "Keep this evening" on a link does the same, once the warning for an earlier evening has been dismissed.

### For the owner to decide
Each was seen, and could cost or surprise a reader.
1. **Should a finished walk outlast a crash?** Open "got off the bus", take B, fold it, wait 20 seconds and kill the browser. It came back at the bus stop, with B gone and no notice. Evenings that were already in the list survived a kill one second after being kept.
2. **Should three phrases still take the walker from home?** Take A, and open "took the lane", "came to a green gate" and "a neighbor". The walker is at the gate, and "Fold the story" is gone. Start over, and the evening has 5 passages, though 6 were read. The README gives this as a rule, for the dog and Plot Nine too, but the ticket names no exception, and nothing on the page marks those phrases.
3. **Should a spoiled walk always leave its latest evening?** Take A, and change `"opened":[{` to `"opened":[0,{` in the saved walk. No evening is kept, though one is if a phrase was opened at home first. After A, the stile, "Just listen" and "Go home", the evening that's kept is the older one, with the call. A save that's cut short keeps none. The page says only that the walk couldn't be read. I could cause this only by editing the save.
4. **Should an altered link be refused?** B's link in lower case opens without warning, as an evening of 6 passages where B has 8. With its `M` doubled, it has three bends.
5. **Do clicks on a crowded hill matter?** With all four matters hurried past by turns, the middle of a landmark belongs to a lower bend for 4 landmarks of 48, and 27 of 60. A click on bend 59 went to bend 57. Up to 44 bends, none was wrong.

The ticket accepts the limit on two tabs. When both kept an evening at the same millisecond, one was lost in 6 tries of 6. At 5 ms apart or more, none was in 24.

### What I tried
I read the code and the prose, and ran the built site in Chromium. Apart from the above, all of this went right.
- The ticket's eight cases.
- 5,600 random steps in two tabs, against a separate model written from the README. They included reloads, changes of mind, and keeping, sending, forgetting and walking on from evenings. It compared the walker's place, the bends, the tallies, the list and the links, and that a passage's words come back the same.
- Links that were cut short, misspelled, given a query or had 200 and 201 bends. Unfolding 200 bends took about a tenth of a second.
- Storage that was full and then freed, with two tabs, a list that was cut short, and Back to a page that another tab had overtaken.
- Double clicks, a held Enter key, a whole walk by the Enter key, Back while a question is open, two small phones and dark mode. A double click or double tap on a refused link's "Start a walk" doesn't bend the lane, as the last closing note feared. Two taps 0.6 seconds apart do.
