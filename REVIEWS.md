# Reviews

## 2027-01-08, of 448d5c4

I found no bug in the rules, the prompter or the saving, and one small fault in the looks. A verse that isn't listed below is sung with no jobs.

### What I tried

All of it was on the built page, in Chromium.

- About 250 evenings by mouse and keys, with going back and reloading, against a version of the game that I wrote for this review. The painted heads, dotted lines, ties, hearts, whispers, lost rifts, chords, landings and near misses all agreed with it.
- About 1,100 questions to the prompter. Every way did what it said. Ways of one verse and chords were checked against every choice of jobs, and ways of two verses against a sample. The slowest answer about a rift took 0.5 s.
- Two tabs, full storage, blocked storage, saves that were cut short or odd, double clicks and taps, a held key, and screens from 320 to 1920 wide.
- Every order of letting go, with heights and gossip no obstacle. None mends more than seven, as README.md says.

### Bug

1. **A note's letter is chalked into the chord's name** (looks only). At 1280 by 800, give Winifred the solo in verse 1, and go on to the party. Both should be clear, since they're how the slate shows the final chord. Her "A" is drawn into the "OR" of "E MINOR". With Barnaby at the ceiling, his letter is likewise drawn over the goose's "PFFFFFFF".

### For the owner to decide

1. **Should "Another evening" ask first?** It wipes the evening at one press, with no way back, though "From the top" asks. It also takes the place of "Hold the last chord". At 390 by 800 the party's text is all below the screen, so the button is the only plain next step. Two taps half a second apart, or two presses of Enter, lose the party unread. A true double click is ignored, and the scrapbook keeps what was found.
2. **Should a forgotten tab replace a later evening?** Open two tabs after verse 4, finish with seven mended in one, and press "Back a verse" in the other. Reload the first, and it's at verse 4, with no warning. README.md allows this.
3. **Should the prompter prefer the cheaper of two equal ways?** Let Cedric go in verse 1, and ask about The Marrow Affair. Its way has two verses and three jobs, and costs four rifts. "Solo for Cedric. Cake to Otto. Let Gus go.", and then no jobs, is as short and costs only the two proposals. The player is likely to think that The Granny Knot and The Lost Letter had to go.
4. **Should the programme ask for the impossible?** Let Otto go in verse 2. Before verse 5, The Marrow Affair says "Now bring the two of them together", which no jobs can do, and the prompter just below says "There's no way from here." README.md allows this.
5. **Near misses without their news** is still open, at the top of README.md. Its example behaves as it says: Maud and Dot come down together, and there's no "So Nearly".
6. **Should other small screens show the first tip too?** On a phone held sideways (844 by 390), or in a window of 1000 by 700, neither the tip nor the jobs are on the first screen. The same is nearly so at 360 by 640, where only the top of the tip shows. The ticket asked only for 390 by 800.
7. **Otto's hat is in two places.** Sing all five with no jobs. Winifred leaves a book in it, and a few lines on it "doesn't come down until Tuesday".

## 2027-01-08, of 4b56d3d

This second review looked where the one above didn't. I found no bug in the rules, the prompter, the saving or the sound, and one more fault in the looks. The code hasn't changed since that review, so its fault and its questions still stand. Again, a verse that isn't listed is sung with no jobs.

### What I tried

All of it was in Chromium. I didn't try a real phone, a screen reader or another browser.

- **Sound,** measured at the page's output. Three last chords held only notes of the chord that was named, and none clipped. Muting and going back silence it, and muting outlasts a reload.
- **A whole scrapbook,** filled by following only the pencil notes and the prompter: nine reconciliations and seven parties.
- **Input:** the order of Tab, the keys after a dialog or after the focused button has gone, the number pad, a French keyboard, and sliding the slate by a finger that starts on a singer. In five verses of one evening, every head, robe and name was its own singer's button.
- **Settings:** high contrast, reduced motion, large text, and the names that a screen reader is given. I also froze the slate in the middle of a glide.
- **A long sitting** of 200 evenings without a reload, which neither slowed down nor piled up memory. Also leaving the page and coming back, and clearing the storage during an evening.
- **The released site,** from `stet release`: the evening that mends seven, and the ticket's cases 3 and 6, with reloads.
- **The prose.** I read every scene and line of the party for someone acting on news that they may not have, and found none.

### Bug

1. **In a light high-contrast theme, the slate hardly shows who can whisper** (looks only). Open a fresh page with forced colours on and a light scheme, as a light contrast theme in Windows gives. I used Chromium's emulation of that. The dotted lines and the circle of earshot should be clear, since SPEC.md has the slate show who is close enough. But the slate turns white and the chalk stays pale. The circle can't be seen at all, the stave barely, and the dotted lines have a contrast of 1.15 to 1. The open tab's label, "Unfinished business", is dark red on dark blue. The caption still names one singer's neighbours, and in a dark high-contrast theme the slate is clear.

### For the owner to decide

1. **Should a way's cost name rifts that were out of reach anyway?** Sing four verses, and ask about The Unfinished Duet. The answer is "Let Barnaby go. That costs The Marrow Affair and Mother's Fruitcake." Ask about either of those, and it's "There's no way from here." So the player is warned off the duet to keep two rifts that no jobs could mend. It follows README.md's rule, by which a way in verse 5 costs every open rift that it doesn't mend.
2. **Should the page say that Felix wins when both propose at once?** Verse 1: solo for Felix, cake to Barnaby, let Otto go. Verse 2: solo for Otto, cake to Gus, let Iris go. Verse 3: solo for Noor, let Felix go. Verse 4: solo for Felix, cake to Maud, let Dot go. For verse 5, choose the solo for Kofi, and let Noor go. The slate shows both questions crossing to Noor, and The Puffin Boat says only that she must hear Kofi's. She does, and refuses him, as "Felix asked first". Special Delivery has its heart beforehand, but Kofi gets no "Careful!" as Otto does, and neither README.md nor "How to play" gives the rule.
3. **Should a phone bring a verse's scene into sight?** At 390 by 800, let Barnaby go, and sing. His scene with Iris begins 80 pixels below the screen, and the plain next step is "On to verse 2", which turns the programme away from it. A player can mend rifts all evening without seeing a scene. They're still under "Story so far".
4. **Should a finger be able to look at a singer without moving them?** "How to play" says to point at someone to see their earshot, but a tap gives them the job in hand. On a fresh page, tap Iris. She takes the solo and rises, and the caption says "Can whisper to nobody", though from where she was she could whisper to Otto. That shows once the job is cleared.
5. **Should a double click on "Back a verse" go back two?** It does, though "Sing" ignores a second click. The later verse's jobs are then gone, and singing the earlier one again doesn't bring them back.
6. **The snowed-in party goes home.** Sing all five with no jobs. The snow is up to the latch and they make beds of the curtains, yet "Noor is called away to a hamster" and "Everyone goes home".
