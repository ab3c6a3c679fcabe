# Reviews

## 2027-01-08, of 448d5c4

I found no bug in the rules, the prompter or the saving, and one small fault in the looks. A verse that isn't listed below is sung with no jobs.

### What I tried

All of it was on the built page, in Chromium.

- About 250 evenings by mouse and keys, with going back and reloading, against a version of the game that I wrote for this review. The painted heads, dotted lines, ties, hearts, whispers, lost rifts, chords, landings and near misses all agreed with it.
- About 1,100 questions to the prompter. Every way did what it said. Ways of one verse and chords were checked against every choice of jobs, and ways of two verses against a sample. The slowest answer about a rift took 0.5 s.
- Two tabs, full storage, blocked storage, saves that were cut short or odd, double clicks and taps, a held key, and screens from 320 to 1920 wide.
- Every order of letting go, with heights and gossip no obstacle. None mends more than seven, as README.md says.

### Bug

1. **A note's letter is chalked into the chord's name** (looks only). At 1280 by 800, give Winifred the solo in verse 1, and go on to the party. Both should be clear, since they're how the slate shows the final chord. Her "A" is drawn into the "OR" of "E MINOR". With Barnaby at the ceiling, his letter is likewise drawn over the goose's "PFFFFFFF".

### For the owner to decide

1. **Should "Another evening" ask first?** It wipes the evening at one press, with no way back, though "From the top" asks. It also takes the place of "Hold the last chord". At 390 by 800 the party's text is all below the screen, so the button is the only plain next step. Two taps half a second apart, or two presses of Enter, lose the party unread. A true double click is ignored, and the scrapbook keeps what was found.
2. **Should a forgotten tab replace a later evening?** Open two tabs after verse 4, finish with seven mended in one, and press "Back a verse" in the other. Reload the first, and it's at verse 4, with no warning. README.md allows this.
3. **Should the prompter prefer the cheaper of two equal ways?** Let Cedric go in verse 1, and ask about The Marrow Affair. Its way has two verses and three jobs, and costs four rifts. "Solo for Cedric. Cake to Otto. Let Gus go.", and then no jobs, is as short and costs only the two proposals. The player is likely to think that The Granny Knot and The Lost Letter had to go.
4. **Should the programme ask for the impossible?** Let Otto go in verse 2. Before verse 5, The Marrow Affair says "Now bring the two of them together", which no jobs can do, and the prompter just below says "There's no way from here." README.md allows this.
5. **Near misses without their news** is still open, at the top of README.md. Its example behaves as it says: Maud and Dot come down together, and there's no "So Nearly".
6. **Should other small screens show the first tip too?** On a phone held sideways (844 by 390), or in a window of 1000 by 700, neither the tip nor the jobs are on the first screen. The same is nearly so at 360 by 640, where only the top of the tip shows. The ticket asked only for 390 by 800.
7. **Otto's hat is in two places.** Sing all five with no jobs. Winifred leaves a book in it, and a few lines on it "doesn't come down until Tuesday".
