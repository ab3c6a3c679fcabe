# Basses in the Rafters

A story game for the browser. The parade's goose has sighed its helium into the Little Umbrage village hall, and twelve singers hang on a chalk stave at the height of their voices. You conduct a carol of five verses, and there are nine pieces of unfinished business in the choir.

    stet run --watch    # serves it at http://127.0.0.1:8080
    stet test           # needs Node 22.15 or later, and Chromium for a few tests
    stet test --scripts # also measures high contrast, which needs Python 3.10 or later
    stet prove
    stet release        # writes the site to site/dist

It's written in Stet, whose pages are experimental. This one has only been tried in Chromium.

## How to play

Before each verse, choose a job on the ledge (or press 1, 2 or 3), and pick a singer.

- The **solo** lifts them three steps, and the **fruitcake** sinks them three. Friends, who are joined by red ties, are tugged one step the same way.
- Whoever is **let go** drifts three places on the draught, which turns round every verse.

Dotted lines join those who can whisper, and news crosses one line in a verse. The slate shows what will happen before you sing, and the programme says what each pair needs in order to make it up. Where everyone ends makes one of seven chords, and the party is told from it.

You can go back a verse at any time, and if you're stuck, each rift has a pencil note that starts from the top, and a prompter who starts from where you are. The browser keeps the verses that you've sung, and a scrapbook of all that you've found.

## The prompter

The prompter starts from the verses that have been sung, ignores unsung jobs, and says nothing until it's asked.

- **Rifts.** While a verse is being chosen, the open rift offers "Ask the prompter", unless it's mended or called lost. The prompter looks at this verse and the next, never past the fifth, and gives the way with the fewest verses, then the fewest jobs. With no way, it says "There's no way from here." if one or two verses are left, and otherwise "Not in the next two verses."
- **A way's cost** is each rift that isn't called lost now, but would be after that way, apart from those of which the prompter would now say "There's no way from here." With none, there's no cost line. With three or more verses left the prompter can't see to the end, so a cost may then name a rift that no jobs could have mended.
- **Chords.** While verse 5 is being chosen, the programme offers all seven, and marks those whose parties the scrapbook lacks. The prompter gives the jobs that end on the chord and mend the most rifts, then the fewest jobs, and says how many the evening will have mended. If no jobs end on it, it says "There's no way from here."
- **"Chalk it in"** replaces all unsung jobs with the way's jobs for this verse. It doesn't sing.
- **An answer stays** until you sing, go back, start again or reload. Each rift keeps its own, and shows it whenever it's open. Of the chords, only the latest one asked for is shown.
- The same question after the same verses always gets the same answer, and asking changes neither the evening nor the scrapbook.

## Near misses

A rift is a near miss when it's left unmended and its pair come down together, in one landing. The party tells these under "So Nearly", in the programme's order and with the pair's faces, and leaves out the heading if there's nothing to tell. The two proposals have none.

- **A line is told only if whoever acts in it has the rift's news,** from anyone. Winifred must have heard who tied the goose, Gus what the goat ate, both Maud and Dot the lost ingredient, Kofi the honey wassail, Pip what's behind the clock, and Maud what labels the leeks. Barnaby acts on his own apology, so he needs to hear nothing. A pair who land together without their news get no line.
- No rift gets both an epilogue and a near miss.
- A near miss mends nothing. The tally, the ties, the chord and the scrapbook take no notice of it.

## Smaller rules

- The browser keeps one evening, the one that was saved last. If you sing in a second tab and reload the first, the first evening is gone. The scrapbook keeps what both found.
- Jobs that haven't been sung don't outlast a reload, and that includes those of a verse that you've just gone back on.
- If both suitors propose to Noor in one verse, she accepts Felix.
- What's said in a scene isn't a whisper. Kofi gives Dot the recipe in theirs, but she isn't recorded as knowing it, and may be told it again.
- The programme's "Too late" counts verses, and not distance. So it may still offer a rift for which the prompter has no way.
- A party goes in the scrapbook as the fifth verse is sung, even if you go back without reading it.
- A tie arches over its pair, unless it would run through fewer other singers by hanging under them. In a crowd it may still pass behind someone.
- The chord's name is in the slate's corner, or on a line above the drawing if that has to be slid. It and the goose's sigh are above the highest that a note's letter can be.
- The party tells the epilogues first, then the near misses, and then the landings, with a line for each singer.
- A landing's place suits its singers' average height. The first to be told at each of six heights has that height's usual place, such as the piano, and later ones have others.
- When a verse has a scene, or the party begins, the page scrolls just far enough to show its title and first paragraph. After "On to verse …" it scrolls just far enough to show the slate and the jobs, or on a screen that's too short, the jobs and the foot of the slate. Nothing moves if they're in sight already, or when a verse has no scene. A reload keeps your place, and starting again goes to the top of the page.
- Before verse 1, a phone shows the tip about letting Barnaby go just above the jobs, so that both are on a first screen of 390 by 800. A wider screen has it in the programme.
- In a high-contrast theme, light or dark, the slate is plain black with bolder chalk, and the rest of the page takes the theme's colours.
- The audience sits below the name of a singer who is at the floor.

## The rules that it keeps

A *rift* is one of the nine pieces of unfinished business, and its *forerunner*, if it has one, is the rift that must be mended first. A *cue* is the jobs for one verse.

The proofs are in site/src/rules, but for one in app.stet. All of them leave out two things, which are only tested:

- **The story's tables:** where everyone starts, who cooks, the old friendships, who starts each piece of news and what kind it is, and what each rift needs. These are compared with a plain second version of the game, rules/model.tests, which has its own copy of them.
- **What the page draws.** walk.tests chooses, sings, goes back, starts again and reloads, and compares the page with the plain version after every step.

**A conversation is possible exactly when the slate shows two singers close enough.**
- Proved: two singers can talk if and only if their positions on the slate are within the circle's radius of each other. Every whisper and reconciliation in any evening was between two who could talk in that verse.
- Proved: whoever is in earshot of news that they may be told hears it, unless it's still waiting on a reconciliation.
- Proved: a pair who meet with their news make it up. The exceptions are a suitor once Noor has accepted the other, and Otto once Winifred has heard his news from somebody else.
- Proved: a secret may be told to anyone, a recipe passes only between cooks, and an apology or a proposal only from its source to the one it's for.
- Only tested: that the page draws the heads at those positions, and dotted lines between just the near ones, while choosing, during a verse, at the party and after going back. On eleven evenings, each whisper and scene in the story is matched to a dotted line. What Chromium really paints is measured on the opening slate alone, and nothing checks the moment in which singers glide.

**Nobody acts on news that hasn't reached them.**
- Proved: whoever passes news on is its source, or was told it in an earlier verse. A rift is mended only once its news has reached the singer, or the two singers, who have to hear it.
- Proved: Otto is forgiven only if Winifred had his confession from him, and from nobody else.
- Proved: if a rift has a forerunner, its news starts with one of the forerunner's pair. That news isn't whispered, and the rift isn't mended, until at least the verse after the forerunner is mended.
- Proved: a near miss is picked for the party only if whoever acts in its line has the news. "Near misses", above, says who that is.
- The scenes and the party were written to rely on no other news. Nothing checks the prose.

**Every reconciliation can be reached by some choices.**
- Proved, by example: the build plays each rift's pencil note, and each one mends its rift. Page tests also click through all nine.

**No single evening fits them all.**
- Proved: every evening leaves a rift unmended, because Noor never accepts both of her proposals. Time is short too. A test plays an evening that mends seven. That none mends eight isn't proved or tested here: it comes from a search that isn't part of the project.

**What's been sung stays sung, unless you go back or start again.**
- Proved: singing a verse keeps every earlier position, whisper and reconciliation, and no rift is mended twice. Playing any five cues or fewer never panics.
- Proved: starting again always asks first, and needs a yes. That covers every use of `start_over`, which is what "From the top" and "Another evening" do. That nothing else wipes the evening is only tested.
- Checked as the page opens: a saved evening has at most five cues, and gives nobody two jobs. Any other is set aside.
- Only tested: that the evening is still there after a reload. A second tab can replace it, as "Smaller rules" says.

**The programme tells the truth about each rift.**
- Proved: a rift is called lost ("Too late" or "Not tonight") exactly when Noor has accepted the other suitor, gossip has spoiled the confession, its forerunner is lost, or there isn't a verse left for it and one for each forerunner that's still to be mended. It then stays lost, and is never mended, however the evening goes on. A rift that isn't called lost may still be out of reach.
- Proved: when it says "The news has arrived", that's so, the pair are out of earshot, and meeting in any later verse mends the rift. Those who "must hear" are just those who still have to, and "Mended" is said of just the mended rifts.
- Proved: it names the right forerunner, the singer who really told on Otto, and the suitor whom Noor really accepted. "It needed" blames only a forerunner that's lost.
- Only tested: the words that the page shows for each of those, and its promises and warnings about the verse that's being chosen.

**The prompter's ways do just what it says, and it never denies one that it could have seen.**
- Proved: a way for a rift, sung as given, mends it by the fifth verse. Jobs for a chord end on that chord, with just as many mended as it says.
- Proved: a way never costs a rift for which the prompter says there's no way. Its cost is exactly the other rifts that are then newly called lost.
- Proved: if any jobs mend the rift in this verse or the next, the prompter gives a way with the fewest verses, and then the fewest jobs. It says "no way" only once it has looked as far as verse 5. It doesn't look for the lowest cost, so another way that's just as short may lose fewer rifts.
- Proved: if any jobs end on the chord, the prompter gives the ones that mend the most rifts, with as few jobs as will do that.
- Proved: trying a cue out gives the same evening that the page performs once it's sung.
- Only tested: when the prompter is offered, the words of its answers, when they go, the marks on the chords, "Chalk it in", and that asking saves nothing.
- Only measured: that an answer comes within two seconds. Nothing is worked out until it's asked for. The slowest come before verse 4, when each rift in a cost needs a search of its own. A search for slow questions found none that took over 0.65 s in Chromium on the build machine, and a chord took under 0.1 s. `stet profile site/src/views/prompt_box.tests --only slowest` times them again.

**The jobs and ties move people as "How to play" says.**
- Proved: the solo lifts three steps, the fruitcake sinks three, and each tugs its holder's friends one step. Those add up, and stop at the ceiling and the floor, so no friendship can cancel a job. The ties are just the old friendships and the pairs who have made it up.
- Proved: whoever is let go drifts three places or to the wall, rightward in the first, third and fifth verses and leftward in the others. The rest keep their order and shuffle a place at most. No two singers ever share a column.
- Proved: each verse of an evening moves the choir by the cue that was given for it.
- Only tested: that the slate draws just those ties, and draws taut just the ones that tug in its verse.

**Where everyone hangs makes the final chord.**
- Proved: no other chord has more singers on it than the one that's named. A draw goes to the chord with more singers on its root, and then to the earlier in the scale.
- Only tested: working out which singers are on each chord, from their heights and its notes. The proof above takes that as given, and so do the prompter's. Who comes down together at the party is only tested too.

**No two landings of a party are in the same place.**
- Proved: however the choir hangs, each group that comes down together has one landing, and no two landings have the same words for their place.
- Only tested: that a place suits the height, and that the first landing at a height has the usual one. A search that isn't part of the project found that no height can have more landings than it has places. If one did, the rest would take the nearest that are free.
- Only tested, and only by a list of words: that no line has anyone leave the hall that night, or moves something that a near miss uses, such as Otto's hat.

**No rift gets both an epilogue and a near miss, and a near miss mends nothing.**
- Proved: no mended rift is a near miss, and nor is a proposal. Any other rift is one exactly when its pair share a landing and the news has reached those who act on it. They come once each, in the programme's order. Working out the landings is only tested.
- Near misses are read from the evening when the party is drawn, and nothing keeps them. That the tally, the ties, the chord and the scrapbook stay as they were is tested.
- Only tested: the heading, the lines and the faces that the page shows for them.

The story so far, the hearts, the badges, the news that crosses the slate, the rest of the party, what's scrolled into sight, the scrapbook, the keyboard and saving are only tested too. test/high_contrast.py measures what Chromium paints in its own two high-contrast themes. Tests check the notes of the music and that it plays without an error, but not how it sounds.

## Where things are

| In site/src | What it has |
|-|-|
| rules/ | The game, the prompter and their claims, with no vars or views. Start at evening.stet |
| story/ | The carol, the scenes and the party |
| chalk/ | The drawings, and the squeaky alphabet |
| music/ | The score, and the voice that sings it |
| views/ | The slate, the ledge, the programme, the prompt box and the dialogs |
| concert.stet, scrapbook.stet | The state, and what's saved |

The page uses Stet's look, icons, dialogs, tabs and shortcuts. It leaves out tooltips, which would cover the very neighbours that you're looking for, so the slate has a caption. It leaves out toasts, since the story should stay to be read, and extra/undo, since an evening is a list of cues and going back just drops the last.
