# Basses in the Rafters

This is a story game for the browser. The parade's goose has sighed its helium into the Little Umbrage village hall, and twelve singers now hang at the height of their voices. You conduct them through a carol of five verses, which is one *evening*.

The choir has nine pieces of unfinished business, such as an old quarrel or a proposal that was never made. Each is between two singers, and is called a *rift*. Singers can only whisper to those floating nearby, so you move them between verses, to carry the right news to a pair and bring them together. That *mends* their rift. Where everyone ends makes a chord, and the chord decides the party.

## Play an evening

You need Stet, and Node 22.15 or later. Run this in the project's folder, and open http://127.0.0.1:8080.

    stet run

The *slate* shows the singers, and what will happen if you sing now. Under it are three *jobs*. Choose one, or press 1, 2 or 3, and then pick a singer to give it to. The *programme* lists what each rift needs, and tells the story.

1. Choose **Let go**, and pick Barnaby, who drifts over to Iris. Choose **Solo**, and pick Kofi. The programme says "They'll make it up if you sing now."
2. Press **Sing verse 1**. Barnaby apologises, which mends The Unfinished Duet. Press **On to verse 2**.
3. Choose **Let go**, and pick Gus. Press **Sing verse 2**, and then **On to verse 3**.
4. Sing the last three verses with no jobs. In verse 3, Barnaby's recipe reaches Kofi, which mends A Remark About Punch.
5. Press **Hold the last chord**. The programme says "Verse 5 of 5 · 2 mended", and the party begins:

> **The Power Cut**
>
> 7 of the 12 are on D minor, with other suggestions from Barnaby, Iris, Maud, Pip and Dot.

You can go back a verse at any time. If you're stuck, open a rift. Its pencil note gives a way from the first verse, and the *prompter* looks for one from where you are.

## The rules, and how each is checked

A rule that is **proved** holds for every evening. One that is **tested** has only been tried on examples. Nothing is proved unless it's listed so, and all of the proofs leave out two things.

- **The story's tables** say where everyone starts, who cooks, who are friends, where news starts and what kind it is, and what each rift needs. Tests compare them with rules/model.tests, which is a plain second version of the game.
- **What the page draws and says** is only tested. walk.tests plays, goes back, starts again and reloads, and compares the page with the plain version after every step.

### Moving

These are proved:

- The solo lifts its singer three steps, and the fruitcake sinks its holder three. Each tugs that singer's friends one step the same way. The moves add up and stop at the ceiling and the floor, and no friendship can cancel a job.
- The friendships, which are drawn as red ties, are just the old ones and the pairs who have made it up.
- Whoever is let go drifts three places or to the wall, rightward in verses 1, 3 and 5 and leftward in the others. The rest keep their order and shuffle a place at most, and no two share a column.
- Each verse moves the choir by the jobs that were given for it, just as they were tried out.

### Whispering

These are proved:

- Two singers can talk exactly when each is within the other's circle of earshot on the slate. Every whisper and mending is between two who can talk in that verse.
- A secret may be told to anyone, a recipe passes only between cooks, and an apology or a proposal goes only from its source to the one it's for.
- Whoever passes news on is its source, or was told it in an earlier verse.
- Some rifts have a *forerunner*, which is a rift that must be mended first. Their news starts with one of the forerunner's pair. It isn't whispered, and they aren't mended, until at least the verse after the forerunner is.
- Unless news is waiting in that way, whoever is in earshot of it and may be told it hears it.

It's tested that dotted lines join just those who can talk. What Chromium really paints for them is measured on the opening slate alone, and nothing checks the moment in which singers glide.

What's said in a scene isn't a whisper, so Dot may be told the recipe again after Kofi gives it to her in theirs. The scenes and the party were written to rely only on news that their singers have, but nothing checks that.

### Mending

These are proved:

- A rift is mended only when its pair meet, and its news has reached the one or two who have to hear it. That's always enough, with two exceptions. Otto is forgiven only if Winifred had his confession from him and nobody else, and Noor accepts only one of her two proposals. So no evening mends all nine.
- Every rift can be mended, since the build plays each pencil note through.
- The programme calls a rift *lost* ("Too late" or "Not tonight") exactly when Noor has accepted the other suitor, gossip has spoiled the confession, its forerunner is lost, or too few verses are left for it and its unmended forerunners. It then stays lost, and is never mended.
- When the programme says "The news has arrived", that's so, the pair are out of earshot, and meeting in any later verse mends the rift. It's also right about what is mended, who must still hear, which forerunner is awaited or lost, who told on Otto and whom Noor accepted.

If both suitors propose in one verse, Noor accepts Felix. "Too late" counts verses and not distance, so a rift that isn't called lost may still be out of reach. A test mends seven in one evening. That none mends eight comes from a search that isn't part of the project.

### The prompter

The prompter starts from the verses that have been sung, and ignores unsung jobs. It looks at this verse and the next, but never past the fifth. These are proved:

- If any jobs mend the rift in that time, it gives a *way* that does, with the fewest verses and then the fewest jobs.
- If none do, it says "There's no way from here." when one or two verses are left, and otherwise "Not in the next two verses."
- A way's *cost* is exactly the rifts that would newly be lost after it, apart from those of which the prompter would now say that there's no way.
- Asked for a last chord, it gives the jobs that end on it with the most rifts mended, and then the fewest jobs, and says how many the evening will have mended. It says that there's no way only if no jobs end on that chord.

It doesn't look for the lowest cost, so another way that's just as short may lose fewer rifts. With three or more verses left, a cost may name a rift that no jobs could have mended.

These are tested:

- While a verse is being chosen, the open rift offers the prompter unless it's mended or lost. Before verse 5, the programme also offers all seven chords, and stars those whose parties the scrapbook lacks.
- The prompter is silent until it's asked, and doesn't mention a cost if there's none. The same question after the same verses gets the same answer, and asking changes neither the evening nor the scrapbook.
- "Chalk it in" replaces all unsung jobs with the prompter's for this verse, and doesn't sing.
- An answer stays until you sing, go back, start again or reload. Each rift keeps its own, but only the latest chord's is shown.

That an answer comes within two seconds is only measured. The slowest that a search found took 0.65 s in Chromium, and a chord took under 0.1 s. `stet profile site/src/views/prompt_box.tests --only slowest` times them again.

### The party

The party tells an epilogue for each mended rift, then the near misses, and then the landings, with a line for each singer. A *huddle* is a group that the dotted lines join, or a singer alone. A *landing* is a huddle and the place where it comes down. These are proved:

- The last chord is the one of seven that the most singers are on. A draw goes to the chord with more singers on its root, and then to the earlier in the scale.
- Each huddle has one landing, and no two landings have the same words for their place.
- A rift is a *near miss* exactly when it's unmended, isn't a proposal, its pair end in one huddle, and whoever acts in its line has its news, from anyone. So no rift gets both an epilogue and a near miss. They come once each, in the programme's order.
- Those who act are Winifred for the knot, Gus for the marrow, both Maud and Dot for the fruitcake, Kofi for the punch, Pip for the letter and Maud for the rota. Barnaby acts on his own apology, so he needs to hear nothing.

These are tested:

- The huddles, and the singers on each chord, are worked out rightly. The proofs above and the prompter's take them as given.
- Near misses are told under "So Nearly" with the pair's faces, and the heading is left out if there are none. They change nothing in the tally, the ties, the chord or the scrapbook.
- A landing's place suits its average height. The first at each of six heights has that height's usual place, such as the piano. A search that isn't part of the project found that no height runs out of places. If one did, the rest would take the nearest that are free.
- No line has anyone leave the hall that night, or moves something that a near miss uses, such as Otto's hat. Only a list of words checks this.

### Saving and starting again

These are proved:

- Singing a verse keeps every earlier position, whisper and mending, and no rift is mended twice. Playing up to five verses never panics.
- Starting again, which "From the top" and "Another evening" both do, asks first and needs a yes. That nothing else wipes the evening is only tested.

These are tested:

- The browser keeps the verses that have been sung. It doesn't keep unsung jobs, including those of a verse that you've just gone back on.
- It keeps only the evening that was saved last. If you sing in a second tab and reload the first, the first evening is gone.
- The *scrapbook* keeps every mending and party that any tab has found. A party goes in as verse 5 is sung, even if you go back without reading it.
- A saved evening is checked as the page opens, and set aside if it has more than five verses or gives someone two jobs. A scrapbook that can't be read starts afresh.

### On the screen

These rules are only tested, as are the story so far, the slate's marks and the keyboard. That a reload keeps your place has no test.

- A scene or the party scrolls just far enough to show its title and first paragraph. "On to verse …" scrolls just far enough to show the slate and the jobs, or on a short screen the jobs and the foot of the slate. A verse with no scene moves nothing, a reload keeps your place, and starting again goes to the top.
- Before verse 1, a phone has the first tip just above the jobs, so that both fit a screen of 390 by 800. A wider screen has it in the programme.
- A tie arches over its pair, unless hanging under them would run through fewer singers. In a crowd it may still pass behind someone.
- The chord's name is in the slate's corner, or above the drawing if that has to be slid. It and the goose's sigh are above any note's letter, and the audience is below any singer's name.
- In a high-contrast theme, the slate is plain black with bolder chalk, and the rest of the page takes the theme's colours.

Tests check the music's notes and that it plays, but not how it sounds. Stet's pages are experimental, and this one has only been tried in Chromium.

## Working on it

    stet run --watch    # serves the page, and follows your edits
    stet test           # needs Chromium for a few tests
    stet test --scripts # also measures high contrast, which needs Python 3.10 or later
    stet prove
    stet release        # writes the site to site/dist

| In site/src | What it has |
|-|-|
| rules/ | The game, the prompter and nearly all the claims, with no vars or views. Start at evening.stet |
| story/ | The words, and the proof that the landings' words differ |
| chalk/ | The drawings, their shared measures and the squeaky alphabet |
| music/ | The score, and the voice that sings it |
| views/ | The slate, the jobs, the programme, the dialogs and the scrolling |
| concert.stet, scrapbook.stet | The state, and what's saved |
| app.stet | The page, and starting again with its claim |

The page uses Stet's look, icons, dialogs, tabs and shortcuts. It leaves out tooltips, which would cover the very neighbours that you're looking for, so the slate has a caption. It leaves out toasts, since the story should stay to be read, and extra/undo, since an evening is a list of each verse's jobs and going back just drops the last.
