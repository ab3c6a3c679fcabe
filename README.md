# Basses in the Rafters

A story game for the browser. The parade's goose has sighed its helium into the Little Umbrage village hall, and twelve singers hang on a chalk stave at the height of their voices. You conduct a carol of five verses, and there are nine pieces of unfinished business in the choir.

    stet run --watch    # serves it at http://127.0.0.1:8080
    stet test           # needs Node 22.15 or later, and Chromium for a few tests
    stet prove
    stet release        # writes the site to site/dist

It's written in Stet, whose pages are experimental. This one has only been tried in Chromium.

## How to play

Before each verse, choose a job on the ledge (or press 1, 2 or 3), and pick a singer.

- The **solo** lifts them three steps, and the **fruitcake** sinks them three. Friends, who are joined by red ties, are tugged one step the same way.
- Whoever is **let go** drifts three places on the draught, which turns round every verse.

Dotted lines join those who can whisper, and news crosses one line in a verse. The slate shows what will happen before you sing, and the programme says what each pair needs in order to make it up. Where everyone ends makes one of seven chords, and the party is told from it.

You can go back a verse at any time, and each rift has a pencil note if you're stuck. The browser keeps the evening, and a scrapbook of all that you've found.

## The rules that it keeps

**A conversation is possible exactly when the slate shows two singers close enough.**
- Proved: two singers can talk if and only if their positions on the slate are within the circle's radius of each other. Every whisper and reconciliation in any evening was between two who could talk in that verse. Whoever is in earshot of news that's going round, and may be told it, hears it.
- Only tested: that the page draws the heads and dotted lines at those positions, which news is going round, and who may be told each kind.

**Nobody acts on news that hasn't reached them.**
- Proved: whoever passes news on is its source, or was told it in an earlier verse. A rift is mended only once its news has reached the singer, or the two singers, who have to hear it. News that waits on a reconciliation belongs to someone who took part in it.
- Only tested: that Otto's confession has to be first hand, and that such waiting news does wait.
- The scenes and the party were written to rely on no other news. Nothing checks the prose.

**Every reconciliation can be reached by some choices.**
- Proved, by example: the build plays each rift's pencil note, and each one mends its rift. Page tests also click through all nine.

**No single evening fits them all.**
- Proved: every evening leaves a rift unmended, because Noor never accepts both of her proposals. Time is short too. The best evening that's known mends seven, and whether eight is possible is open.

It's also proved that no two singers ever share a column, and that no other chord has more singers on it than the one that's named. Which notes are in a chord, and how a draw is settled, are only tested.

How the jobs and ties move people is only tested, by examples and against a plain second version of the game. The programme, the party, the scrapbook and saving are only tested too. Tests check the notes of the music and that it plays without an error, but not how it sounds.

## Where things are

| In site/src | What it has |
|-|-|
| rules/ | The game and its claims, with no vars or views. Start at evening.stet |
| story/ | The carol, the scenes and the party |
| chalk/ | The drawings, and the squeaky alphabet |
| music/ | The score, and the voice that sings it |
| views/ | The slate, the ledge, the programme and the dialogs |
| concert.stet, scrapbook.stet | The state, and what's saved |

The page uses Stet's look, icons, dialogs, tabs and shortcuts. It leaves out tooltips, which would cover the very neighbours that you're looking for, so the slate has a caption. It leaves out toasts, since the story should stay to be read, and extra/undo, since an evening is a list of cues and going back just drops the last.
