// Everything that teaches the game: the prologue, the rules and the hints.
import ../chalk/lettering { Squeaky }
import ../rules/pencil
import ../rules/rifts { Rift }
import ../story/wording { jotted }

pub view Prologue() {
  <div class="prologue">
    <p>
      "It's the night of the Little Umbrage winter concert, and the parade's enormous goose has "
      "just sighed its helium into the hall. Everyone has risen to the height of their voice. "
      "The basses were breathing in at the time."
    </p>
    <p class="first-tip wide-only"><FirstTip/></p>
  </div>
}

// On a phone the programme is out of sight, so the ledge shows this instead.
pub view FirstTip() {
  "You conduct. Barnaby is level with Iris at last, but out of earshot. Choose " <b>"Let go"</b>
  ", pick " <b>"Barnaby"</b> ", and see what the other two jobs can do before you sing."
}

pub view Rules() {
  <h2><Squeaky text="How to Conduct" rise={3.0}/></h2>
  <p>
    "The carol has five verses. Before each one, give up to three singers a job. The slate shows what will happen, and nothing is settled until you sing."
  </p>
  <dl>
    <dt>"Solo"</dt>
    <dd>"A deep breath lifts the soloist three steps. Each line or space is a step."</dd>
    <dt>"Fruitcake"</dt>
    <dd>"Its holder sinks three steps, and has a slice, so they stay down."</dd>
    <dt>"Let go"</dt>
    <dd>
      "The audience drops this singer's ribbon, and they drift three places on the draught, which turns round every verse. Those they pass shuffle up."
    </dd>
    <dt>"Red ties"</dt>
    <dd>
      "These are friendships. The solo and the fruitcake tug their holder's friends one step the same way. Each reconciliation makes a new tie."
    </dd>
    <dt>"Dotted lines"</dt>
    <dd>
      "These join singers who can whisper. Point at someone to see how far that is: the other's nose has to be inside the circle."
    </dd>
    <dt>"Badges"</dt>
    <dd>
      "Over each head is the news that they know, for as long as it could mend something. News crosses one dotted line in a verse. A secret is told to anyone, a recipe only to cooks in aprons, and an apology or a proposal only to the one it's for."
    </dd>
    <dt>"Hearts"</dt>
    <dd>
      "Two singers make it up when they're in earshot and the right news has reached them, even if it has only just arrived."
    </dd>
    <dt>"The chord"</dt>
    <dd>
      "Every head is a note. The chord that fits the most heads at the end decides the party."
    </dd>
    <dt>"Prompter"</dt>
    <dd>
      "Open a rift in the programme and ask the prompter, who starts from the verses that you've sung and looks at this one and the next. You get the shortest way, if there is one, and the rifts that it would cost. When verse 5 is next, you can also ask for a chord, and get the jobs that end on it with the most mended. “Chalk it in” swaps your jobs for the prompter's, and you can still change them before you sing."
    </dd>
  </dl>
  <p>
    "No evening can mend all nine rifts. Three is a good night, and seven has been done. The keys 1, 2 and 3 choose a job."
  </p>
}

pub view PencilNote(rift: Rift) {
  <details class="pencil-note">
    <summary>"Stuck? Read the pencil note"</summary>
    <p>"From the top, with no other jobs:"</p>
    <ol>
      for verse, cue in pencil.cues_for(rift) key verse { <li>{jotted(cue)}</li> }
    </ol>
  </details>
}
