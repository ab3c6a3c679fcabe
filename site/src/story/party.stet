// The party, which is told from the last chord. Only the epilogues and the near misses mention any
// news, and both wait for it, so nobody here acts on something that they may not have heard. The
// other lines go with every chord's opening, so they have to be true even in a snowed-in hall.
import ../rules/cast { Singer }
import ../rules/chord { Chord }
import ../rules/formation { Formation }
import ../rules/landing { Landing }
import ../rules/near_miss { NearMiss }
import ../rules/rifts { Rift }
import ./places
import ./wording { listed }

pub table title(chord: Chord) -> Str {
  :c_major      => "The Long Table"
  :d_minor      => "The Power Cut"
  :e_minor      => "The Snowing In"
  :f_major      => "The Kitchen Party"
  :g_major      => "The Barn Dance"
  :a_minor      => "The Lantern Walk"
  :b_diminished => "The Goose Chase"
}

pub table opening(chord: Chord) -> Str {
  :c_major      => "The chord is as plain and warm as a loaf. On hearing it, the audience pushes every trestle into one, and the village sits down to supper like a family that has forgotten what it's like."
  :d_minor      => "The chord is so solemn that the lights go out. The party is held by forty candle ends, and people tell ghost stories, which are not at all frightening in those voices."
  :e_minor      => "The chord is soft and wondering, and when it stops, everyone can hear the snow. By ten it's up to the latch. They make beds of the stage curtains, and nobody is sorry."
  :f_major      => "The chord smells faintly of toast. The party moves into the hall's kitchen, which holds six, and stays there, all ninety of it, passing things overhead."
  :g_major      => "The chord is clearly on its way somewhere, and the floor goes with it. The chairs are stacked in a minute. They strip the willow until two, and the lighter dancers have to be fetched back with a pole."
  :a_minor      => "The chord aches a little, like a good memory. Nobody wants the lights on afterwards, so they take the mince pies down to the frozen pond, with lanterns, and name everyone who used to sing."
  :b_diminished => "The chord is a dreadful question, and the goose answers it by working loose. The party is held at a run, across four fields, with the sherry. It's agreed to be the best in years."
}

pub fn harmony(chord: Chord, formation: Formation) -> Text {
  in_tune = chord.singers(formation)
  astray = Singer.all.filter(singer => not in_tune.has(singer))
  if astray.is_empty() {
    return "All twelve are on {chord.label}, and the tea urn rings until morning."
  }

  "{in_tune.size} of the 12 are on {chord.label}, with other suggestions from {listed(astray)}."
}

pub const basses_in_rafters = "All three basses finish in the rafters. They carve their initials there, and ask if it might be the back row from now on."

pub fn descent(landing: Landing) -> Text {
  verb = if landing.huddle.size == 1 { "comes down alone" } else { "come down together" }
  "{listed(landing.huddle)} {verb} {places.words(landing.place)}."
}

// A singer's night depends on whether they ended on a note of the chord.
pub table night_of(singer: Singer, is_in_tune: Bool) -> Str {
  :cedric   | true  => "Cedric says a grace of only four words."
  :cedric   | false => "Cedric forgives the trifle."
  :barnaby  | true  => "Barnaby hums all night, like a contented hive."
  :barnaby  | false => "Barnaby stands behind things, out of habit."
  :noor     | true  => "Noor isn't asked about a single rash."
  :noor     | false => "Noor is handed a hamster, while she's here."
  :felix    | true  => "Felix delivers the sausage rolls, and gets a signature for every one."
  :felix    | false => "Felix is bitten by somebody's fur collar."
  :iris     | true  => "Iris is heard to play boogie-woogie."
  :iris     | false => "Iris maintains that hers was the right note."
  :maud     | true  => "Maud is asked for a second slice, and has to sit down."
  :maud     | false => "Maud finds her cake holding a door open."
  :otto     | true  => "Otto bends a poker into a swan."
  :otto     | false => "Otto's voice doesn't come down until Tuesday."
  :gus      | true  => "Gus smiles, and is asked if he's well."
  :gus      | false => "Gus measures the sprouts."
  :kofi     | true  => "Kofi says that he's happy, so he is."
  :kofi     | false => "Kofi gives his honest opinion of the raffle."
  :pip      | true  => "Pip breaks a wine glass with a top C, by request."
  :pip      | false => "Pip explains that it was jazz."
  :dot      | true  => "Dot forgets to call time."
  :dot      | false => "Dot collects the glasses, some of them still in use."
  :winifred | true  => "Winifred minutes the evening as “satisfactory”, and underlines it."
  :winifred | false => "Winifred forms a subcommittee on gravity."
}

pub table epilogue(rift: Rift) -> Str {
  :duet      => "Barnaby and Iris finish their duet over the washing-up, in their own voices. It has taken thirty years and four minutes."
  :knot      => "Winifred keeps Otto on as marshal, and teaches him the bowline."
  :marrow    => "Within the week, Gus leaves a marrow on the vicarage step. Cedric leaves a cardigan on Gus's."
  :fruitcake => "Maud and Dot bake next year's cake together. One person can lift it."
  :punch     => "Dot's new punch is called the Ferryman. The old one is doing well on the ferry."
  :letter    => "Pip writes to accept her place, and in January Felix takes the letter there himself. She starts in September."
  :rota      => "Iris and Maud do the flowers together. There's always one orange gladiolus."
  :wedding   => "Felix and Noor are married in June. The goat eats the bouquet."
  :voyage    => "A postcard comes from Kofi and Noor, slightly pecked. The puffins are all well."
}

// Whoever acts on the rift's news in one of these has to be among that near miss's `actors`.
pub table so_nearly(miss: NearMiss) -> Str {
  :duet      => "Barnaby gets as far as Iris's elbow, and offers it a mince pie."
  :knot      => "Winifred leaves a book of knots in Otto's hat, open at the granny."
  :marrow    => "Gus glares at the Hendersons' goat, and almost nods to Cedric."
  :fruitcake => "Maud and Dot both reach for the cold tea, and both let go."
  :punch     => "Kofi leaves honey and one clove by Dot's coat, unsigned."
  :letter    => "Pip fetches her letter from behind the clock, and can't look at Felix."
  :rota      => "Maud brings Iris a leek, label and all, and loses her nerve."
}

pub table farewell(is_anything_mended: Bool) -> Str {
  true  => "No evening has room for everything. But the goose can be patched."
  false => "Everyone still has the grudge that they came with, hardly worn. But the goose can be patched."
}
