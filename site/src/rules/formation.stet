// Where the whole choir hangs, and how a cue moves it.
import ./cast { Singer, Tie }
import ./cue { Cue }
import ./stave { Column, Pitch, Spot, earshot, last_column, top_pitch }

// Each job moves its singer this far.
pub const stride = 3

pub type Draught = leftward | rightward

pub type Formation { spots: List<Spot> }
  claim @spots.size == 12
  // Nobody ever hides anybody else, since each singer has a column to themselves.
  claim every i in 0..12 {
    every j in 0..12 { i == j or @spots[i].column != @spots[j].column }
  }

pub fn Formation.new() -> Formation {
  Formation {
    spots: Singer.all.map(singer => Spot { column: Int(singer), pitch: singer.first_pitch }),
  }
}

pub fn Formation.spot(self, singer: Singer) -> Spot { @spots[Int(singer)] }

pub fn Formation.can_talk(self, a: Singer, b: Singer) -> Bool {
  // Two singers can talk exactly when each is drawn inside the other's circle of earshot.
  spec across = @spot(a).x() - @spot(b).x()
  spec down = @spot(a).y() - @spot(b).y()
  claim result == (a != b and across * across + down * down <= earshot * earshot)

  a != b and @spot(a).is_near(@spot(b))
}

// Those whom the slate joins to this singer with a dotted line.
pub fn Formation.neighbours(self, singer: Singer) -> List<Singer> {
  claim every other: Singer { result.has(other) == @can_talk(singer, other) }

  Singer.all.filter(other => @can_talk(singer, other))
}

// The same columns, with everyone at one height.
pub fn Formation.levelled(self) -> Formation {
  Formation { spots: @spots.map(spot => Spot { column: spot.column, pitch: 0 }) }
}

// Whoever has the solo and the fruitcake, nobody ends up nearer than if the choir were level.
pub proof fn levelling_keeps_everyone_in_earshot(
  start: Formation,
  cue: Cue,
  ties: [Tie],
  draught: Draught,
) {
  spec moved = start.moved(cue, ties, draught)
  spec level = start.moved(Cue { let_go: cue.let_go }, ties, draught).levelled()
  claim every a: Singer {
    every b: Singer {
      if moved.can_talk(a, b) { level.can_talk(a, b) }
    }
  }

  prove every it: Singer {
    level.spot(it).column == moved.spot(it).column and level.spot(it).pitch == 0
  }
}

// The groups that the dotted lines join, each with its singers in order from left to right.
pub fn Formation.huddles(self) -> List<List<Singer>> {
  var huddles = List<List<Singer>>()
  for singer in Singer.all {
    if not huddles.any(huddle => huddle.has(singer)) { huddles.push(@huddle_around(singer)) }
  }

  huddles
}

fn Formation.huddle_around(self, singer: Singer) -> List<Singer> {
  var huddle: List<Singer> = [singer], visited = 0
  while visited < huddle.size {
    huddle += @neighbours(huddle[visited]).filter(it => not huddle.has(it))
    visited += 1
  }

  huddle.sorted_by(it => @spot(it).column)
}

pub fn Formation.moved(self, cue: Cue, ties: [Tie], draught: Draught) -> Formation {
  // The solo lifts and the fruitcake sinks, as far as the ceiling and the floor allow.
  claim every singer: Singer {
    rise = steps_pulled(singer, cue.solo, ties) - steps_pulled(singer, cue.fruitcake, ties)
    result.spot(singer).pitch == min(max(@spot(singer).pitch + rise, 0), 12)
  }

  // Whoever is let go drifts three places, or to the wall, and the others keep their order.
  claim if cue.let_go is some(drifter) {
    drift = if draught == :rightward { 3 } else { -3 }
    result.spot(drifter).column == min(max(@spot(drifter).column + drift, 0), 11)
  }

  claim every a: Singer {
    every b: Singer {
      if cue.let_go != a and cue.let_go != b and @spot(a).column < @spot(b).column {
        result.spot(a).column < result.spot(b).column
      }
    }
  }

  // No tangle of friendships can cancel a job, or turn it the wrong way.
  claim if cue.solo is some(it) { result.spot(it).pitch >= min(@spot(it).pitch + 2, 12) }
  claim if cue.fruitcake is some(it) { result.spot(it).pitch <= max(@spot(it).pitch - 2, 0) }

  // The rest of the choir shuffles sideways by a place at most, and only if somebody is let go.
  claim every it: Singer {
    shuffle = (result.spot(it).column - @spot(it).column).abs()
    if cue.let_go is some(drifter) { it == drifter or shuffle <= 1 } else { shuffle == 0 }
  }

  Formation {
    spots: Singer.all.map(singer => Spot {
      column: @column_after(singer, cue.let_go, draught),
      pitch: @pitch_after(singer, cue, ties),
    }),
  }
}

// The rule as the page's "How to play" gives it. It shares no code or constant with `pull`.
spec fn steps_pulled(singer: Singer, holder: Singer?, ties: [Tie]) -> Int {
  is_friend = any tie in ties {
    (tie.one == singer and holder == tie.other) or (tie.other == singer and holder == tie.one)
  }

  if holder == singer { 3 } else if is_friend { 1 } else { 0 }
}

fn Formation.pitch_after(self, singer: Singer, cue: Cue, ties: [Tie]) -> Pitch {
  rise = pull(singer, cue.solo, ties) - pull(singer, cue.fruitcake, ties)
  (@spot(singer).pitch + rise).clamp(0, top_pitch)
}

// A job moves its holder a whole stride, and tugs each of the holder's friends one step.
fn pull(singer: Singer, holder: Singer?, ties: [Tie]) -> Int {
  mover = holder else return 0
  if mover == singer { return stride }
  if ties.any(tie => tie.joins(singer, mover)) { 1 } else { 0 }
}

// Whoever is let go drifts downwind, and those they pass shuffle up to fill the gap.
fn Formation.column_after(self, singer: Singer, let_go: Singer?, draught: Draught) -> Column {
  column = @spot(singer).column
  drifter = let_go else return column
  from = @spot(drifter).column
  to = match draught {
    :leftward => max(from - stride, 0)
    :rightward => min(from + stride, last_column)
  }

  if column == from { return to }
  if from < column <= to { return column - 1 }
  if to <= column < from { return column + 1 }
  column
}
