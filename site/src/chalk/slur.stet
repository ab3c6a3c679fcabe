// A friendship is drawn as a musician's tie, which curves from one singer to the other and is
// thickest in the middle.
import ../rules/cast { Singer, Tie }
import ../rules/formation { Formation }
import ../rules/stave { Spot }

table Side | sign: Int {
  over     | -1
  under    | 1
}

type Slur { from: Spot, to: Spot, side: Side }

// A singer's drawing reaches this far from the middle of their head, counting their name.
const reach_sideways = 26
const reach_up = 36
const reach_down = 100

// A tie that runs through somebody else looks like theirs, so it hangs under if that's clearer.
pub fn outline(tie: Tie, formation: Formation) -> Text {
  over = Slur { from: formation.spot(tie.one), to: formation.spot(tie.other), side: :over }
  under = Slur { ..over, side: :under }
  if under.crossings(formation) < over.crossings(formation) { under.path() } else { over.path() }
}

fn Slur.path(self) -> Text {
  (start, peak, end) = @heights()
  middle = (@from.x() + @to.x()) / 2
  outer_peak = peak + 9 * @side.sign
  "M{@from.x()} {start}Q{middle} {peak} {@to.x()} {end}Q{middle} {outer_peak} {@from.x()} {start}"
}

// The y of the curve's start, control point and end.
fn Slur.heights(self) -> (Int, Int, Int) {
  (start, end) = (@from.y() + 24 * @side.sign, @to.y() + 24 * @side.sign)
  bulge = 36 + (@from.x() - @to.x()).abs() / 6
  peak = if @side == :over { min(start, end) - bulge } else { max(start, end) + bulge }
  (start, peak, end)
}

fn Slur.crossings(self, formation: Formation) -> Int {
  Singer.all.count(singer => @runs_through(formation.spot(singer)))
}

fn Slur.runs_through(self, spot: Spot) -> Bool {
  if not (min(@from.x(), @to.x()) < spot.x() < max(@from.x(), @to.x())) { return false }
  (left, right) = (@y_at(spot.x() - reach_sideways), @y_at(spot.x() + reach_sideways))
  max(left, right) >= spot.y() - reach_up and min(left, right) <= spot.y() + reach_down
}

fn Slur.y_at(self, x: Int) -> Int {
  (start, peak, end) = @heights()
  (behind, ahead) = (x - @from.x(), @to.x() - x)
  (start * ahead * ahead + 2 * peak * ahead * behind + end * behind * behind)
    / (behind + ahead).pow(2)
}
