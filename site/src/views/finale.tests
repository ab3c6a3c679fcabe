import test_tabs { BoundingBox, BrowserTab, css }
import ../helpers { open_after }
import ../rules/cue { Cue }

with test_tabs

fn party_on_screen(width: Int, first_cues: [Cue]) -> BrowserTab {
  var cues: List<Cue> = first_cues
  cues.grow_by(5 - cues.size, Cue {})
  tab = open_after(cues)
  tab.set_reduced_motion(true)
  tab.resize(width, 800)
  tab
}

// A box leaves out the thickness of the chalk, and this gap allows for it.
fn are_clear(a: BoundingBox, b: BoundingBox) -> Bool {
  across = max(a.x - b.x - b.width, b.x - a.x - a.width)
  down = max(a.y - b.y - b.height, b.y - a.y - a.height)
  max(across, down) > 4.0
}

test "an A at the ceiling is clear of the chord's name and the goose's sigh" {
  set_time_limit(120s)
  singer = each(Singer.winifred, :barnaby)
  tab = party_on_screen(each(1280, 390), [Cue { solo: singer }])
  letter = tab.bounding_box(css("[data-note='{singer.name} A'] .strokes"))
  expect are_clear(letter, tab.bounding_box(css(".chord-name .strokes")))
  expect are_clear(letter, tab.bounding_box(css(".goose .strokes")))
}

// Five solos take anyone to the ceiling, and five fruitcakes to the floor.
test "from floor to ceiling, in any column, each letter is clear of all other lettering" {
  set_time_limit(120s)
  singer = each(Singer.all)
  tab = party_on_screen(1280, each([Cue { solo: singer }; 5], [Cue { fruitcake: singer }; 5]))
  for width in [1280, 390] {
    tab.resize(width, 800)
    lettering = tab.bounding_boxes(css(".slate .strokes"))
    letters = tab.bounding_boxes(css(".letter .strokes"))
    expect letters.size == 12 and lettering.size == 26
    for letter in letters {
      expect lettering.filter(it => not are_clear(letter, it)) == [letter]
    }
  }
}
