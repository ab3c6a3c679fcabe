import test_tabs { BoundingBox, css }
import ../helpers { hold_still_at, open_from_save }
import ../rules/cue { Cue }
import ../rules/rehearsals { sung_out }

with test_tabs

// A box leaves out the thickness of the chalk, and this gap allows for it.
fn are_clear(a: BoundingBox, b: BoundingBox) -> Bool {
  across = max(a.x - b.x - b.width, b.x - a.x - a.width)
  down = max(a.y - b.y - b.height, b.y - a.y - a.height)
  max(across, down) > 4.0
}

test "an A at the ceiling is clear of the chord's name and the goose's sigh" {
  set_time_limit(120s)
  singer = each(Singer.winifred, :barnaby)
  tab = open_from_save(sung_out([Cue { solo: singer }]))
  hold_still_at(tab, each(1280, 390), 800)
  letter = tab.bounding_box(css("[data-note='{singer.name} A'] .strokes"))
  expect are_clear(letter, tab.bounding_box(css(".chord-name .strokes")))
  expect are_clear(letter, tab.bounding_box(css(".goose .strokes")))
}

// Five solos take anyone to the ceiling, and five fruitcakes to the floor.
test "from floor to ceiling, in any column, each letter is clear of all other lettering" {
  set_time_limit(120s)
  singer = each(Singer.all)
  tab = open_from_save(each([Cue { solo: singer }; 5], [Cue { fruitcake: singer }; 5]))
  for width in [1280, 390] {
    hold_still_at(tab, width, 800)
    lettering = tab.bounding_boxes(css(".slate .strokes"))
    letters = tab.bounding_boxes(css(".letter .strokes"))
    expect letters.size == 12 and lettering.size == 26
    for letter in letters {
      expect lettering.filter(it => not are_clear(letter, it)) == [letter]
    }
  }
}
