// What the page scrolls into sight, and when. On a small screen, the slate and the story that a
// press leads to are seldom both showing.
import ../concert { Stage }
import ../rules/rifts { Rift }

// A view marks one of these by giving its element the landmark's id.
pub type Landmark = slate_and_jobs | scene_opening(Rift) | party_opening

pub fn id_of(landmark: Landmark) -> HtmlName {
  match landmark {
    :slate_and_jobs => "stage"
    :scene_opening(rift) => "opening-{rift.name}"
    :party_opening => "opening-party"
  }
}

// A verse shows its first scene, if it has one. Choosing shows nothing from here, since going back
// and reloading lead to it too, and those keep the conductor's place.
pub fn after_turning_to(stage: Stage) {
  match stage {
    :choosing => {}
    :listening => if concert.tonight.mended_in(concert.verse) is [rift, ..] {
      show(:scene_opening(rift))
    }
    :party => show(:party_opening)
  }
}

pub fn after_going_on_to_a_verse() { show(:slate_and_jobs) }

pub fn after_starting_over() { Window.scroll("html", 0, 0) }

// This moves the page no further than it has to.
fn show(landmark: Landmark) { Window.scroll_into_view(id_of(landmark)) }
