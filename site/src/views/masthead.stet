// The title, and the buttons that aren't part of conducting a verse.
import icons { Icon }
import ../chalk/lettering { Squeaky }
import ../concert
import ../music/voices
import ../scrapbook
import ./album { Album }
import ./booklet { Booklet }
import ./help

pub view Masthead(on.start_over) {
  var shows_rules = false
  var shows_scrapbook = false
  live is_at_start = concert.tonight.verses_sung() == 0

  <header>
    <h1><Squeaky text="Basses in the Rafters" rise={5.0}/></h1>
    <div class="tools">
      <Tool icon={icons.info} label="How to play" on.click={@shows_rules = true}/>
      <Tool icon={icons.book_heart} label="Scrapbook" on.click={@shows_scrapbook = true}/>
      <Tool
        icon={icons.undo_2}
        label="Back a verse"
        disabled={@is_at_start}
        on.click={concert.go_back()}
      />
      <Tool
        icon={icons.rotate_ccw}
        label="From the top"
        disabled={@is_at_start}
        on.click={on.start_over()}
      />
      <Tool
        icon={if voices.is_muted { icons.volume_x } else { icons.volume_2 }}
        label={if voices.is_muted { "Unmute" } else { "Mute" }}
        on.click={voices.toggle_mute()}
      />
    </div>
  </header>
  if @shows_rules {
    <Booklet label="How to conduct" on.close={@shows_rules = false}><help.Rules/></Booklet>
  }
  if @shows_scrapbook {
    <Booklet label="The scrapbook" on.close={@shows_scrapbook = false}>
      <Album memories={scrapbook.memories}/>
    </Booklet>
  }
}

view Tool(icon: icons.Drawing, label: Str, ...button) {
  <button class="ghost small" ...><Icon name={icon}/>{label}</button>
}
