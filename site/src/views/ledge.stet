// The ledge under the slate, where the conductor keeps the three jobs and the baton.
import icons { Icon }
import ../chalk/lettering { Squeaky }
import ../concert
import ../rules/cue { Job }
import ../rules/evening { draught_in }
import ../story/carol
import ./help
import ./sight

pub table title(job: Job) -> Str {
  :solo      => "Solo"
  :fruitcake => "Fruitcake"
  :let_go    => "Let go"
}

fn effect(job: Job, verse: Int) -> Str {
  match job {
    :solo => "↑ up 3"
    :fruitcake => "↓ down 3"
    :let_go => if draught_in(verse) == :rightward { "→ right 3" } else { "← left 3" }
  }
}

pub view Ledge(on.start_over) {
  <div class="ledge">
    if concert.tonight.verses_sung() == 0 { <p class="first-tip narrow-only"><help.FirstTip/></p> }
    match concert.stage {
      :choosing => for job in Job.all { <JobCard job={job}/> }
      :listening => <Lyrics lines={carol.verses[concert.verse]}/>
      :party => <Lyrics lines={carol.amen}/>
    }
    <Baton on.start_over={on.start_over()}/>
  </div>
}

view JobCard(job: Job) {
  live holder = concert.draft.holder(job)
  live is_in_hand = concert.job_in_hand == job

  <div class="job">
    <button
      class="plain take-up"
      aria-label={title(job)}
      aria-describedby="about-{job.name}"
      aria-pressed={@is_in_hand}
      on.click={concert.take_up(job)}
    >
      <span class="job-title"><Squeaky text={title(job)}/></span>
      <span class="about" id="about-{job.name}">
        <span class="effect">{effect(job, concert.verse)}</span>
        if @holder is some(holder) {
          <b class="holder voice-{holder.voice.name}">{holder.label}</b>
        } else {
          <i class="holder">
            if @is_in_hand { "pick a singer" } else { "nobody" }
          </i>
        }
      </span>
    </button>
    if @holder is some(holder) {
      <button
        class="ghost icon small clear"
        aria-label="Clear {title(job)}"
        on.click={concert.toggle(job, holder)}
      >
        <Icon name={icons.x}/>
      </button>
    }
  </div>
}

view Lyrics(lines: (Text, Text)) {
  (first, second) = lines

  <p class="lyrics">
    <span><Squeaky text={first} rise={2.0}/></span>
    " "
    <span><Squeaky text={second} rise={2.0}/></span>
  </p>
}

// What the next press of the baton will do.
type Beat = sing | next_verse | last_chord | another_evening

// One button both sings and goes on, so it keeps the focus all evening.
view Baton(on.start_over) {
  live beat: Beat = match concert.stage {
    :choosing => :sing
    :listening => if concert.tonight.is_over() { :last_chord } else { :next_verse }
    :party => :another_evening
  }

  fn press(event: PointerEvent) {
    // The second half of a double click would skip a verse's story, or sing the next one unplanned.
    if event.click_count > 1 { return }
    match @beat {
      :sing => concert.sing()
      :next_verse => {
        concert.go_on()
        sight.after_going_on_to_a_verse()
      }
      :last_chord => concert.go_on()
      :another_evening => on.start_over()
    }
  }

  <button class="baton" id="baton" on.click={press(event)}>
    match @beat {
      :sing => {
        <Icon name={icons.music}/>
        "Sing verse {concert.verse + 1}"
      }
      :next_verse => "On to verse {concert.verse + 2}"
      :last_chord => "Hold the last chord"
      :another_evening => "Another evening"
    }
  </button>
}
