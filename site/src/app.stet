// Basses in the Rafters, a story game about a choir that has been at the helium.
import widgets/dialog
import widgets/shortcuts
import ./chalk/layout { drawing_height, drawing_width }
import ./concert
import ./rules/cue { Job }
import ./views/ledge { Ledge }
import ./views/masthead { Masthead }
import ./views/programme { Programme }
import ./views/sight
import ./views/slate { Slate }

// Starting again always asks first, whichever control does it. Only in this file can a claim cover
// the whole page.
claim before concert.start_over() { dialog.confirm returned true }

action ask_to_start_over() {
  skip if running

  if await dialog.confirm("Start the evening again?", accept: "Start again") {
    concert.start_over()
    sight.after_starting_over()
  }
}

const job_keys: List<shortcuts.Command<Job>> =
  Job.all.map(job => shortcuts.Command { id: job, label: ledge.title(job), keys: "{Int(job) + 1}" })

view Page() {
  var keys = shortcuts.Listener()

  <div
    class="hall dark"
    style.--drawing-width="{drawing_width}"
    style.--drawing-height="{drawing_height}"
    on.keydown={if @keys.press(event, job_keys) is some(job) { concert.take_up(job) }}
  >
    <Masthead on.start_over={ask_to_start_over()}/>
    <dialog.ConfirmDialog/>
    <main>
      <div class="stage" id={sight.id_of(:slate_and_jobs)}>
        <Slate/>
        <Ledge on.start_over={ask_to_start_over()}/>
      </div>
      <Programme/>
    </main>
  </div>
}
