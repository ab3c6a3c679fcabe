// What a singer holds while they have a job, drawn in the same place as their figure.
import ../rules/cue { Job }

pub view Prop(job: Job) {
  <g class="prop prop-{job.name}">
    match job {
      :solo => <path d="M-31 -6l-9 -2M-27 -22l-8 -6M27 -22l8 -6M31 -6l9 -2M-30 10l-8 4M31 26v-17l9 4M31 26a4 3.2 0 1 1 0 -.1"/>
      :fruitcake => {
        <path class="cake" d="M-23 37v18q23 8 46 0v-18z"/>
        <path
          class="icing"
          d="M-23 37q23 -10 46 0v4q-5 7 -11 1q-6 8 -12 1q-6 7 -12 -1q-6 6 -11 -1z"
        />
        <path class="currants" d="M-15 51v.1M-5 54v.1M5 51v.1M15 52v.1"/>
        <circle class="cherry" cy="32" r="3.5"/>
      }
      :let_go => <path d="M28 39q14 6 5 14t4 13q9 4 2 11M-28 39q-14 6 -5 14t-4 13"/>
    }
  </g>
}
