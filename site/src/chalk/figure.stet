// The twelve chalk singers. Each is drawn with the middle of their head at the origin, since the
// head is their note on the stave.
import ../rules/cast { Singer }

// Hair, hats and beards, which are shaded in.
table hair(singer: Singer) -> Literal {
  :cedric   => "M-19 -11q-9 1 -6 8q-4 6 4 7zM19 -11q9 1 6 8q4 6 -4 7zM-5 22h10v6h-10z"
  :barnaby  => "M-21 2q-5 12 3 17q1 10 10 9q8 8 16 0q9 1 10 -9q8 -5 3 -17q-5 7 -12 3q-9 -5 -18 0q-7 4 -12 -3zM-19 -10q3 -18 19 -13q16 -5 19 13q-8 -8 -19 -6q-11 -2 -19 6z"
  :noor     => "M-22 4q-4 -28 22 -28t22 28q-6 -16 -22 -20q-16 4 -22 20zM20 7q8 4 3 10q7 5 1 10q5 6 -1 11q-6 -5 -3 -11q-5 -5 -1 -10q-4 -5 1 -10z"
  :felix    => "M-18 -12l-5 -13q23 -12 46 0l-5 13zM-18 -12q22 7 46 1z"
  :iris     => "M-22 0q-2 -24 22 -24t22 24q-4 -13 -14 -15q-18 0 -30 15zM-8 -23a10 9 0 1 1 16 0z"
  :maud     => "M-20 6q-10 -2 -6 -11q-5 -9 5 -12q0 -11 11 -9q10 -9 20 0q11 -2 11 9q10 3 5 12q4 9 -6 11q2 -13 -6 -18q-7 3 -14 -2q-7 5 -14 2q-8 5 -6 18z"
  :otto     => "M-13 -17l-3 -24h32l-3 24zM-24 -15q24 -6 48 0q-24 3 -48 0zM0 3q-9 9 -19 0q8 3 13 -1zM0 3q9 9 19 0q-8 3 -13 -1z"
  :gus      => "M21 -9q4 -19 -19 -17q-17 1 -22 12l-10 4q26 -4 51 1z"
  :kofi     => "M-21 -9q0 -22 21 -22t21 22q-21 -6 -42 0zM0 -31a6 6 0 1 1 .1 0z"
  :pip      => "M-21 -3q0 -20 21 -20t21 20l-7 -9l-6 3l-6 -5l-7 5l-7 -3zM-19 -13q-14 -12 -17 6q10 4 17 -6zM19 -13q14 -12 17 6q-10 4 -17 -6z"
  :dot      => "M-22 -3q0 -20 22 -20t22 20q-22 -18 -44 0zM0 -23q-18 -18 -17 -3zM0 -23q18 -18 17 -3z"
  :winifred => "M-30 -8q26 -18 60 -10q-28 3 -60 10zM-17 -14q-2 -18 14 -18q16 -2 18 12zM10 -28q4 -18 22 -17q-4 16 -22 17z"
}

// Spectacles, eyebrows, freckles and pearls.
table features(singer: Singer) -> Literal {
  :cedric   => "M-3 -21q1 -9 8 -7M-13 0a5.5 5 0 0 0 11 0zM2 0a5.5 5 0 0 0 11 0zM-2 0h4"
  :barnaby  => "M-12 -7l7 -3M12 -7l-7 -3"
  :noor     => "M-11 -4l-2 -2M11 -4l2 -2M-7 23q-2 14 5 14t5 -14M-2 37v5a3 3 0 1 0 .1 0"
  :felix    => "M-21 -3q-8 2 -1 9M21 -3q8 2 1 9M-3 -23h6v5h-6zM-9 24l24 24"
  :iris     => "M-16 -7l14 2q0 8 -6 7t-8 -9zM16 -7l-14 2q0 8 6 7t8 -9zM-15 -36l30 9"
  :maud     => "M-11 -7q4 -2 7 0M11 -7q-4 -2 -7 0"
  :otto     => "M-11 -9l7 1M11 -9l-7 1"
  :gus      => "M-21 -3q-8 2 -1 9M21 -3q8 2 1 9M-12 12v1M-8 16v1M8 16v1M12 12v1M-2 0q-2 5 4 3M-10 24q10 7 20 0M5 28l2 14"
  :kofi     => "M-20 -15q20 -6 40 0M-5 18q5 2 10 0"
  :pip      => "M-14 4v.1M-10 6v.1M-14 8v.1M14 4v.1M10 6v.1M14 8v.1M0 26l-7 -3v7zM0 26l7 -3v7z"
  :dot      => "M-23 5a4 4 0 1 0 .1 0M23 5a4 4 0 1 0 .1 0"
  :winifred => "M-9 26v.1M-5 30v.1M0 31v.1M5 30v.1M9 26v.1M7 -8a6 6 0 1 0 .1 0M13 0q5 10 2 24"
}

pub view Figure(singer: Singer) {
  <g class="figure voice-{singer.voice.name}">
    <path d="M-7 54q-3 6 -1 10l-6 2M7 54q3 4 3 9l6 1M-11 27q-11 3 -17 12M11 27q11 3 17 12"/>
    <path class="robe" d="M-9 19q-9 14 -11 34q20 6 40 0q-2 -20 -11 -34z"/>
    if singer.is_cook {
      <path class="apron" d="M-5 31h10v7l6 2l1 11q-12 3 -24 0l1 -11l6 -2z"/>
    }
    <circle class="head" r="21"/>
    <path class="hair" d={hair(singer)}/>
    <path class="features" d={features(singer)}/>
    <path class="eyes" d="M-7 -3v1M7 -3v1"/>
    <ellipse class="mouth" cy="11" rx="3.5" ry="3.5"/>
  </g>
}

// Heads and shoulders on a chip of slate, for use among text.
pub view Faces(singers: [Singer]) {
  <svg class="faces" viewBox="-38 -46 {singers.size * 58 + 18} 84" aria-hidden="true">
    for at, singer in singers key singer {
      <g transform="translate({at * 58} 0)"><Figure singer={singer}/></g>
    }
  </svg>
}
