// The programme's notes on the singers.
import ../rules/cast { Singer }

pub table portrait(singer: Singer) -> Str {
  :cedric   => "The vicar. He forgives everybody, which they find trying."
  :barnaby  => "Keeps bees, and tells them what he ought to be telling Iris."
  :noor     => "The vet. She knows what every animal in the parish has eaten."
  :felix    => "The postman. His round goes past the surgery three times."
  :iris     => "Taught the whole village piano. Hasn't sung a duet in thirty years."
  :maud     => "Baked the fruitcake. Is Dot's sister, when pressed."
  :otto     => "Blacksmith and parade marshal. He is not looking at the goose."
  :gus      => "Grows vegetables for show and grudges for pleasure."
  :kofi     => "Runs the ferry, and says what he thinks. Barred from the pub."
  :pip      => "Nineteen. Wrote to the music college in May, and heard nothing."
  :dot      => "Landlady of the Stoat and Trumpet. Proud of her punch."
  :winifred => "Chairs everything. Brought up Pip, and takes the minutes at breakfast."
}
