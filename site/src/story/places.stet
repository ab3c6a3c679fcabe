// How the party tells of each place where singers come down.
import ../rules/formation { Formation }
import ../rules/landing { Place, landings }

pub table words(place: Place) -> Str {
  :laps          => "in the front row's laps"
  :wellingtons   => "among the wet wellingtons"
  :lost_property => "in the lost property box"
  :doormat       => "on the doormat, across the WELCOME"
  :mince_pies    => "beside the mince pies"
  :manger        => "in the manger"
  :radiator      => "astride the radiator, briefly"
  :trolley       => "on the sherry trolley, which sets off"
  :bran_tub      => "in the bran tub"
  :piano         => "on the piano"
  :horse         => "on the back half of the pantomime horse"
  :tombola       => "on the tombola, which is still turning"
  :lectern       => "across the lectern"
  :wendy_house   => "in the Wendy house, by the chimney"
  :tree          => "in the Christmas tree"
  :cupboard      => "on top of the hymn book cupboard"
  :net           => "in the badminton net"
  :banner        => "behind the Brownies' banner"
  :pike          => "by way of the stuffed pike"
  :paper_chains  => "through the paper chains"
  :mistletoe     => "with most of the mistletoe"
  :glitter_ball  => "round and round the glitter ball"
  :beanstalk     => "by last year's beanstalk"
  :hoop          => "through the basketball hoop, for two points"
  :picture_rail  => "along the picture rail, dusting it"
  :ladder        => "by ladder, at midnight"
  :bell_rope     => "by the bell rope, at some volume"
  :umbrella      => "under a borrowed umbrella"
  :bucket        => "in the roofer's bucket"
}

// The rules keep the landings' places apart, and a reader can tell any two places apart.
pub proof fn no_two_landings_have_the_same_words(formation: Formation) {
  spec told = landings(formation)
  claim every later in 0..told.size {
    every earlier in 0..later { words(told[earlier].place) != words(told[later].place) }
  }
}
