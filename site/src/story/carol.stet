// "The Goose Came Down at Midwinter", a traditional carol as of this evening.

pub const verses: List<(Text, Text)> = [
  ("The goose came down at midwinter", "and breathed upon us all."),
  ("Now lowly men are lifted up", "and bump along the wall."),
  ("O pass the word, and pass the cake,", "and pass the time of day,"),
  ("For grudges are but ballast, love,", "and we have come this way."),
  ("So sing, before the air wears off,", "whatever's left to say."),
]

pub const amen: (Text, Text) = ("And peace on earth, when we get down.", "Ameeeeeeeeeeen!")
