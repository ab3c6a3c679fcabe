// What each piece of news is called, and what's actually whispered.
import ../rules/news { Kind, News }

pub table name(news: News) -> Str {
  :sorry   => "Barnaby's apology"
  :knot    => "who tied the goose"
  :goat    => "what the goat ate"
  :tea     => "the lost ingredient"
  :wassail => "the honey wassail"
  :clock   => "what's behind the clock"
  :leeks   => "what labels the leeks"
  :ring    => "Felix's question"
  :boat    => "Kofi's question"
}

pub table words(news: News) -> Str {
  :sorry   => "I'm sorry. I have been sorry since the second bar."
  :knot    => "The parade goose was moored with a granny knot, and Otto tied it."
  :goat    => "Gus's prize marrow turned up inside the Hendersons' goat. So did the rosette."
  :tea     => "On a card in hymn book 94: soak the fruit in cold tea, and tell both girls."
  :wassail => "Six apples, a quart of cider, honey to taste, and one clove. One."
  :clock   => "The college did write to Pip. Winifred put the letter behind the hall clock."
  :leeks   => "Gus tore the bottom off the flower rota, to label his leeks."
  :ring    => "Stay in Little Umbrage, and marry me."
  :boat    => "Sail north with me for good. There are puffins with no vet at all."
}

pub table kind_name(kind: Kind) -> Literal {
  :secret      => "secret"
  :recipe      => "recipe"
  :apology(_)  => "apology"
  :proposal(_) => "proposal"
}
