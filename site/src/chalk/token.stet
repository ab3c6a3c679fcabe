// The little round picture that stands for a piece of news. Its colour gives the kind of news.
import icons { Icon }
import ../rules/news { News }
import ../story/tidings

table picture(news: News) -> icons.Drawing {
  :sorry   => icons.flower_2
  :knot    => icons.bird
  :goat    => icons.award
  :tea     => icons.coffee
  :wassail => icons.apple
  :clock   => icons.mail
  :leeks   => icons.sprout
  :ring    => icons.gem
  :boat    => icons.sailboat
}

// For a drawing, where it's centred on the origin.
pub view Token(news: News) {
  <g class="token {tidings.kind_name(news.kind)}" data-news={news.name}>
    <circle r="13"/>
    <g transform="translate(-9 -9)"><Icon name={picture(news)} width="18" height="18"/></g>
  </g>
}

// For a sentence, where it goes before the news's name.
pub view NewsName(news: News) {
  <b class="news-name">
    <svg class="inline-token" viewBox="-13 -13 26 26" aria-hidden="true"><Token news={news}/></svg>
    {tidings.name(news)}
  </b>
}
