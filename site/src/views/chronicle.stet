// The story so far, with the latest verse on top.
import ../chalk/figure { Faces }
import ../chalk/lettering { Squeaky }
import ../chalk/token { NewsName }
import ../rules/cast { Singer }
import ../rules/evening { Evening, verse_count }
import ../rules/gossip { Whisper }
import ../rules/news { News }
import ../rules/rifts { Rift }
import ../story/quarrels
import ../story/scenes
import ../story/tidings
import ../story/wording { listed }
import ./sight

pub view Chronicle(evening: Evening) {
  for verse in reverse 0..evening.verses_sung() { <Chapter evening={evening} verse={verse}/> }
  if evening.verses_sung() == 0 {
    <p class="blank">"Nothing has been said yet. They only whisper under cover of a verse."</p>
  }
}

view Chapter(evening: Evening, verse: Int) {
  live whispers = evening.whispers_in(verse)

  <article class="chapter" data-verse={verse + 1}>
    <h2>"Verse {verse + 1}"</h2>
    for rift in evening.mended_in(verse) {
      <Scene rift={rift}/>
      if verse + 1 < verse_count { <Sequel rift={rift}/> }
    }
    for rift in Rift.all {
      if scenes.mishap(rift, evening, verse) is some(mishap) { <p class="mishap">{mishap}</p> }
    }
    for news in News.all {
      about = @whispers.filter(it => it.news == news)
      if not about.is_empty() { <Rumour news={news} whispers={about}/> }
    }
    if @whispers.is_empty() { <p class="hush">"No news passes in this verse."</p> }
  </article>
}

view Scene(rift: Rift) {
  paragraphs = scenes.paragraphs(rift)

  <div class="scene">
    <div class="vignette"><Faces singers={quarrels.pair(rift)}/></div>
    <div id={sight.id_of(:scene_opening(rift))}>
      <h3><Squeaky text={quarrels.title(rift)} rise={2.0}/></h3>
      <p>{paragraphs[0]}</p>
    </div>
    for paragraph in paragraphs[1..] { <p>{paragraph}</p> }
  </div>
}

view Sequel(rift: Rift) {
  news = Rift.all.first_where(it => it.follows == rift)?.news else return

  <p class="sequel">"{news.source.label} is now ready to tell: " <NewsName news={news}/></p>
}

view Rumour(news: News, whispers: [Whisper]) {
  <div class="rumour">
    <NewsName news={news}/>
    <q>{tidings.words(news)}</q>
    for teller in Singer.all {
      listeners = whispers.filter(it => it.teller == teller).map(it => it.listener)
      if not listeners.is_empty() {
        <span class="told">"{teller.label} tells {listed(listeners)}. "</span>
      }
    }
  </div>
}
