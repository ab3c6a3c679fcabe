// Basses in the Rafters, a story game about a choir that has been at the helium.
import ./chalk/lettering { Squeaky }
import ./rules/cast { old_friends }
import ./rules/formation { Formation }
import ./views/slate { Slate }

view Page() {
  <div class="hall dark">
    <header class="masthead">
      <h1><Squeaky text="Basses in the Rafters" rise={5.0}/></h1>
    </header>
    <main><Slate formation={Formation()} ties={old_friends}/></main>
  </div>
}
