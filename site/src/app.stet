// Basses in the Rafters, a story game about a choir that has been at the helium.
import ./chalk/lettering { Squeaky }
import ./views/ledge { Ledge }
import ./views/programme { Programme }
import ./views/slate { Slate }

view Page() {
  <div class="hall dark">
    <header class="masthead">
      <h1><Squeaky text="Basses in the Rafters" rise={5.0}/></h1>
    </header>
    <main>
      <div class="stage"><Slate/><Ledge/></div>
      <Programme/>
    </main>
  </div>
}
