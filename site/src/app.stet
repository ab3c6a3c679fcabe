// Basses in the Rafters, a story game about a choir that has been at the helium.
import ./views/ledge { Ledge }
import ./views/masthead { Masthead }
import ./views/programme { Programme }
import ./views/slate { Slate }

view Page() {
  <div class="hall dark">
    <Masthead/>
    <main>
      <div class="stage"><Slate/><Ledge/></div>
      <Programme/>
    </main>
  </div>
}
