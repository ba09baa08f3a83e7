import ./views/lines_tab { LinesTab }
import ./views/masthead { Masthead }

view Page() {
  <Masthead/>
  <main>
    <LinesTab/>
  </main>
}
