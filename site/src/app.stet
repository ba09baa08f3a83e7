import widgets/toasts
import widgets/tooltips
import ./views/lines_tab { LinesTab }
import ./views/masthead { Masthead }
import ./views/paste_box { PasteBox }
import ./views/toolbar { Toolbar }

view Page() {
  <Masthead/>
  <main>
    <div class="rail stack screen-only">
      <PasteBox/>
    </div>
    <div class="stack">
      <Toolbar/>
      <LinesTab/>
    </div>
  </main>
  <toasts.ToastList/>
  <tooltips.Tooltips/>
}
