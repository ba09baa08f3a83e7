import widgets/toasts
import widgets/tooltips
import ./views/lines_tab { LinesTab }
import ./views/masthead { Masthead }
import ./views/paste_box { PasteBox }
import ./views/query_list { QueryList }
import ./views/text_editor { TextEditor }
import ./views/toolbar { Toolbar }

view Page() {
  <Masthead/>
  <main>
    <div class="rail stack screen-only">
      <PasteBox/>
      <QueryList/>
    </div>
    <div class="stack">
      <Toolbar/>
      <LinesTab/>
    </div>
  </main>
  <TextEditor/>
  <toasts.ToastList/>
  <tooltips.Tooltips/>
}
