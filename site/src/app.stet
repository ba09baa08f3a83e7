import site
import widgets/dialog
import widgets/toasts
import widgets/tooltips
import ./views/made_up_notice { MadeUpNotice }
import ./views/masthead { Masthead }
import ./views/paste_box { PasteBox }
import ./views/query_list { QueryList }
import ./views/text_editor { TextEditor }
import ./views/workspace { Workspace }

// A depot may have no connection after a typhoon, so the page opens without one.
const config = site.Config { offline: site.Offline { files: ["icon.svg"] } }

view Page() {
  <Masthead/>
  <main>
    <MadeUpNotice/>
    <div class="rail stack screen-only">
      <PasteBox/>
      <QueryList/>
    </div>
    <Workspace/>
  </main>
  <TextEditor/>
  <dialog.ConfirmDialog/>
  <toasts.ToastList/>
  <tooltips.Tooltips/>
}
