// The outstanding work on each line, to send on a truck, download, copy or print.
import browser
import icons { Icon }
import extra/data_table
import ../rules/clock { date_of, stamp_text }
import ../rules/orders { Sheet, as_text, caveat, work_orders }
import ../rules/spreadsheet { as_csv }
import ../rules/wording { load_text }
import ../state
import ./clipboard
import ./sending { JobTick, LineTick, SendBar }

pub view OrdersTab() {
  live orders = work_orders(state.storm, state.events)

  fn download() {
    Files.download(
      File([as_csv(@orders, state.query_count)], "work-orders-{date_of(state.now())}.csv")
    )
  }

  <div class="stack">
    <header class="row">
      <div class="overall">
        <h2>"All lines: {load_text(@orders.total)}"</h2>
        if caveat(state.query_count) is some(warning) { <p class="warning">{warning}</p> }
      </div>
      <div class="row end screen-only">
        <button class="primary" on.click={download()}>
          <Icon name={icons.download}/>"Download CSV"
        </button>
        <button on.click={clipboard.copy_text(as_text(@orders, state.query_count))}>
          <Icon name={icons.copy_icon}/>"Copy all"
        </button>
        <button on.click={Window.print()}><Icon name={icons.printer}/>"Print"</button>
      </div>
    </header>
    <SendBar/>
    for sheet in @orders.sheets { <LineSheet sheet={sheet}/> }
  </div>
}

view LineSheet(sheet: Sheet) {
  live columns = [
    data_table.column("at", "Pole", width: 116),
    data_table.column("job", "Job", width: 180),
    data_table.column("materials", "Materials", width: 145, has_data: false),
    data_table.column("since", "Since", width: 110),
    data_table.column("senders", "Reported by", cell_class: "wrap"),
    data_table.column("truck", "Truck", width: 112, cell_class: "wrap"),
  ]
  live table =
    data_table.table(sheet.orders, order => "{order.at} {order.job}", @columns, is_paged: false)

  <section class="panel order-sheet">
    <header class="row">
      <h2>{sheet.name}</h2>
      <span class="muted">{load_text(sheet.load)}</span>
      <LineTick sheet={sheet}/>
      <button
        class="small ghost end screen-only"
        aria-label="Copy as a text: {sheet.name}"
        on.click={clipboard.copy_text(sheet.summary)}
      >
        <Icon name={icons.message_square_text}/>"Copy as a text"
      </button>
    </header>
    <data_table.Table table={@table} label="Work on {sheet.name}" empty="No work outstanding.">
      view cell(order, field) {
        match field {
          "at" => <JobTick order={order}/>
          "materials" => "{load_text(order.load)}"
          "since" => "{stamp_text(order.since)}"
          else => "{@table.cell_text(order, field)}"
        }
      }
    </data_table.Table>
  </section>
}
