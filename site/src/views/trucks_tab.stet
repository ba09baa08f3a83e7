// The trucks that have gone out, and what became of each job on them.
import fields
import icons { Icon }
import extra/data_table
import widgets/menus
import ../rules/clock { stamp_text }
import ../rules/cover { Cargo, Tracked }
import ../rules/dispatch { can_be_taken_off }
import ../rules/manifests { Manifest, fate_text, job_text, load_of, manifests_of }
import ../rules/trucks { Trip, Whereabouts }
import ../rules/wording { load_text }
import ../state
import ./announcing { announce }
import ./clipboard

fn delete(trip: Trip) {
  announce("{trip.name()} is deleted.", () => state.delete_truck(trip))
}

pub view TrucksTab() {
  // The other trucks are left off the paper. This stays set, since a phone prints in its own time.
  var printing: Int? = none
  live manifests = manifests_of(state.storm.work.cover)
  live prints_all = not @manifests.any(it => @printing == it.trip.number)

  action print(number: Int) {
    restart if running

    @printing = number
    await next_draw()
    Window.print()
  }

  <div class="stack" tabindex="-1">
    for manifest in @manifests key manifest.trip.number {
      <TruckCard
        manifest={manifest}
        is_printed={@prints_all or @printing == manifest.trip.number}
        on.print={print(manifest.trip.number)}
      />
    }
    if @manifests.is_empty() {
      <div class="empty">
        <p>"No truck has gone out yet. To send one, tick its jobs in the work orders."</p>
        <button on.click={state.show(:orders)}>"Go to Work orders"</button>
      </div>
    }
  </div>
}

data JobRow { slot: Int, place: Text, job: Text, materials: Text, fate: Text }
JobRow is fields.Fields

fn row_for(it: Tracked) -> JobRow {
  named = it.cargo.item.job
  JobRow {
    slot: it.cargo.slot,
    place: "{named.line} {named.place()}",
    job: named.fault.job,
    materials: load_text(load_of([it.cargo.item])),
    fate: fate_text(it.fate),
  }
}

view TruckCard(manifest: Manifest, is_printed: Bool, on.print) {
  live name = manifest.trip.name()
  live columns = [
    data_table.column("place", "Pole", width: 170, cell_class: "wrap"),
    data_table.column("job", "Job", width: 150),
    data_table.column("materials", "Materials", sortable: false, width: 145),
    data_table.column("fate", "Now"),
    data_table.actions_column("Take off", width: 110),
  ]
  live table =
    data_table.table(manifest.jobs.map(row_for), row => "{row.slot}", @columns, is_paged: false)

  <section class="panel truck" class.screen-only={not is_printed} aria-label={@name}>
    <header class="row">
      <hgroup>
        <h2>{@name}</h2>
        <p>"Left {stamp_text(manifest.trip.left)} · {load_text(manifest.load_as_sent())}"</p>
      </hgroup>
      <div class="row end screen-only">
        <button
          class="small ghost"
          aria-label="Copy as a text: {@name}"
          on.click={clipboard.copy_text(manifest.text())}
        >
          <Icon name={icons.message_square_text}/>"Copy as a text"
        </button>
        <button class="small ghost" aria-label="Print {@name}" on.click={on.print()}>
          <Icon name={icons.printer}/>"Print"
        </button>
        <button class="small ghost" aria-label="Delete {@name}" on.click={delete(manifest.trip)}>
          <Icon name={icons.trash_2}/>"Delete"
        </button>
      </div>
    </header>
    <data_table.Table table={@table} label="Jobs on {@name}">
      view cell(row, field) {
        it = manifest.jobs.get(row.slot) else return
        match field {
          "place" => <strong>{row.place}</strong>
          "fate" => <FateBadge tracked={it}/>
          "actions" => if can_be_taken_off(it) { <TakeOffMenu cargo={it.cargo}/> }
          else => "{@table.cell_text(row, field)}"
        }
      }
    </data_table.Table>
  </section>
}

pub view FateBadge(tracked: Tracked) {
  <span
    class="badge"
    class.primary={tracked.fate == :out}
    class.success={tracked.fate is :used(_)}
    class.warning={tracked.fate == :spare}
  >
    {fate_text(tracked.fate)}
  </span>
}

view TakeOffMenu(cargo: Cargo) {
  <menus.Menu
    class="small screen-only"
    aria-label="Take off truck {cargo.trip.number}: {job_text(cargo.item)}"
  >
    view label() { "Take off" }
    for whereabouts in Whereabouts.all {
      <menus.MenuItem on.click={announce("Noted.", () => state.take_off(cargo, whereabouts))}>
        {whereabouts.label}
      </menus.MenuItem>
    }
  </menus.Menu>
}
