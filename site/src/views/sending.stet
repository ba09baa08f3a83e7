// Ticking jobs in the work orders, and sending them on a truck.
import icons { Icon }
import widgets/dialog
import widgets/toasts
import ../rules/dispatch { Refusal, items_to_send }
import ../rules/manifests { load_of }
import ../rules/named_jobs { NamedJob }
import ../rules/orders { Order, Sheet }
import ../rules/wording { load_text }
import ../state
import ./announcing { effect_on_load }

// This outlasts the tab, so that the clerk can look at the drawings while choosing.
var ticked = Set<NamedJob>()
live items = items_to_send(state.storm, @ticked.keys())
live sum = "{@items.size.with_noun("job", "jobs")} ticked: {load_text(load_of(@items))}"

// A job that's no longer to load loses its tick, or that would come back if the pole fell again.
task drop_stale_ticks {
  restart on state.entered

  @ticked = Set.of(@items.map(item => item.job))
}

fn tick(jobs: [NamedJob], is_ticked: Bool) {
  for job in jobs {
    if is_ticked { @ticked.add(job) } else { @ticked.swap_remove(job) }
  }
}

pub view JobTick(order: Order) {
  <label class="tick">
    if order.truck.is_empty() {
      <input
        type="checkbox"
        class="screen-only"
        aria-label="{order.job}: {order.named.line} {order.place}"
        checked={@ticked.has(order.named)}
        on.change={tick([order.named], checked)}
      />
    } else {
      <Icon name={icons.truck}/>
    }
    <strong>{order.place}</strong>
  </label>
}

pub view LineTick(sheet: Sheet) {
  live to_load = sheet.orders.filter(order => order.truck.is_empty()).map(order => order.named)

  if not @to_load.is_empty() {
    <label class="tick screen-only">
      <input
        type="checkbox"
        aria-label="Tick all on {sheet.name}"
        checked={@to_load.all(job => @ticked.has(job))}
        on.change={tick(@to_load, checked)}
      />
      "Tick all"
    </label>
  }
}

pub view SendBar() {
  var is_sending = false

  <div class="send-bar screen-only">
    <p role="status">
      if @items.is_empty() { "Tick the jobs that go on a truck." } else { {@sum} }
    </p>
    <button on.click={@is_sending = true}><Icon name={icons.truck}/>"Send a truck"</button>
  </div>
  if @is_sending {
    <dialog.AlertDialog aria-label="The next truck" on.close={@is_sending = false}>
      <SendForm on.done={@is_sending = false}/>
    </dialog.AlertDialog>
  }
}

view SendForm(on.done) {
  var crew = ""
  var left: Moment? = none
  var refusal: Refusal? = none

  fn send() {
    effect = effect_on_load(() => state.send_truck(@ticked.keys(), @crew, @left)) catch reason {
      @refusal = reason
      return
    }

    truck = state.entered.trucks.last() else panic("a truck was just sent")
    toasts.show("{truck.trip.name()} has {truck.items.size.with_noun("job", "jobs")}. {effect}")
    @ticked = Set()
    on.done()
  }

  <form on.submit={send()} on.input={@refusal = none}>
    <h2>"Send truck {state.entered.trucks_sent + 1}"</h2>
    <p class="sum">{@sum}</p>
    <label>"Crew" <input autofocus value={edit @crew}/></label>
    <label>
      "When it left"
      <input type="datetime-local" aria-label="When it left" value={edit @left}/>
      <small>"Leave this empty if it's leaving now."</small>
    </label>
    if @refusal is some(why) { <p class="alert danger" role="alert">{why.reason}</p> }
    <footer>
      <button type="button" on.click={on.done()}>"Cancel"</button>
      <button class="primary">"Send"</button>
    </footer>
  </form>
}
