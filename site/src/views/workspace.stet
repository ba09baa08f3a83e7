// The tabs, and the buttons beside them.
import widgets/tabs
import ../state { Screen }
import ./lines_tab { LinesTab }
import ./orders_tab { OrdersTab }
import ./pole_lists_tab { PoleListsTab }
import ./shorthand_tab { ShorthandTab }
import ./texts_tab { TextsTab }
import ./toolbar { Toolbar }
import ./trucks_tab { TrucksTab }

pub view Workspace() {
  <div class="stack">
    <div class="bar screen-only">
      <tabs.Tabs
        id="screens"
        aria-label="Screens"
        items={Screen.all}
        selected={state.screen}
        on.select={state.show(value)}
      >
        view label(screen) { {screen.label} }
      </tabs.Tabs>
      <Toolbar/>
    </div>
    <tabs.Panel id="screens">
      match state.screen {
        :lines => <LinesTab/>
        :orders => <OrdersTab/>
        :trucks => <TrucksTab/>
        :texts => <TextsTab/>
        :pole_lists => <PoleListsTab/>
        :shorthand => <ShorthandTab/>
      }
    </tabs.Panel>
  </div>
}
