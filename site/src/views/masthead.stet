// The page's title, and the totals to load.
import icons { Icon }
import ../state

pub view Masthead() {
  live total = state.storm.work.total

  <header class="screen-only">
    <div class="inner">
      <div class="title">
        <h1>"Storm Texts to Repairs"</h1>
        <p>"Paste the crews' texts. See every pole, and what goes on the truck."</p>
      </div>
      <section aria-label="To load" class="load">
        <h2><Icon name={icons.truck}/>"To load"</h2>
        <dl>
          <div><dt>"Poles"</dt><dd>{@total.poles.with_commas()}</dd></div>
          <div><dt>"Crossarms"</dt><dd>{@total.crossarms.with_commas()}</dd></div>
          <div><dt>"Wire"</dt><dd>{@total.wire_meters.with_commas()}<small>" m"</small></dd></div>
        </dl>
      </section>
    </div>
  </header>
}
