// The slider that winds the drawings back, and plays the texts again in the order written.
import icons { Icon }
import ../rules/reading { Reading }
import ./glossed { Glossed }

const step_time = 2s

// `rewound` is how many of the latest messages are left out.
pub view ReplayBar(told: List<Reading>, edit rewound: Int) {
  var is_playing = false
  live step = told.size - @rewound

  task play {
    run while @is_playing

    while @rewound > 0 {
      await sleep(step_time)
      @rewound = max(@rewound - 1, 0)
    }

    @is_playing = false
  }

  fn toggle() {
    if not @is_playing and @rewound == 0 { @rewound = told.size - 1 }
    @is_playing = not @is_playing
  }

  fn go_to(count: Int) {
    @is_playing = false
    @rewound = told.size - count
  }

  <section
    class="panel replay screen-only"
    class.rewound={@rewound > 0}
    aria-label="Replay of the texts"
  >
    <div class="controls">
      <button on.click={toggle()}>
        if @is_playing {
          <Icon name={icons.pause}/> "Pause"
        } else {
          <Icon name={icons.play}/> "Replay"
        }
      </button>
      <input
        type="range"
        aria-label="Messages replayed"
        min="0"
        max={told.size}
        value={@step}
        on.input={go_to(value)}
      />
      <button class="ghost" disabled={@rewound == 0} on.click={go_to(told.size)}>
        "Back to now"
      </button>
    </div>
    <div class="caption">
      if told.get(@step - 1) is some(reading) {
        <p class="when">
          <strong>
            if @rewound == 0 { "Latest report" } else { "Looking back" }
          </strong>
          <small class="muted">" {reading.message.sender()}, {reading.written_text()}"</small>
        </p>
        <Glossed reading={reading}/>
      } else {
        <p class="when"><strong>"Before any report"</strong></p>
      }
    </div>
  </section>
}
