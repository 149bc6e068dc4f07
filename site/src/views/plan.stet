// The firing plan, which has the show's settings and a row for each of the current picture's
// rockets.
import fields
import icons { Icon }
import extra/data_table
import widgets/dialog
import ../rules/drawing { Ink }
import ../rules/grouping { highest_limit, lowest_limit }
import ../rules/rocket { Rocket }
import ../rules/settings { Countdown, Gap }
import ../rules/sharing { most_rockets, parse_rocket_count }
import ../state/draft
import ../state/inspector
import ../state/planner
import ../state/viewport
import ./icon_button { CloseButton }
import ./transport { seconds_text }

data Row { number: Int, color: Text, sparks: Int, burst: F64 }
Row is fields.Fields

fn row_for(rocket: Rocket, number: Int) -> Row {
  Row { number, color: rocket.ink.name, sparks: rocket.sparks.size, burst: rocket.cue.burst }
}

live rows =
  List.filled_by(planner.volley.rockets.size, i => row_for(planner.volley.rockets[i], i + 1))

live sparks = planner.volley.spark_count().with_noun("spark", "sparks")
live rockets = planner.volley.rockets.size.with_noun("rocket", "rockets")

pub view PlanButton() {
  <button class="ghost plan-button" aria-label="Firing plan" on.click={inspector.open()}>
    <Icon name={icons.sliders_horizontal}/>
    <span class="totals"><span>{@rockets}</span><small>{@sparks}</small></span>
  </button>
}

pub view Plan() {
  live side: dialog.Side = if viewport.is_tall { :bottom } else { :right }

  <dialog.Sheet side={@side} class="plan" aria-labelledby="plan-title" on.close={inspector.close()}>
    <header>
      <h2 id="plan-title">
        "Firing plan"
        if draft.strip.pictures.size > 1 {
          <small class="muted">" for picture {draft.strip.current + 1}"</small>
        }
      </h2>
      <CloseButton on.click={inspector.close()}/>
    </header>
    <p class="muted">
      "{@sparks} in {@rockets}. Each spark is aimed once, as its rocket bursts, "
      "and then left to gravity and drag."
    </p>
    <SettingsFields/>
    <RocketCountField/>
    <RocketTable/>
  </dialog.Sheet>
}

view SettingsFields() {
  <label>
    <span>"Up to {draft.settings.limit} sparks in a rocket"</span>
    <input
      id="limit"
      type="range"
      min={lowest_limit}
      max={highest_limit}
      step="10"
      value={draft.settings.limit}
      on.input={draft.set_limit(value)}
    />
  </label>
  <div class="setting">
    <span id="countdown-label">"Count down from"</span>
    <div class="segmented" role="group" aria-labelledby="countdown-label">
      for countdown in Countdown.all {
        <button
          aria-label="{countdown.seconds} seconds"
          aria-pressed={draft.settings.countdown == countdown}
          on.click={draft.set_countdown(countdown)}
        >
          "{countdown.seconds}"
        </button>
      }
    </div>
  </div>
  <div class="setting">
    <span id="gap-label">"Gap between pictures"</span>
    <div class="segmented" role="group" aria-labelledby="gap-label">
      for gap in Gap.all {
        <button
          aria-label="{gap.seconds} seconds"
          aria-pressed={draft.settings.gap == gap}
          on.click={draft.set_gap(gap)}
        >
          "{gap.seconds}"
        </button>
      }
    </div>
  </div>
}

view RocketCountField() {
  var typed = rocket_count_text()
  var is_refused = false
  live note = if @is_refused {
    "Use a whole number from 1 to {most_rockets}."
  } else {
    rocket_count_note()
  }

  task follow_setting {
    restart on draft.settings.rocket_count

    (@typed, @is_refused) = (rocket_count_text(), false)
  }

  action enter() {
    restart if running

    asked = parse_rocket_count(@typed)
    @is_refused = asked is none and not @typed.is_blank()
    if not @is_refused { draft.set_rocket_count(asked) }
    @typed = rocket_count_text()

    // On a phone, the note may be below the edge of the plan.
    await next_draw()
    if @note != "" { Window.scroll_into_view("rocket-count-note") }
  }

  <div class="rocket-count">
    <div class="setting">
      <label for="rocket-count">"Rockets for each picture"</label>
      <input
        id="rocket-count"
        inputmode="numeric"
        autocomplete="off"
        placeholder="Auto"
        aria-describedby="rocket-count-note"
        value={edit @typed}
        on.input={@is_refused = false}
        on.change={enter()}
      />
    </div>
    <small
      id="rocket-count-note"
      role="status"
      class={if @is_refused { "danger" } else { "muted" }}
    >
      {@note}
    </small>
  </div>
}

fn rocket_count_text() -> Text { draft.settings.rocket_count.map(asked => "{asked}") else "" }

// Says why the current picture doesn't have the number of rockets that was asked for.
fn rocket_count_note() -> Text {
  asked = draft.settings.rocket_count else return ""
  planned = planner.volley.rockets.size
  if planned > asked {
    limit = draft.settings.limit
    "This picture takes {@rockets}, since each carries nearby sparks of one color, up to {limit}."
  } else if 0 < planned < asked {
    "This picture has only {@sparks}, so it takes {@rockets}."
  } else {
    ""
  }
}

view RocketTable() {
  live columns = [
    data_table.column("number", "No.", width: 56),
    data_table.column("color", "Color", width: 80),
    data_table.column("sparks", "Sparks", width: 88, numeric: true),
    data_table.column("burst", "Bursts", width: 84, numeric: true),
  ]

  live table = data_table.table(@rows, row => "{row.number}", @columns, is_paged: false)

  <data_table.Table
    table={@table}
    label="Rockets"
    empty="Draw something, and its rockets appear here."
    cards={false}
    class="rocket-table"
    on.pointerleave={if not event.touch { inspector.pick(none) }}
  >
    view row(index, row) {
      <data_table.TableRow
        table={@table}
        index={index}
        row={row}
        cell={Cell}
        tabindex="0"
        on.pointerenter={inspector.pick(row.record.number)}
        on.focus={inspector.pick(row.record.number)}
        on.blur={if inspector.picked == row.record.number { inspector.pick(none) }}
      />
    }
  </data_table.Table>
}

view Cell(row: Row, field: Text) {
  match field {
    "number" => "{row.number}"
    "sparks" => "{row.sparks}"
    "burst" => "{seconds_text(row.burst)}"
    else => if Ink.from_name(row.color) is some(ink) {
      <span style.color={ink.color}>{ink.label}</span>
    }
  }
}
