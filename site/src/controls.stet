// The hour, the sliders that aim the ball, and the buttons that roll it and catch it.
import ./game
import ./rules/ball { Aim }
import ./rules/forecast { Forecast }
import ./rules/reading { rolls_in_a_day }
import ./symbols { titles_of }

pub view Controls() {
  live rolls_left = rolls_in_a_day - game.reading.rolls_done

  <section class="controls" aria-label="Controls">
    <h2>
      {hour_name(game.reading.hour())}" "
      <small>"{@rolls_left.with_noun("roll", "rolls")} left"</small>
    </h2>
    // A control that's `disabled` loses the focus. So these only say that they are, and it's the
    // game that refuses them.
    <fieldset>
      <label>
        "Place"
        <input
          type="range"
          min="0"
          max="359"
          aria-disabled={not game.can_roll}
          value={game.aim.place}
          on.input={game.set_aim(Aim { ..game.aim, place: value })}
        />
      </label>
      <Figure number={game.aim.place}/>
      <label>
        "Turn"
        <input
          type="range"
          min="-85"
          max="85"
          aria-disabled={not game.can_roll}
          value={game.aim.turn}
          on.input={game.set_aim(Aim { ..game.aim, turn: value })}
        />
      </label>
      <Figure number={game.aim.turn}/>
      <label>
        "Push"
        <input
          type="range"
          min="1"
          max="100"
          aria-disabled={not game.can_roll}
          value={game.aim.push}
          on.input={game.set_aim(Aim { ..game.aim, push: value })}
        />
      </label>
      <Figure number={game.aim.push}/>
    </fieldset>
    <button
      class="primary"
      aria-disabled={not game.can_roll}
      on.keydown={if event.repeat and event.key == "Enter" { event.prevent_default() }}
      on.click={press_roll(event)}
    >
      "Roll"
    </button>
    <button
      class="catch"
      aria-disabled={not game.reading.is_rolling()}
      on.click={game.catch_ball()}
    >
      "Catch"
    </button>
    <p class="foreseen" role="status">
      if game.foreseen is some(forecast) {
        {summary(forecast)}
        if forecast.sheet.slip() is some(slip) {
          " "
          <strong>
            "Out of turn: the {slip.early.title} would come before the {slip.due.title}."
          </strong>
        }
      }
    </p>
  </section>
}

// A dialog can close over Roll, where the second half of a slow double tap would spend a roll. So
// Roll takes no tap or click while this is running.
pub action hold_up_roll_button() {
  restart if running

  await sleep(1s)
}

fn press_roll(event: PointerEvent) {
  is_by_key = event.click_count == 0
  if is_by_key or not hold_up_roll_button.running { game.roll() }
}

// A screen reader gets this from the slider itself.
view Figure(number: Int) {
  <span class="figure" aria-hidden="true">"{number}"</span>
}

fn summary(forecast: Forecast) -> Text {
  span = if forecast.is_whole { "the whole roll" } else { "{game.visit.foresight} seconds ahead" }
  "The crystal sees {span}, with {titles_of(forecast.singes)} singed."
}

fn hour_name(hour: Int) -> Text {
  if hour < 12 { "{hour} a.m." } else if hour == 12 { "Noon" } else { "{hour - 12} p.m." }
}

expect [11, 12, 13].map(hour_name) == ["11 a.m.", "Noon", "1 p.m."]
