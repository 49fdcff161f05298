// How a finished reading went, and what to do next.
import icons { Icon }
import ./game
import ./menu
import ./rules/visit { Verdict }
import ./symbols { titles_of }

pub view Outcome() {
  live verdict = game.visit.judge(game.reading)
  live slip = game.reading.sheet.slip()

  <section class="outcome" aria-label="The outcome">
    // The heading takes any press that was meant for Roll. Space would scroll it out of sight.
    <h2 tabindex="-1" autofocus on.keydown={if event.key == " " { event.prevent_default() }}>
      if @slip is none { {heading(@verdict)} } else { "Told out of turn" }
      " "<small>"{@verdict.seals()} of 3 seals"</small>
    </h2>
    if @verdict.is_fulfilled {
      <SealList verdict={@verdict}/>
    } else if @slip is some(slip) {
      <p>"The {slip.early.title} came before the {slip.due.title}."</p>
    } else {
      <p>"The day ended with {titles_of(game.reading.sheet.missing())} still to singe."</p>
    }
    if game.visit.reply(@verdict) is some(reply) {
      <blockquote>"“{reply}” "<cite>{game.visit.caller}</cite></blockquote>
    }
    if not @verdict.is_fulfilled {
      <button class="primary" on.click={game.start_over()}>"Try again"</button>
    } else if game.next_visit is some(next) {
      <button class="primary" on.click={game.receive(next)}>"Next caller"</button>
    } else {
      <button class="primary" on.click={menu.open(:wishes)}>"Make a wish of your own"</button>
    }
  </section>
}

view SealList(verdict: Verdict) {
  live strays = game.reading.sheet.strays()

  <ul>
    <li><Seal is_earned={verdict.is_fulfilled}/>"Singed every chosen symbol"</li>
    <li>
      <Seal is_earned={verdict.is_clean}/>
      if @strays.is_empty() { "Spared all the rest" } else { "Didn't spare {titles_of(@strays)}" }
    </li>
    <li>
      <Seal is_earned={verdict.is_swift}/>
      "Took {game.reading.rolls_done.with_noun("roll", "rolls")}, and par is {game.visit.par}"
    </li>
  </ul>
}

fn heading(verdict: Verdict) -> Str {
  match verdict.seals() {
    0 => "The sun has gone"
    3 => "A perfect reading"
    else => if verdict.is_clean { "A true reading" } else { "A mixed blessing" }
  }
}

pub view Seal(is_earned: Bool) {
  <span class="seal" class.earned={is_earned} aria-hidden="true"><Icon name={icons.sparkle}/></span>
}
