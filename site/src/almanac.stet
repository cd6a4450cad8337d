// The calendar at the top of the page, and the ledger beside the picture.
import icons { Icon }
import ./game
import ./rules/calendar { Month }
import ./rules/pantry { tally }
import ./rules/spring { meals_for_a_kit }
import ./words

pub view Calendar() {
  <div class="calendar">
    <p>"Year {game.wood.year} · {game.wood.squirrel()}"</p>
    <ol aria-label="Visits">
      for month in Month.all {
        <li
          class={month.season.name}
          aria-current={if month == game.wood.month { some("step") } else { none }}
        >
          {month.label.first_bytes(3)}
        </li>
      }
    </ol>
  </div>
}

pub view Ledger() {
  live nuts = game.wood.nuts_of(game.wood.year)
  live counts = tally(@nuts)
  live picked = @nuts.count(nut => nut.is_picked())

  <section class="ledger panel">
    <h2>"This year’s nuts" <small>"{@nuts.size - @picked} given, {@picked} picked"</small></h2>
    <dl>
      <Fate name="carried" count={@counts.carried}/>
      <Fate name="buried" count={@counts.buried}/>
      <Fate name="eaten" count={@counts.eaten}/>
      <Fate name="stolen" count={@counts.stolen}/>
      <Fate name="sprouted" count={@counts.sprouted}/>
    </dl>
    <p class="twigs">"Mushrooms: {words.on_twigs(game.wood.twigs)}"</p>
    <Meals count={game.wood.meals()}/>
  </section>
}

view Fate(name: Literal, count: Int) {
  <div class={name} class.zero={count == 0}>
    <dt>{name}</dt>
    <dd key={count}>"{count}"</dd>
  </div>
}

// A pip for each meal, with a squirrel wherever that earns another kit.
view Meals(count: Int) {
  <div class="meals">
    <div aria-hidden="true">
      for meal in 1..=(meals_for_a_kit.last() else 0) {
        earns_a_kit = meals_for_a_kit.has(meal)
        <i class.had={meal <= count} class.kit={earns_a_kit}>
          if earns_a_kit { <Icon name={icons.squirrel}/> }
        </i>
      }
    </div>
    <p>{words.prospects(game.wood)}</p>
  </div>
}
