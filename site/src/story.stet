// April's account of the year that has ended.
import icons { Icon }
import ./game
import ./rules/forest
import ./rules/wood { Generation }
import ./words

pub view Story(outcome: Generation) {
  live trees = forest.record(game.wood)
  live fallen = @trees.filter(it => it.fell == game.wood.year)
  live seedlings = @trees.filter(it => it.origin is :sprouted(year, _) and year == game.wood.year)

  <div class="story">
    if outcome.is_wild {
      <p class="wild"><Icon name={icons.sparkles}/>"A wild year! The forest alone fed her."</p>
    }
    <p class="lead">
      "{game.wood.squirrel()} ate {game.wood.meals().with_noun("meal", "meals")}, and has "
      "{outcome.kits.with_noun("kit", "kits")}."
    </p>
    <h3>"The gale"</h3>
    <p class="fell">{words.falls(@fallen.map(it => it.name))}</p>
    <h3>"New trees"</h3>
    if @seedlings.is_empty() { <p>"No nut was left in the ground to sprout."</p> }
    <ul>
      for i, tree in @seedlings key i {
        :sprouted(_, parent) = tree.origin else continue
        <li><b>{tree.name}</b>", from {words.parent(parent)}"</li>
      }
    </ul>
  </div>
}
