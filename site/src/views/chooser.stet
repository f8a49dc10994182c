// The list of gullies, with the player's best and unfinished attempt in each.
import icons { Icon }
import storage
import ./dinosaur { Dinosaur }
import ./fronds { Fronds }
import ./landscape { Boulder, Ferns }
import ./popup { Popup }
import ../attempts
import ../drawing/crags { Crags }
import ../drawing/film { Shot }
import ../game
import ../gullies
import ../records
import ../rules/gully { Gully }

pub view Chooser(on.close) {
  var counts = count_wriggles()
  live other_tabs = storage.watch(attempts.prefix, on.outside_change: @counts = count_wriggles())

  <Popup title="Choose a gully" on.close={on.close()}>
    <p id="total">
      <Icon name={icons.leaf}/>"{records.fronds_earned} of {3 * gullies.all.size} fronds"
    </p>
    <ol>
      for index, gully in gullies.all key index {
        <li>
          <button
            class="plain"
            aria-current={index == game.gully_index}
            autofocus={index == game.gully_index}
            on.click={
              game.open(index)
              on.close()
            }
          >
            <Thumbnail gully={gully}/>
            <strong>"{index + 1}. {gully.name}"</strong>
            <span class="standing">
              <small>{standing(gully)}</small>
              <Fronds earned={records.fronds_for(gully)}/>
            </span>
            if @counts[index] > 0 {
              <small class="attempt">"{@counts[index].with_noun("wriggle", "wriggles")} in"</small>
            }
          </button>
        </li>
      }
    </ol>
  </Popup>
}

fn count_wriggles() -> List<Int> {
  List.filled_by(gullies.all.size, index => game.wriggles_in(index))
}

fn standing(gully: Gully) -> Text {
  best = records.fewest(gully) else return "Par {gully.par()}"
  "Par {gully.par()}, best {best}"
}

view Thumbnail(gully: Gully) {
  ground = gully.start.scene.ground
  shot = Shot(gully.start)

  <svg class="thumbnail" viewBox="-1 -1 {ground.width + 2} {ground.height + 1}" aria-hidden="true">
    <path class="land" d={Crags(ground).mass}/>
    <Ferns cell={gully.ferns}/>
    for i, boulder in shot.boulders key i { <Boulder middle={boulder}/> }
    <Dinosaur figure={shot.figure} mood={:startled}/>
  </svg>
}
