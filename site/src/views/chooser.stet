// The list of gullies, with the player's best and unfinished attempt in each.
import icons { Icon }
import storage
import ./cards { Card, Cards }
import ./fronds { Fronds }
import ./popup { Popup }
import ../attempts
import ../game
import ../gullies
import ../maker
import ../records
import ../rules/gully { Gully }
import ../rules/layout { Layout }

pub view Chooser(on.close, on.make) {
  var counts = count_wriggles()
  live other_tabs = storage.watch(attempts.prefix, on.outside_change: @counts = count_wriggles())

  <Popup title="Choose a gully" on.close={on.close()}>
    <div class="top">
      <p id="total">
        <Icon name={icons.leaf}/>"{records.fronds_earned} of {3 * gullies.all.size} fronds"
      </p>
      <button class="primary" on.click={on.make()}>
        <Icon name={icons.pencil}/>"Make a gully"
      </button>
    </div>
    <Cards>
      for index, gully in gullies.all key index {
        <li>
          <Card
            layout={Layout.of(gully.course())}
            aria-current={index == game.gully_index}
            autofocus={index == game.gully_index}
            on.click={
              maker.close()
              game.open(gully)
              on.close()
            }
          >
            <strong>"{index + 1}. {gully.name}"</strong>
            <span class="standing">
              <small>{standing(gully)}</small>
              <Fronds earned={records.fronds_for(gully)}/>
            </span>
            if @counts[index] > 0 {
              <small class="attempt">"{@counts[index].with_noun("wriggle", "wriggles")} in"</small>
            }
          </Card>
        </li>
      }
    </Cards>
  </Popup>
}

fn count_wriggles() -> List<Int> { gullies.all.map(gully => game.wriggles_in(gully)) }

fn standing(gully: Gully) -> Text {
  best = records.fewest(gully) else return "Par {gully.par()}"
  "Par {gully.par()}, best {best}"
}
