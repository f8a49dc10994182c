import test_tabs { css }
import ./exploring { every_rest }
import ./gullies
import ./reading { open_gully, play, text_of }
import ./rules/ferns { is_home }
import ./rules/gully { Gully }
import ./rules/pose { Part }
import ./rules/scene { Scene, place }
import ./rules/search { Search }

with test_tabs

test "when it looks home, the caption names the foot that has nothing under it" {
  set_time_limit(120s)
  tab = open_gully(6)
  play(tab, "w s a s a z x x z z z x")
  expect text_of(tab, ".commentary") == "Nearly home, but the front foot has nothing under it."
  play(tab, "h")
  expect text_of(tab, ".commentary").ends_with("away.") and tab.count(css("button.hinted")) == 1
}

test "a foot that's in the air far from the ferns leaves the opening advice" {
  tab = open_gully(12)
  play(tab, "q s x s")
  expect text_of(tab, ".commentary") == "Three boulders, and everything that you've learned."
}

test "wherever boulders under its feet would make it home, the caption names those feet" {
  set_time_limit(300s)
  index = each(0..gullies.all.size)
  gully = gullies.all[index]
  var tried = Set<(List<Part>, Bool)>()
  for (keys, rest) in every_rest(gully) {
    feet = feet_to_prop(rest.scene, gully)
    if feet.is_empty() { continue }

    // The page is slow to play, so of the leans that are alike, it's taken to just the nearest.
    is_stuck = Search(rest.scene, gully.course.ferns).finish() == :dead_end
    is_leaning = rest.lean is not none
    if is_leaning and not tried.add((feet, is_stuck)) { continue }
    tab = open_gully(index + 1)
    tab.set_frame_rate(10)
    play(tab, "r {keys}")
    caption = text_of(tab, ".commentary")

    // It replaces only the opening advice.
    if is_stuck {
      expect caption.starts_with("It's stuck!")
    } else if is_leaning {
      expect caption.starts_with("Its weight is past the edge")
    } else {
      expect caption.contains("nothing under")
      expect caption.contains("hind foot") == feet.has(:hind_leg)
      expect caption.contains("front foot") == feet.has(:front_leg)
    }

    tab.close()
  }
}

// The feet that are in the air, if it would be home with a boulder under each of them.
fn feet_to_prop(scene: Scene, gully: Gully) -> List<Part> {
  (ground, animal) = (scene.ground, scene.animal)
  feet = [Part.hind_leg, :front_leg].filter(leg => not ground.is_solid(animal.tip(leg).below()))
  props = feet.map(leg => animal.tip(leg).below())
  propped = place(ground.with_boulders(ground.boulders + props), animal) else return []
  if is_home(propped, gully.course.ferns) { feet } else { [] }
}
