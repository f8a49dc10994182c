// What's drawn between two of a roll's frames, which the rules set up to three degrees apart.
import ../rules/animal { Animal }
import ../rules/ground { Ground }
import ../rules/tilt { Tilt, is_clear, whole }

const lift_step = whole / 20

// The small steps from one tilt to another, leaving out both ends, and any that would cut a corner.
// It rises before it turns and drops afterward, so that few of them do.
pub fn tilts_between(from: Tilt, to: Tilt, animal: Animal, ground: Ground) -> List<Tilt> {
  claim every tilt in result { is_clear(tilt, animal, ground) }

  top = max(from.lift, to.lift)
  turn = (to.degrees - from.degrees).abs()
  var tilts = List<Tilt>()
  for lift in from.lift + lift_step..=top by lift_step { tilts.push(Tilt { ..from, lift }) }
  for step in 1..turn {
    degrees = from.degrees + (to.degrees - from.degrees) * step / turn
    slide = from.slide + (to.slide - from.slide) * step / turn
    tilts.push(Tilt { ..from, degrees, slide, lift: top })
  }

  for drop in 0..top - to.lift by lift_step { tilts.push(Tilt { ..to, lift: top - drop }) }
  tilts.filter(tilt => tilt.fits(animal, ground))
}
