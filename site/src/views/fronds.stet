import icons { Icon }

pub view Fronds(earned: Int) {
  <span class="fronds" role="img" aria-label="{earned} of 3 fronds">
    for place in 1..=3 { <Icon name={icons.leaf} class.earned={place <= earned}/> }
  </span>
}
