// The sky, the rock and the ferns.
import ../drawing/crags { Crags }
import ../drawing/point { Point }
import ../rules/ferns { reach }
import ../rules/grid { Cell }
import ../rules/ground { Ground }

// It's drawn for a gully that's 24 by 14, and scaled to cover any other.
pub view Sky(width: Int, height: Int) {
  <linearGradient id="sky" gradientUnits="userSpaceOnUse" x1="0" y1="-3" x2="0" y2="10">
    <stop offset="0" class="zenith"/>
    <stop offset=".55" class="haze"/>
    <stop offset="1" class="horizon"/>
  </linearGradient>
  <g transform="scale({max(F64(width) / 24.0, F64(height) / 15.0)})">
    <rect x="-60" y="-60" width="150" height="120" fill="url(#sky)"/>
    <circle class="sun" cx="14.5" cy="4.6" r="2.6" opacity=".35"/>
    <circle class="sun" cx="14.5" cy="4.6" r="1.6"/>
    <path class="cloud" d="M2 .4h4M3.4-.1h1.8M10 1.9h3M11.4 2.4h3.2M18.6 1.3h3.6M19.4 .8h1.4"/>
    <path class="pterosaurs" d="M16 .9q.4-.4.8 0q.3-.5.8-.4M17.2 2.3q.25-.25.5 0q.2-.3.5-.25"/>
    <path class="far" d="M-9 8L1 6.4L4 7.2L8 6L12 7.6L16 7L19 4.2l.6.25l.7-.3L24 7.4L33 8V40H-9Z"/>
    <path
      class="near"
      d="M-9 10H2l.7-1.6h4L7.6 10l3 .5l.6-1.3h2.6l.8 1.6l3.4-.2l.8-2.2h3.4L23 10H33V40H-9Z"
    />
  </g>
  <pattern id="squares" width="1" height="1" patternUnits="userSpaceOnUse">
    <path class="grid" d="M0 1V0H1"/>
  </pattern>
  <rect width={width} height={height} fill="url(#squares)"/>
}

pub view Rock(ground: Ground) {
  live crags = Crags(ground)

  <Strata/>
  <clipPath id="rock"><path d={@crags.mass}/></clipPath>
  <path class="rock" d={@crags.mass} fill="url(#strata)"/>
  <g clip-path="url(#rock)">
    <path class="shade" d={@crags.faces}/>
    <path class="sunlit" d={@crags.ledges}/>
    <path class="rock-edge" d={@crags.faces}/>
  </g>
}

// Layers of sandstone, with cracks, pebbles and an ammonite.
view Strata() {
  <pattern id="strata" width="14" height="7" patternUnits="userSpaceOnUse">
    <rect width="14" height="7" fill="#b8633f"/>
    <path fill="#c9794c" d="M0 .5Q3.5.1 7 .5T14 .5V1.7Q10.5 1.4 7 1.7T0 1.7Z"/>
    <path fill="#a5533a" d="M0 2.7Q3.5 3.1 7 2.7T14 2.7V3.5Q10.5 3.8 7 3.5T0 3.5Z"/>
    <path fill="#d58d5c" d="M0 4.5Q3.5 4.2 7 4.5T14 4.5V4.85Q10.5 5.05 7 4.85T0 4.85Z"/>
    <path fill="#ad5a3c" d="M0 5.8Q3.5 6.1 7 5.8T14 5.8V6.5Q10.5 6.4 7 6.5T0 6.5Z"/>
    <path
      class="crack"
      d="M1.5 1.9l.3.4l-.2.4l.3.3M5.2 5l-.2.5l.3.4M9.4.7l.3.5l-.1.5M9.7 1.2l.4.1M12.4 3.7l-.3.4l.2.5"
    />
    <path
      class="pebbles"
      d="M4.3 1.1h.15M4.8 1.25h0M7.6 3.1h.2M11 5.4h.1M11.4 5.3h0M1 5.3h.15M12.8 1h.1M8 6.2h0"
    />
    <path
      class="fossil"
      d="M3.3 3.2a.07.07 0 0 1 .14 0a.14.14 0 0 1-.28 0a.22.22 0 0 1 .44 0a.31.31 0 0 1-.62 0"
    />
  </pattern>
}

pub view Boulder(middle: Point) {
  <g class="boulder" transform="translate({middle.svg()})">
    // It turns as far as a wheel of its size would.
    <g transform="rotate({middle.x * 115.0})">
      <path class="stone" d="M-.47-.12L-.3-.39L.06-.48L.38-.3L.48.05L.33.37L-.04.48L-.38.31Z"/>
      <path class="facet" d="M-.3-.08L-.18-.27L.06-.32L0-.06Z"/>
      <path class="crack" d="M.3.05L.12.14L.06.32"/>
    </g>
  </g>
}

// The moss marks the ground on which a foot counts as being beside the ferns.
pub view Moss(ground: Ground, ferns: Cell) {
  for x in ferns.x - reach..=ferns.x + reach {
    cell = Cell(x, ferns.y)
    if ground.is_rock(cell.below()) and not ground.is_rock(cell) {
      <path
        class="moss"
        transform="translate({x} {ferns.y + 1})"
        d="M0-.03H1V.18q-.12.22-.3.04q-.2.26-.4 0q-.18.16-.3-.04Z"
      />
    }
  }
}

// Each frond's angle and size.
const fronds = [(-58.0, 0.62), (54.0, 0.66), (-30.0, 0.88), (27.0, 0.92), (-3.0, 1.05)]

pub view Ferns(cell: Cell) {
  <g class="ferns" transform="translate({(Point.at(cell) + Point(0.5, 1.0)).svg()})">
    for i, (degrees, size) in fronds key i {
      <g transform="rotate({degrees}) scale({if degrees < 0.0 { -size } else { size }} {size})">
        <Frond/>
      </g>
    }
  </g>
}

view Frond() {
  <g class="frond">
    for pair in 0..10 {
      along = 0.2 + 0.085 * F64(pair)
      stem = Point(0.5 * along * along, -2.3 * along)
      <path
        class="leaflets"
        transform="translate({stem.svg()}) rotate({24.0 * along}) scale({1.2 - along})"
        d="M0 0Q-.3.06-.5-.22Q-.15-.26 0 0Q.15-.26.5-.22Q.3.06 0 0Z"
      />
    }
    <path class="stem" d="M0 0Q0-1.15.5-2.3"/>
  </g>
}
