// The ankylosaur, drawn on its own grid, so that each part fills the squares that it has in the
// rules.
import ../drawing/figure { Figure }
import ../drawing/point { Point, line_through, rounded }

pub type Mood = puzzled | startled | content

const tail_root = Point(-1.0, 0.0)
const hip = Point(0.0, 1.0)
const shoulder = Point(3.0, 1.0)

pub view Dinosaur(figure: Figure, mood: Mood) {
  <g class="dinosaur mood-{mood.name}" transform={figure.transform()}>
    <Tail middle={figure.mid_tail} club={figure.club}/>
    <Neck head={figure.head}/>
    <Belly/>
    <Leg joint={hip} foot={figure.hind_foot}/>
    <Leg joint={shoulder} foot={figure.front_foot}/>
    <Shell/>
    <Head middle={figure.head} mood={mood}/>
  </g>
}

view Tail(middle: Point, club: Point) {
  joints = rounded(rounded([Point(0.0, 0.0), tail_root, middle, club]))

  <Taper class="limb-edge" joints={joints} width={0.98}/>
  <Taper class="limb" joints={joints} width={0.85}/>
  for i in [5, 7, 9, 11] {
    <circle class="stud" cx={joints[i].x} cy={joints[i].y} r={0.2 - 0.01 * F64(i)}/>
  }
  <g class="club" transform="translate({club.svg()})">
    <g transform="rotate({(club - middle).degrees()})">
      <path class="horn" d="M-.47-.47L0-.3L.47-.47L.3 0L.47.47L0 .3L-.47.47L-.3 0Z"/>
      <path class="bone" d="M-.44 0C-.62-.6.4-.62.42-.2Q.56 0 .42.2C.4.62-.62.6-.44 0Z"/>
      <path class="crease" d="M-.42 0H.26M.44-.16Q.1 0 .44.16"/>
      <path class="shine" d="M-.25-.22Q-.1-.35.1-.3"/>
    </g>
  </g>
}

// A line that gets thinner from one joint to the next.
view Taper(joints: [Point], width: F64, ...g) {
  <g ...>
    for i in 0..joints.size - 1 {
      <path d={line_through(joints[i..i + 2])} stroke-width={width - 0.035 * F64(i)}/>
    }
  </g>
}

view Neck(head: Point) {
  curve = "M3 .1Q4 0 {head.toward(Point(4.0, 0.0), 0.25).svg()}"

  <path class="limb-edge" d={curve} stroke-width=".74"/>
  <path class="limb" d={curve} stroke-width=".61"/>
}

view Head(middle: Point, mood: Mood) {
  <g class="head" transform="translate({middle.svg()})">
    <path class="horn" d="M-.42-.1L-.66-.48L-.16-.4ZM-.42.08L-.62.46L-.16.38Z"/>
    <path class="jaw" d="M-.3.15H.46Q.5.48.2.47H.05Q-.3.46-.3.15Z"/>
    <path
      class="skin"
      d="M-.5 0Q-.5-.48-.05-.48Q.3-.48.44-.36Q.54-.2.49.2Q.2.28-.05.2Q-.15.42-.3.36Q-.5.26-.5 0Z"
    />
    <circle class="ink" cx=".35" cy="-.04" r=".035"/>
    <circle class="blush" cx="-.25" cy=".13" r=".1"/>
    if mood == :content {
      <path class="crease" d="M-.17-.1Q-.03-.3.11-.1"/>
    } else {
      <g class="eye">
        <circle class="white" cx="-.03" cy="-.15" r={if mood == :startled { 0.22 } else { 0.18 }}/>
        <circle class="ink" cx=".01" cy="-.15" r={if mood == :startled { 0.05 } else { 0.095 }}/>
      </g>
    }
  </g>
}

// The leg is drawn from its foot back to the body.
view Leg(joint: Point, foot: Point) {
  <g class="foot" transform="translate({foot.svg()})">
    <g transform="rotate({(foot - joint).degrees() - 90.0})">
      <path
        class="skin"
        d="M-.47-1.1A.47.5 0 0 1 .47-1.1Q.47-.6.34-.1Q.48.2.46.46H-.42Q-.44.2-.34-.1Q-.47-.6-.47-1.1Z"
      />
      <path class="horn" d="M-.27.46a.12.17 0 0 1 .24 0a.12.17 0 0 1 .24 0a.12.17 0 0 1 .24 0Z"/>
      <path class="wrinkle" d="M-.18-.3Q0-.22.18-.3M-.14-.12Q0-.06.14-.12"/>
    </g>
  </g>
}

view Belly() {
  <path class="skin" d="M-.47-.2V.7Q-.4 1.46 1.5 1.46Q3.4 1.46 3.47.7V-.2Z"/>
  <path class="jaw" d="M.1 1.2Q1.5.5 2.9 1.2Q2.4 1.46 1.5 1.46Q.6 1.46.1 1.2Z"/>
  <path class="wrinkle" d="M.9.95V1.4M1.3.88V1.44M1.7.88V1.44M2.1.95V1.4"/>
}

// Each spike's x, y and angle. Their points reach the edges and corners of the trunk's squares.
const spikes = [
  (-0.2, -0.62, -52.0), (-0.02, -1.04, -42.0), (0.62, -1.04, -14.0), (1.2, -1.04, -4.0),
  (1.8, -1.04, 4.0), (2.38, -1.04, 14.0), (3.02, -1.04, 42.0), (3.2, -0.62, 52.0),
]

view Shell() {
  for i, (x, y, degrees) in spikes key i {
    length = if degrees.abs() == 42.0 { 0.6 } else { 0.45 }
    <path
      class="horn"
      transform="translate({x} {y}) rotate({degrees})"
      d="M-.28.3L0 {-length}L.28.3Z"
    />
  }
  <path class="shell" d="M-.47.4C-.55-.9.3-1.17 1.5-1.17C2.7-1.17 3.55-.9 3.47.4Q1.5.72-.47.4Z"/>
  <path
    class="band"
    d="M.3.46Q.2-.5.62-1.05M1.1.54Q1.05-.5 1.2-1.13M1.9.54Q1.95-.5 1.8-1.13M2.7.46Q2.8-.5 2.38-1.05"
  />
  for column in -2..=2 {
    across = F64(column)
    <ellipse
      class="plate"
      cx={1.5 + across * 0.66}
      cy={-0.76 + 0.05 * across * across}
      rx=".17"
      ry=".14"
    />
    <ellipse
      class="plate"
      cx={1.5 + across * 0.79}
      cy={-0.18 + 0.025 * across * across}
      rx=".23"
      ry=".19"
    />
    <path
      class="horn"
      transform="translate({1.5 + across * 0.79} {0.42 - 0.025 * across * across})"
      d="M-.24 0Q0-.16.24 0L-.08.42Z"
    />
  }
}
