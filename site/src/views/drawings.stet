// Flowers, drawn from their shapes and colors so that a new one in the catalog needs no picture.
import ../rules/flowers { Flower }

pub view Sprig(flower: Flower) {
  <svg class="sprig" viewBox="-26 -34 52 68" aria-hidden="true">
    <path class="stem" d="M0 0 Q2 18 -1 33"/>
    <path class="leaf" d="M0 31 Q5 18 17 20 Q13 31 0 31"/>
    <Blossom flower={flower}/>
  </svg>
}

pub view NamedSprig(flower: Flower) {
  <span class="named"><Sprig flower={flower}/>{flower.name}</span>
}

// Each stem's angle and length, from the back of the bunch to the front.
const bunch: List<(Int, Int)> = [
  (-8, 182), (11, 178), (-26, 166), (28, 162), (1, 150), (-42, 132), (44, 130), (-17, 138),
  (18, 134), (-30, 108), (33, 104), (-3, 112), (-52, 82), (54, 80), (14, 82), (-16, 76),
]

// A tied bunch of these flowers, in turn.
pub view Bouquet(flowers: [Flower]) {
  if flowers.is_empty() { return }

  <svg class="bouquet" viewBox="-130 -222 260 282" aria-hidden="true">
    for at, (angle, length) in bunch key at {
      <path class="stem" d="M0 0 V{44 + at % 3 * 4}" transform="rotate({angle / 3})"/>
      <g transform="rotate({angle})">
        <path class="stem" d="M0 0 V{-length}"/>
        <path
          class="leaf"
          d="M0 0 Q2 -22 20 -32 Q20 -10 0 0"
          transform="translate(0 {-length / 2}) scale({if angle < 0 { -1 } else { 1 }} 1)"
        />
      </g>
    }
    for at, (angle, length) in bunch key at {
      <g transform="rotate({angle}) translate(0 {-length})">
        <Blossom flower={flowers[at % flowers.size]}/>
      </g>
    }
    <path
      class="ribbon"
      d="M0 0 C-34 -22 -38 16 0 0 C34 -22 38 16 0 0 Q-8 18 -24 30 M0 0 Q10 16 22 34"
    />
  </svg>
}

view Blossom(flower: Flower) {
  <g class="blossom" fill={flower.color.paint}>
    match flower.shape {
      :daisy => {
        <Petals count={12} reach={21} width={4}/>
        <circle class="eye" r="6"/>
      }
      :pompon => {
        <Petals count={15} reach={21} width={5}/>
        <Petals count={12} reach={15} width={4}/>
        <Petals count={8} reach={9} width={3}/>
        <circle r="2.5"/>
      }
      :cup => {
        <Petals count={5} reach={20} width={13}/>
        <Petals count={3} reach={13} width={10}/>
        <circle r="7"/>
        <path d="M-4 2 A4.5 4.5 0 1 1 3 3 A2.5 2.5 0 1 1 1 -1"/>
      }
      :spike => <Spike/>
      :umbel => <Umbel/>
      :leaf => <Foliage/>
    }
  </g>
}

view Petals(count: Int, reach: Int, width: Int) {
  for petal in 0..count {
    <ellipse
      cy={-(reach + 1) / 2}
      rx={width}
      ry={reach / 2}
      transform="rotate({petal * 360 / count + reach})"
    />
  }
}

view Spike() {
  <path class="stem" d="M0 0 V-28"/>
  for floret in 0..13 {
    side = if floret % 2 == 0 { 1 } else { -1 }
    <circle cx={side * (floret + 2) / 3} cy={floret * 7 / 2 - 30} r={2 + floret / 3}/>
  }
}

view Umbel() {
  for ray in -3..=3 {
    <g transform="translate(0 10) rotate({ray * 17})">
      <path class="stem" d="M0 0 V-22"/>
      <circle cy="-25" r="4.5"/>
      <circle cx="-2" cy="-19" r="3.5"/>
      <circle cx="2" cy="-14" r="3"/>
    </g>
  }
}

view Foliage() {
  <path class="stem" d="M0 14 V-28"/>
  for pair in 0..4 {
    <path
      d="M0 0 Q3 -16 19 -14 Q17 2 0 0 Q-3 -16 -19 -14 Q-17 2 0 0"
      transform="translate(0 {pair * 13 - 24}) scale({0.5 + F64(pair) / 6.0})"
    />
  }
}
