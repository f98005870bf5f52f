// The marks that stand on the map: numbers, doors, winding wheels and signs.
import ../drawing/labels { Number, Sign, Wheel }
import ../rules/doors { Kind }
import ../rules/grid
import ./ink { bed, ink, parchment }

pub view ChamberNumber(number: Number) {
  colors = bed(number.level)

  <g class="chamber-number" transform="translate({number.at.x} {number.at.y})">
    <circle
      r="15"
      fill={if number.is_hidden { colors.chamber } else { colors.dark }}
      stroke={colors.dark}
      stroke-width="2"
      stroke-dasharray={if number.is_hidden { "5 3" } else { "none" }}
    />
    <text
      y="6.5"
      font-size="19"
      font-weight="bold"
      fill={if number.is_hidden { colors.dark } else { "#fff" }}
    >
      "{number.number}"
    </text>
  </g>
}

// The kinds differ in shape and shade, and not in color, so that they survive any printer.
pub view DoorLeaf(kind: Kind, outline: Str) {
  <path
    d={outline}
    fill={if kind == :secret { ink } else { "#fff" }}
    stroke={ink}
    stroke-width="1.6"
  />
}

// A locked door has a keyhole, and a secret one has an S.
pub view DoorBadge(kind: Kind, is_hidden: Bool = false) {
  if kind == :plain { return }

  is_dark = kind == :locked and not is_hidden

  <circle
    r="7.5"
    fill={if is_dark { ink } else { "#fff" }}
    stroke={ink}
    stroke-width="1.4"
    stroke-dasharray={if is_hidden { "3 2.2" } else { "none" }}
  />
  if kind == :locked {
    <path
      d="M-1.1,0.4A2.7,2.7 0 1 1 1.1,0.4L2.3,4.8H-2.3Z"
      fill={if is_dark { "#fff" } else { ink }}
    />
  } else {
    <text y="4.5" font-size="13" font-weight="bold" text-anchor="middle" fill={ink}>"S"</text>
  }
}

pub view WindingWheel(wheel: Wheel) {
  <g class="shaft">
    <line
      x1={wheel.at.x}
      y1={wheel.at.y}
      x2={wheel.tag_at.x}
      y2={wheel.tag_at.y}
      stroke={ink}
      stroke-width="1.5"
    />
    <g class="wheel" transform="translate({wheel.at.x} {wheel.at.y})">
      <Spokes is_hidden={wheel.is_hidden}/>
    </g>
    <g transform="translate({wheel.tag_at.x} {wheel.tag_at.y})">
      <rect
        x="-35"
        y="-11"
        width="70"
        height="22"
        rx="3"
        fill={parchment}
        stroke={ink}
        stroke-width="1.5"
      />
      <text y="5" font-size="14" fill={ink}>
        if not wheel.letter.is_empty() {
          <tspan font-weight="bold" font-size="16">{wheel.letter}</tspan>
          " "
        }
        {wheel.levels}
      </text>
    </g>
  </g>
}

// A wheel that's beneath a higher floor has a dashed rim, like the walls round it.
pub view Spokes(is_hidden: Bool = false) {
  <g class="spokes" stroke={ink}>
    <circle
      r="15"
      fill="#e9b949"
      stroke-width="2.6"
      stroke-dasharray={if is_hidden { "5 3" } else { "none" }}
    />
    <circle r="11" fill={parchment} stroke-width="1.2"/>
    <path d="M-11,0H11M0,-11V11M-7.8,-7.8L7.8,7.8M-7.8,7.8L7.8,-7.8" stroke-width="1.5"/>
    <circle r="3" fill={ink}/>
  </g>
}

pub view EntranceSign(sign: Sign) {
  turn = [0, 90, 180, 270][Int(sign.side)]

  // On the south edge the words are turned back, or they'd be upside down.
  words_turn = if sign.side == :south { 180 } else { 0 }

  // If the words have moved, the arrow leans just far enough to stay under them.
  slack = sign.width() / 2.0 - 9.0
  tail = min(max(0.0, sign.shift - slack), sign.shift + slack)

  <g
    class="entrance"
    transform="translate({sign.at.x} {sign.at.y}) rotate({turn})"
    fill={bed(sign.level).dark}
  >
    <path d="M{tail - 7.0},-13h14L0,1Z" stroke={parchment} stroke-width="3" paint-order="stroke"/>
    <text
      transform="translate({sign.shift} -24) rotate({words_turn})"
      y="5"
      font-size="16"
      font-style="italic"
    >
      {sign.words}
    </text>
  </g>
}
