// The doors, keys, chests and walls, the slime and the rosette. Each is drawn at the origin.
import ../rules/keys { Emblem }

pub table color_of(emblem: Emblem) -> Literal {
  :heart => "#ff7185"
  :sun   => "#ffd04a"
  :moon  => "#7cc8ff"
  :star  => "#d9a1ff"
}

// Each emblem has a shape too, for those who can't tell the colors apart.
table outline_of(emblem: Emblem) -> Str {
  :heart => "M0 7C-12-1-6-11 0-4 6-11 12-1 0 7z"
  :sun   => "M0-8l2.3 2.4h3.4v3.3L8 0 5.7 2.3v3.4H2.3L0 8l-2.3-2.3h-3.4V2.3L-8 0l2.3-2.3v-3.3h3.4z"
  :moon  => "M2-7.5A7.6 7.6 0 1 0 7.5 3 6.2 6.2 0 0 1 2-7.5z"
  :star  => "M0-8.5l2.5 5.3 5.8.7-4.3 4 1.2 5.8L0 4.4l-5.2 2.9L-4 1.5l-4.3-4 5.8-.7z"
}

pub view Key(emblem: Emblem) {
  <path class="key-edge" d="M0-2v17h6m-6-5h5"/>
  <path class="key-stem" d="M0-2v17h6m-6-5h5" stroke={color_of(emblem)}/>
  <path
    class="outlined"
    transform="translate(0 -7)"
    d={outline_of(emblem)}
    fill={color_of(emblem)}
  />
}

// A door in a floor lies flat, as a trapdoor.
pub view Door(emblem: Emblem, is_flat: Bool = false, is_open: Bool = false) {
  <g class.open={is_open}>
    <g class.flat={is_flat}>
      <g class="bars">
        <rect x="-8" y="-22" width="16" height="44" rx="2" fill="#17121cb0"/>
        <path
          d="M-7-22v44M0-22v44M7-22v44M-8-21H8M-8 21H8M-8-14H8M-8 14H8"
          stroke={color_of(emblem)}
          stroke-width="2.4"
        />
      </g>
    </g>
    <g class="padlock">
      <circle r="11" fill="#17121c" stroke={color_of(emblem)} stroke-width="2"/>
      <path transform="scale(0.9)" d={outline_of(emblem)} fill={color_of(emblem)}/>
    </g>
  </g>
}

// Fresh brickwork. Its courses lie level in a floor too, so it isn't turned as a door is.
pub view Wall(is_flat: Bool = false) {
  if is_flat {
    <rect class="brickwork" x="-24" y="-13" width="48" height="26"/>
    <path
      class="joints"
      d="M-23-4.3h46m-46 8.6h46M-8-12v8m16 0v-8M-16-4v8M0-4v8m16 0v-8M-8 4v8m16 0V4"
    />
  } else {
    <rect class="brickwork" x="-13" y="-24" width="26" height="48"/>
    <path
      class="joints"
      d="M-12-14.4h24m-24 9.6h24m-24 9.6h24m-24 9.6h24M4-23v9M-4-14v9M4-5V5M-4 5v9m8 0v9"
    />
  }
}

// The origin is the middle of its base.
pub view Chest(is_open: Bool = false) {
  if is_open {
    <path class="outlined" d="M-15-13l3-15h24l3 15z" fill="#3a2214"/>
    <path class="coins" d="M-11-13q4-8 8-4 4-6 8 0 4-2 6 4z" fill="#ffd04a"/>
  } else {
    <path class="outlined" d="M-15-13q0-12 9-12H6q9 0 9 12z" fill="#c47a35"/>
    <path d="M-8-24v11m16-11v11" stroke="#ffd04a" stroke-width="3"/>
  }
  <path class="outlined" d="M-15-13h30V0h-30z" fill="#a35c26"/>
  <path d="M-8-12v11m16-11v11" stroke="#ffd04a" stroke-width="3"/>
  <circle class="outlined" cy="-12" r="3" fill="#ffd04a"/>
}

// It faces left, and the origin is the middle of its underside.
pub view Slime() {
  <g class="jelly">
    <path
      d="M-20 0Q-23-25-3-26 12-26 16-11 18-5 25 0z"
      fill="#8fe06ad0"
      stroke="#2f6b35"
      stroke-width="1.8"
    />
    <path d="M1-22q7 1 9 7" fill="none" stroke="#eaffd8" stroke-width="2.5" stroke-linecap="round"/>
    <path d="M-14-16v3m8-3v3" stroke="#17301c" stroke-width="3.2" stroke-linecap="round"/>
    <path
      d="M-13-8q3 3 6 0"
      fill="none"
      stroke="#17301c"
      stroke-width="1.5"
      stroke-linecap="round"
    />
  </g>
}

// These sit in a line of text.

pub view KeyIcon(emblem: Emblem) {
  <svg class="inline" viewBox="-16 -17 32 35" aria-hidden="true"><Key emblem={emblem}/></svg>
}

pub view SlimeIcon() {
  <svg class="inline" viewBox="-24 -36 51 44" aria-hidden="true"><Slime/></svg>
}

pub view RosetteIcon() {
  <svg class="inline rosette" viewBox="-13 -12 26 30" aria-hidden="true">
    <path class="outlined" d="M-7 4l-3 12 5-2 3 4 2-9 2 9 3-4 5 2-3-12z" fill="#3f7fd6"/>
    <path class="outlined" transform="scale(1.4)" d={outline_of(:sun)} fill="#6db4f4"/>
    <circle class="outlined" r="4.5" fill="#ffd04a"/>
  </svg>
}
