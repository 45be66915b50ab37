// What each kind of room has in it. It all keeps to the left, clear of the ladder and the alcove.
import ../rules/hall { Theme }

pub table wall_color(theme: Theme) -> Literal {
  :lobby   => "#8a6444"
  :library => "#6d4a45"
  :crypt   => "#4c5468"
  :cellar  => "#6b5540"
  :grotto  => "#3f5f62"
  :armory  => "#5a5a66"
  :gallery => "#6c4560"
  :kitchen => "#7a5642"
  :mine    => "#4f4668"
}

pub view Furnishings(theme: Theme) {
  match theme {
    :lobby => {
      <path d="M16 70h26v18H16z" fill="#4b2e1c"/>
      <path d="M14 67h30v4H14z" fill="#b58450"/>
      <circle cx="27" cy="55" r="6" fill="#8fae6b"/>
      <path d="M22 54l-6-3 5 6m11-3 6-3-5 6" fill="#8fae6b"/>
      <path d="M19 67q1-7 8-7t8 7" fill="#a8433c"/>
      <path d="M25 54v2m4-2v2" stroke="#20161a" stroke-width="1.6"/>
      <path d="M36 67a3 3 0 0 1 6 0" fill="#f3c65a"/>
      <path d="M80 56h22v16H80z" fill="#e9d9b2"/>
      <path d="M84 61h14m-14 4h14m-14 4h8" stroke="#8a6444" stroke-width="1.2"/>
    }
    :library => {
      <path d="M16 40h26v48H16z" fill="#35211a"/>
      <path d="M20 44v11m10-9v9m-8 5v11m14-10v10m-10 5v10" stroke="#b5594c" stroke-width="3.5"/>
      <path d="M25 45v10m13-11v11m-11 7v9m-6 6v9m15-10v10" stroke="#5d8a86" stroke-width="3.5"/>
      <path d="M34 45v10m-2.5 5v11m-0.5 7v8" stroke="#c9a35c" stroke-width="3"/>
      <path d="M16 56h26m-26 16h26" stroke="#8a5f3c" stroke-width="2"/>
    }
    :crypt => {
      <path d="M23 44h12l6 12-5 32H22l-5-32z" fill="#2c3040" stroke="#79829b" stroke-width="1.5"/>
      <path d="M24 59a5 5 0 1 1 10 0l-2 2v3h-6v-3z" fill="#cfcdc0"/>
      <path d="M27 57v2.5m4-2.5v2.5" stroke="#2c3040" stroke-width="2"/>
      <path d="M29 66v14m-4-11h8m-8 4h8m-7 4h6" stroke="#cfcdc0" stroke-width="1.3"/>
    }
    :cellar => {
      for (x, y) in [(21, 80), (37, 80), (29, 66)] key (x, y) {
        <circle cx={x} cy={y} r="7.5" fill="#94622f" stroke="#3a2718" stroke-width="2"/>
        <circle cx={x} cy={y + 2} r="1.5" fill="#3a2718"/>
      }
    }
    :grotto => {
      <path d="M25 88V64m13 24V77" stroke="#cfd8c0" stroke-width="4"/>
      <path d="M13 66a12 12 0 0 1 24 0z" fill="#cf7f6a"/>
      <path d="M31 78a7 7 0 0 1 14 0z" fill="#74b3b0"/>
      <path
        d="M20 61h0m7-3h0m4 5h0m7 12h0"
        stroke="#f5ead0"
        stroke-width="3"
        stroke-linecap="round"
      />
    }
    :armory => {
      <path d="M17 46l24 32m0-32L17 78" stroke="#b8bfcc" stroke-width="2.5"/>
      <path d="M20 53h18v10q0 8-9 12-9-4-9-12z" fill="#8e4a44" stroke="#2c2c36" stroke-width="1.5"/>
      <path d="M29 54v20m-8-13h16" stroke="#d3b574" stroke-width="2"/>
    }
    :gallery => {
      <path d="M17 44h24v28H17z" fill="#2c2a3c" stroke="#c19a4e" stroke-width="3"/>
      <path d="M21 70q0-15 8-15t8 15" fill="#6f9e62"/>
      <path d="M24 56v-6l3 3 2-4 2 4 3-3v6z" fill="#c19a4e"/>
      <path d="M26 61v2m6-2v2" stroke="#2c2a3c" stroke-width="1.6"/>
    }
    :kitchen => {
      <path d="M21 88l3-8 3 4 2-6 3 6 3-4 2 8z" fill="#ef9a45"/>
      <path d="M18 64h22q4 16-11 16T18 64" fill="#26222a"/>
      <path d="M16 64h26" stroke="#4a4552" stroke-width="3" stroke-linecap="round"/>
      <path d="M25 59q-3-4 0-7t0-7m8 14q-3-4 0-7" fill="none" stroke="#e8dcc866" stroke-width="2"/>
    }
    :mine => {
      <path d="M23 88l-2-24 6-9 6 9-1 24z" fill="#8d7fc4"/>
      <path d="M17 88l-3-13 4-5 5 5 1 13m8 0 3-16 6-4 3 7-5 13" fill="#6f9fc0"/>
      <path d="M27 55v33" stroke="#c6bcf0"/>
    }
  }
}
