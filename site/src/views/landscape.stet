// The sky, the village and the earth that the dungeon is cut into.
import ../rules/grid { Cell, column_count, column_letter, row_count }
import ../stage/geometry {
  cell_height, cell_width, ground, map_height, map_width, margin, middle_of, top_of_stairs,
}

pub type Hour = dusk | night | day

pub view Landscape(hour: Hour) {
  <g class="landscape {hour.name}">
    <Sky/>
    <Earth/>
    <Village/>
    <Bearings/>
  </g>
}

view Sky() {
  <linearGradient id="sky" x2="0" y2="1">
    <stop class="zenith" offset="0"/>
    <stop class="horizon" offset="1"/>
  </linearGradient>
  <rect width={map_width} height={ground} fill="url(#sky)"/>
  <path
    class="starlight"
    d="M40 22h0m70 24h0m62-30h0m96 18h0m64-20h0m48 30h0m150-26h0m58 22h0m72-26h0m130 12h0m62 22h0m24-36h0"
  />
  <circle class="sun" cx="722" cy="40" r="19"/>
  <path class="moon" d="M236 18a17 17 0 1 0 17 24 15 15 0 0 1-17-24"/>
  <path class="far-hills" d="M0 112V78q70-36 160-4t190-4 210 8 170-6 170-10v50z"/>
  <path class="near-hills" d="M0 112V94q110-22 220 0t250-2 220 2 210-6v24z"/>
}

view Earth() {
  <rect y={ground} width={map_width} height={map_height - ground} fill="#4a3328"/>
  <path d="M0 196q130-24 260 2t320-6 320 8v442H0z" fill="#3f2b25"/>
  <path d="M0 338q170 26 330-2t290 8 280-12v310H0z" fill="#352523"/>
  <path d="M0 492q150-26 310 0t330 4 260-6v152H0z" fill="#2a1f22"/>
  <pattern id="pebbles" width="173" height="131" patternUnits="userSpaceOnUse">
    <path
      d="M18 20h5m62 14h2m52-18h6M44 82h3m66 14h7m38-32h1M76 118h2M10 110h1"
      stroke="#ffffff0f"
      stroke-width="6"
      stroke-linecap="round"
    />
  </pattern>
  <rect y={ground} width={map_width} height={map_height - ground} fill="url(#pebbles)"/>
  <g class="buried">
    <path d="M96 114q4 22-10 38m10-24q14 10 12 34m690-48q-6 20 6 44m-7-28q-14 6-18 22"/>
    <path d="M92 556q40-22 92-4m-72-8-4 22m20-25-2 26m18-26v25m16-22 2 19m20-12q18-14 30 2-10 12-30-2"/>
    <path d="M806 472a4 4 0 1 1 8 0 9 9 0 1 1-18 0 14 14 0 1 1 28 0v8"/>
  </g>
}

view Village() {
  for (x, size) in [(52, 0.8), (96, 1.15), (136, 0.7), (798, 1.1), (846, 0.8)] key x {
    <g transform="translate({x} {ground}) scale({size})">
      <path class="timber" d="M-3 0v-16h6V0"/>
      <path class="pine" d="M-22-12l13-18h-8l12-17h-6L0-66l11 19H5l12 17H9l13 18z"/>
    </g>
  }
  <g transform="translate(292 {ground})">
    <path class="plaster" d="M-30 0v-34h60V0"/>
    <path class="roof" d="M-37-32l14-24H12v-9h8v9h3l14 24z"/>
    <path class="timber" d="M-20 0v-22h13V0"/>
    <path class="window" d="M5-24h15v12H5z"/>
  </g>
  <g transform={top_of_stairs.translation()}>
    <path class="gatehouse" d="M-40 0v-74h12v8h11v-8h11v8H6v-8h11v8h11v-8h12V0"/>
    <path d="M-20 0v-26a20 20 0 0 1 40 0V0" fill="#17121c"/>
    <path d="M34-74v-26" stroke="#17121c" stroke-width="2"/>
    <path d="M35-100l24 6-24 7" fill="#8fe06a"/>
    <rect x="-33" y="-63" width="66" height="14" rx="2" fill="#e9d9b2"/>
    <text class="sign" y="-52.5">"DUNGEON"</text>
  </g>
  <rect class="grass" y={ground - 2.0} width={map_width} height="8"/>
}

// The grid, with a letter for each column and a number for each row.
view Bearings() {
  <g class="bearings">
    for column in 0..column_count {
      <text x={middle_of(Cell { column, row: 0 }).x} y={map_height - 9.0}>
        {column_letter(column)}
      </text>
    }
    for row in 0..row_count {
      <text x="13" y={middle_of(Cell { column: 0, row }).y + 5.0}>{row + 1}</text>
      <path d="M{margin} {ground + F64(row + 1) * cell_height}H{map_width - margin}"/>
    }
    for column in 0..=column_count {
      <path d="M{margin + F64(column) * cell_width} {ground + 8.0}V{map_height - margin}"/>
    }
  </g>
}
