// The pictures in the scene at the top of the page.

pub view Backdrop() {
  <svg
    class="backdrop"
    viewBox="0 0 2400 260"
    preserveAspectRatio="xMidYMax slice"
    aria-hidden="true"
  >
    // The evening sun never sets in summer, and ice in the air gives it a halo and two sun dogs.
    <g transform="translate(1330 108)">
      <circle class="halo" r="84"/>
      <circle class="glow" r="34"/>
      <circle class="sun" r="15"/>
      <ellipse class="glow" cx="-85" rx="6" ry="17"/>
      <ellipse class="glow" cx="85" rx="6" ry="17"/>
    </g>
    <path
      class="far"
      d="M0 180l130-22 90 12 120-34 110 30 150-16 110 14 90-26 70 18 110-12 140 24 160-8 140-6 90-38 60 20 80-48 70 44 60-22 100 42 130-24 120 28 100-18 110 30v92H0z"
    />
    <path
      class="near"
      d="M1330 190l110-34 40 12 80-58 50 36 40-16 60 34 70-44 90 50 60-16 120 36zM520 190l110-34 50 16 60-26 110 44z"
    />
    <path
      class="lit"
      d="M1560 110l-80 58 52-18 14 20 4-34zM1780 120l-70 44 46-12 12 14zM740 146l110 44-72-16-22 8z"
    />
    <path class="snow" d="M0 184q400-10 800-2t800 0 800 0v80H0z"/>
  </svg>
}

// `fullness` is from 0 to 1, and the fuel bladders flatten as it falls.
pub view Tractor(fullness: F64) {
  <svg class="tractor" viewBox="0 0 112 40" aria-hidden="true">
    height = 2.0 + 11.0 * fullness
    for x in [2, 33] {
      <rect class="bladder" x={x} y={37.0 - height} width="28" height={height} rx={height / 2.0}/>
    }
    <path class="line" d="M0 38h62q4 0 5-4l7-2M101 19V9"/>
    <path class="body" d="M77 7h16l4 11h10q3 0 3 3v9H75z"/>
    <path class="glass" d="M80 10h11l3 9H79z"/>
    <rect class="solid" x="71" y="28" width="41" height="12" rx="6"/>
    for x in [77, 87, 96, 106] { <circle class="glass" cx={x} cy="34" r="2.4"/> }
  </svg>
}

pub view Flag() {
  <svg class="flag" viewBox="0 0 24 34" aria-hidden="true">
    <path class="line" d="M12 30V1"/>
    <path fill="currentColor" d="M12.7 1l11 5-11 5z"/>
    <rect fill="currentColor" x="2" y="26" width="20" height="8" rx="4"/>
  </svg>
}

pub view Huts() {
  <svg class="building" viewBox="0 0 48 34" aria-hidden="true">
    <path class="solid" d="M0 34V22l11-7 11 7v12zM24 34V25q12-14 24 0v9z"/>
    <path class="line" d="M23 34V2m-4 4h8"/>
    <path class="window" d="M8 23h6v5H8zM33 25h6v4h-6z"/>
  </svg>
}

pub view Station() {
  <svg class="building" viewBox="0 0 48 34" aria-hidden="true">
    <path class="line" d="M8 34V24m16 10V24m16 10V24M38 12V1"/>
    <path class="solid" d="M0 12h48v9l-4 5H4l-4-5zM7 12a6 6 0 0 1 12 0z"/>
    <path class="window" d="M6 16h6v4H6zM16 16h6v4h-6zM26 16h6v4h-6zM36 16h6v4h-6z"/>
  </svg>
}
