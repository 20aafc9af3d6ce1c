// The parts of the yard that never move. The yard is 640 by 270.

pub view Courtyard() {
  <linearGradient id="sunlight" x2="0.3" y2="1">
    <stop stop-color="#f8e7c6"/>
    <stop offset="1" stop-color="#e6c496"/>
  </linearGradient>
  <pattern id="skirting" y="166" width="20" height="20" patternUnits="userSpaceOnUse">
    <path fill="#f6efe0" stroke="#cdbb9c" d="M0 0H20V20H0Z"/>
    <path fill="#7d9cc9" d="M10 3Q11 9 17 10Q11 11 10 17Q9 11 3 10Q9 9 10 3Z"/>
  </pattern>
  <rect width="640" height="186" fill="url(#sunlight)"/>
  <rect y="166" width="640" height="20" fill="url(#skirting)"/>
  <rect y="186" width="640" height="84" fill="#bf7a52"/>
  <path
    stroke="#a26240"
    d="M0 187H640M0 204H640M0 230H640M60 186L-40 270M150 186L85 270M240 186L210 270M330 186L334 270M420 186L458 270M510 186L583 270M600 186L708 270"
  />
}

// Its point is at the origin.
pub view Stone() {
  <path
    fill="#e3bd62"
    d="M-118 52Q-96 26-40 28Q30 20 84 30Q122 38 116 54Q80 72 0 70Q-90 74-118 52Z"
  />
  <path
    stroke="#b58b34"
    stroke-width="1.5"
    stroke-linecap="round"
    d="M-124 48l30-7M-106 62l32-6M-84 36l26 7M-72 69l30-7M-20 66l32 6M30 68l28-8M62 38l30-8M70 52l34 8M96 44l28 2M-90 50l24 1"
  />
  <ellipse cx="10" cy="54" rx="56" ry="9" fill="#6b4a1c" opacity="0.35"/>
  <path fill="#8d8d92" d="M0 0L16 14L34 26L46 50L18 60L-26 58L-46 48L-32 24L-14 14Z"/>
  <path fill="#b4b3b2" d="M0 0L-4 28L-26 58L-46 48L-32 24L-14 14Z"/>
  <path fill="#6d6d76" d="M0 0L16 14L34 26L46 50L18 60L14 30Z"/>
}

// Its palm is at the origin.
pub view Hand() {
  <path
    fill="#f0c39b"
    stroke="#8c5533"
    d="M-52 20Q-38 16-30 5L-16-7Q-8-10-9-2L-13 8L2 10L24 1Q32 1 29 8Q36 10 30 16L8 29Q-8 36-24 34Q-34 35-44 42ZM29 8L8 18M-13 8Q-14 16-22 19"
  />
  <path fill="#34598f" d="M-100 32L-52 15L-38 46L-100 76Z"/>
  <path fill="#f6efe0" d="M-58 16L-49 13L-35 46L-44 51Z"/>
}
