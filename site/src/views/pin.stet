// The badge on a pinned singer, for use inside an SVG.

pub view Pin(x: F64, y: F64, size: F64) {
  <g class="pin" transform="translate({x} {y}) scale({size / 24.0})">
    <circle r="13" fill="#2b1a22" stroke="#fff" stroke-width="2"/>
    <path transform="rotate(35)" d="M-4 -8 H4 L3 -1 L6 3 H1 L0 10 L-1 3 H-6 L-3 -1Z" fill="#fff"/>
  </g>
}
