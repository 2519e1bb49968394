// The suitcase and its sail, drawn at the origin with the sun to the left.
import ./sail { Light, Tilt }

pub view Craft(tilt: Tilt, light: Light, is_penciled: Bool = false) {
  <g class="craft {light.name}" class.penciled={is_penciled} transform="rotate({-tilt})">
    <g class="sail">
      <path class="rigging" d="M-3 0L9 -22M-3 0L9 22"/>
      <path class="mirror" d="M9 -22L2 0L9 22L16 0Z"/>
      <path class="facets" d="M9 -22V22L16 0H2Z"/>
    </g>
    <g transform="translate(-4 0) rotate(-90)">
      <path d="M-2.5 -4v-2.5h5v2.5" fill="none" stroke="#e8c48c" stroke-width="1.3"/>
      <rect
        x="-7"
        y="-4.5"
        width="14"
        height="9.5"
        rx="1.8"
        fill="#b8683a"
        stroke="#ffe3b3"
        stroke-width="0.8"
      />
      <path d="M-3.8 -4.5v9.5M3.8 -4.5v9.5" stroke="#5a2e16" stroke-width="1.3"/>
    </g>
  </g>
}
