// A picture of each world, ten units in radius, with the sun to its left.
import ./worlds { World }

pub view Portrait(world: World) {
  match world {
    :mercury => {
      <circle r="10" fill="#b9ada0"/>
      <g fill="#8d8177">
        <circle cx="-4" cy="-3" r="2.4"/>
        <circle cx="-2" cy="5" r="1.6"/>
        <circle cx="4" cy="-1" r="1.8"/>
      </g>
      <Night/>
    }
    :venus => {
      <circle r="10" fill="#f3d9a0"/>
      <path
        d="M-8 -4q5 -3 9 0t6 -1M-9 1q6 -2 9 1t8 0M-6 6q5 -2 10 1"
        fill="none"
        stroke="#d9a95f"
        stroke-width="1.5"
        stroke-linecap="round"
      />
      <Night/>
    }
    :earth => {
      <circle r="10" fill="#4f9fdc"/>
      <path
        d="M-8 -4q2 -5 7 -4q2 3 -2 5q3 2 1 6q-1 5 -3 2q0 -4 -3 -9M3 -3q4 -3 6 2q-1 6 -4 7q0 -5 -2 -9"
        fill="#7cc68a"
      />
      <Night/>
    }
    :mars => {
      <circle r="10" fill="#e5764a"/>
      <path d="M-8 0q3 -4 7 -1t7 0q-1 5 -6 4t-8 -3" fill="#b14f32"/>
      <path d="M-4.6 -8.9a10 10 0 0 1 9.2 0q-4.6 3 -9.2 0" fill="#fbe9dc"/>
      <Night/>
    }
    :ceres => {
      <circle r="10" fill="#a5a9b4"/>
      <circle cx="-3" cy="-2" r="3.2" fill="#7d8290"/>
      <circle cx="-3" cy="-2" r="1" fill="#fff"/>
      <circle cx="1" cy="6" r="1.7" fill="#7d8290"/>
      <Night/>
    }
    :station => {
      <path d="M-7 0H7M0 -7V7" stroke="#aab6cc" stroke-width="1.2"/>
      <circle r="7.5" fill="none" stroke="#e4eaf5" stroke-width="2.6"/>
      <circle r="2.4" fill="#e4eaf5"/>
    }
    :lost_property => {
      <path d="M-3 -13h6v26h-6z" fill="#5f86d6"/>
      <rect x="-7" y="-6" width="14" height="12" rx="2.5" fill="#dcc8f0"/>
      <path
        d="M-2 -1.7a2 2 0 1 1 2 2v1M0 3.5v0.1"
        fill="none"
        stroke="#4a3566"
        stroke-width="1.4"
        stroke-linecap="round"
      />
    }
    :comet => {
      <path d="M0 -7L34 -10L20 -3L44 0L20 3L34 10L0 7A7 7 0 0 1 0 -7" fill="#8fe3e0" opacity="0.4"/>
      <circle r="4.5" fill="#e6fffd"/>
    }
  }
}

view Night() {
  <path d="M0 -10A10 10 0 0 1 0 10Q6 0 0 -10" fill="#070b1c" opacity="0.5"/>
}
