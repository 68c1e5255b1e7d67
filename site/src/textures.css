.patterns { position: absolute; width: 0; height: 0 }
.grain { fill: none; stroke: #2a1a0f52; stroke-linecap: round }
.ripple { fill: none; stroke: light-dark(#ffffffa0, #ffffff1c); stroke-width: 1.2; stroke-linecap: round }
.solid { stroke: #2a1a0f99; stroke-width: 0.7 }
.fluid { fill: color-mix(in srgb, var(--fluid-tint) 32%, var(--face)) }
.fluid.gas { fill: color-mix(in srgb, var(--fluid-tint) 19%, var(--face)) }
