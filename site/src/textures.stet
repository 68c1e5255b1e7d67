// The patterns that fill solids and fluids. The page draws these once, and every picture shares
// them.
import ./materials { Phase, Texture }

table background(texture: Texture) -> Literal {
  :brick   => "#bf6546"
  :stone   => "#bab3a6"
  :fluff   => "#f2d479"
  :metal   => "#8d98a5"
  :copper  => "#cf8148"
  :glass   => "#a6dbd4"
  :plastic => "#66876b"
  :fiber   => "#d3ac76"
  :gap     => "#f3f5f5"
}

// Each is drawn on a tile that's 16 units square.
table grain(texture: Texture) -> Literal {
  :brick            => "M0 .5H16M0 8.5H16M4 .5V8.5M12 8.5V16"
  :stone            => "M2 3h1M10 2h.5M13 9h1M3 13h.5M6 7l2 .5-1 2zM11 14h.5"
  :fluff            => "M0 0C18 0 18 8 0 8C18 8 18 16 0 16"
  :metal or :copper => "M0 8L8 0M0 16L16 0M8 16L16 8"
  :glass            => "M3 10L9 4M7 11L11 7"
  :plastic          => "M4 4h.5M12 12h.5"
  :fiber            => "M2 0V7M7 5V14M12 0V3M12 9V16"
  :gap              => "M4 4h.1M12 12h.1"
}

table ripple(phase: Phase) -> Literal {
  :gas      => "M8 3q3 4 0 8t0 8M24 17q3 3 0 6t0 6"
  :liquid   => "M0 8q4-4 8 0t8 0t8 0t8 0M0 24q4 4 8 0t8 0t8 0t8 0"
  :changing => "M5 8a3 3 0 1 0 0-.1M21 22a4 4 0 1 0 0-.1M22 6a1.5 1.5 0 1 0 0-.1M7 25a1.5 1.5 0 1 0 0-.1"
}

// A fill has to be written out in full, since a url() can't have a hole in it.
table solid_fill(texture: Texture) -> Literal {
  :brick   => "url(#solid-brick)"
  :stone   => "url(#solid-stone)"
  :fluff   => "url(#solid-fluff)"
  :metal   => "url(#solid-metal)"
  :copper  => "url(#solid-copper)"
  :glass   => "url(#solid-glass)"
  :plastic => "url(#solid-plastic)"
  :fiber   => "url(#solid-fiber)"
  :gap     => "url(#solid-gap)"
}

table fluid_fill(phase: Phase) -> Literal {
  :gas      => "url(#fluid-gas)"
  :liquid   => "url(#fluid-liquid)"
  :changing => "url(#fluid-changing)"
}

pub view Patterns() {
  <svg class="patterns" aria-hidden="true">
    <defs>
      for texture in Texture.all {
        <pattern id="solid-{texture.name}" width="16" height="16" patternUnits="userSpaceOnUse">
          <rect width="16" height="16" fill={background(texture)}/>
          <path class="grain" d={grain(texture)}/>
        </pattern>
      }
      for phase in Phase.all {
        <pattern id="fluid-{phase.name}" width="32" height="32" patternUnits="userSpaceOnUse">
          <path class="ripple" d={ripple(phase)}/>
        </pattern>
      }
    </defs>
  </svg>
}

pub view SolidFill(texture: Texture, outline: Str) {
  <path class="solid" d={outline} fill={solid_fill(texture)}/>
}

pub view FluidFill(phase: Phase, is_hot: Bool, outline: Str) {
  <path class="fluid {phase.name}" class.hot={is_hot} class.cold={not is_hot} d={outline}/>
  <path d={outline} fill={fluid_fill(phase)}/>
}

pub fn band(left: F64, right: F64, height: F64) -> Text { "M{left} 0H{right}V{height}H{left}Z" }

pub fn disc(x: F64, y: F64, radius: F64) -> Text {
  arc = "A{radius} {radius} 0 0 0"
  "M{x - radius} {y}{arc} {x + radius} {y}{arc} {x - radius} {y}Z"
}
