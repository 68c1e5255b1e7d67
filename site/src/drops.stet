// The picture of where an assembly's temperature drops, with each part's share under it.
import ./assembly { Assembly, Part }
import ./heat
import ./numbers
import ./profile { Point, Profile, height, width }
import ./textures { FluidFill, SolidFill, band }

pub view Drops(assembly: Assembly) {
  profile = Profile(assembly)

  <figure class="drops">
    <svg viewBox="0 0 {width} {height}" role="img" aria-label={describe(assembly)}>
      <Backdrop assembly={assembly} profile={profile}/>
      <Line profile={profile}/>
      <Labels assembly={assembly} profile={profile}/>
    </svg>
    <Shares assembly={assembly}/>
  </figure>
}

fn describe(assembly: Assembly) -> Text {
  "Temperatures from inside to outside: "
    + heat.temperatures(assembly).map(numbers.degrees).join(", ")
}

view Backdrop(assembly: Assembly, profile: Profile) {
  (left, right) = (profile.inner_face().x, profile.outer_face().x)
  is_hot = assembly.is_hot_inside()

  <g class="backdrop">
    <FluidFill
      phase={assembly.inner.medium.phase}
      is_hot={is_hot}
      outline={band(0.0, left, height)}
    />
    <FluidFill
      phase={assembly.outer.medium.phase}
      is_hot={not is_hot}
      outline={band(right, width, height)}
    />
    for at, layer in assembly.layers key at {
      outline = band(profile.faces[at].x, profile.faces[at + 1].x, height)
      <SolidFill texture={layer.material.texture} outline={outline}/>
    }
  </g>
  <path class="film part-inner" d={band(profile.start.x, left, height)}/>
  <path class="film part-outer" d={band(right, profile.end.x, height)}/>
}

view Line(profile: Profile) {
  (start, end) = (profile.start, profile.end)

  <path class="level" d="M0 {start.y}H{start.x}M{end.x} {end.y}H{width}"/>
  <path class="halo" d={Part.all.map(part => path_across(profile, part)).join(" ")}/>
  for part in Part.all {
    <path class="line part-{part.name}" d={path_across(profile, part)}/>
  }
  for at, face in profile.faces key at { <circle cx={face.x} cy={face.y} r="2.6"/> }
}

fn path_across(profile: Profile, part: Part) -> Text {
  match part {
    :inner => film_path(profile.start, profile.inner_face())
    :layers => "M " + profile.through_layers.map(point => "{point.x} {point.y}").join(" L ")
    :outer => film_path(profile.end, profile.outer_face())
  }
}

// A film's line is level out in the fluid, and steepest at the face.
fn film_path(fluid: Point, face: Point) -> Text {
  "M {fluid.x} {fluid.y} Q {face.x * 0.8 + fluid.x * 0.2} {fluid.y} {face.x} {face.y}"
}

// Each label sits on the side of its point that the line doesn't cross.
view Labels(assembly: Assembly, profile: Profile) {
  celsius = heat.temperatures(assembly)
  (inner, outer) = (profile.inner_face(), profile.outer_face())
  away = if assembly.is_hot_inside() { 11.0 } else { -11.0 }

  <text x="7" y={profile.start.y - away}>"Inside {numbers.celsius(assembly.inner.celsius)}"</text>
  <text class="at-face" x={inner.x - 5.0} y={inner.y + away} text-anchor="end">
    {numbers.degrees(celsius[1])}
  </text>
  <text class="at-face" x={outer.x + 5.0} y={outer.y - away}>
    {numbers.degrees(celsius[celsius.size - 2])}
  </text>
  <text x={width - 7.0} y={profile.end.y + away} text-anchor="end">
    "Outside {numbers.celsius(assembly.outer.celsius)}"
  </text>
}

view Shares(assembly: Assembly) {
  parts = heat.resistances(assembly)

  <figcaption>
    for part in Part.all {
      <p class="share part-{part.name}" class.largest={part == parts.largest()}>
        <b>"{numbers.degrees(parts.share(part) * assembly.difference())} "</b>
        <span>"{part.name} {numbers.percent(parts.share(part))}"</span>
      </p>
    }
  </figcaption>
}
