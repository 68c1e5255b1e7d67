// What the flat picture of a pipe's drops leaves out: its outer surface is larger than its inner.
// That gives away part of the answer, so it's only for cards that have been marked.
import ./assembly { Assembly }
import ./heat
import ./numbers
import ./section { Rings, ring_radii }

const size = 88.0

// Each surface is outlined on its fluid's side, so that a thin ring isn't covered.
const outline = 1.6

// A wall or a window shows nothing.
pub view PipeEnd(assembly: Assembly) {
  :pipe(bore_mm) = assembly.shape else return
  radii = ring_radii(assembly, bore_mm)
  middle = size / 2.0

  <div class="pipe-end">
    <svg viewBox="0 0 {size} {size}" role="img" aria-label="The pipe's rings, seen end on">
      <Rings assembly={assembly} bore_mm={bore_mm} x={middle} y={middle}/>
      <g stroke-width={outline}>
        <circle class="part-inner" cx={middle} cy={middle} r={radii[0] - outline / 2.0}/>
        <circle
          class="part-outer"
          cx={middle}
          cy={middle}
          r={radii[radii.size - 1] + outline / 2.0}
        />
      </g>
    </svg>
    <div>
      <p>"Outer diameter " <b>"{numbers.tidy(outer_mm(assembly, bore_mm))} mm"</b></p>
      <p>
        "The " <span class="part-outer">"outer surface"</span> " has "
        <b>{times_the_area(assembly, bore_mm)}</b>
        " the area of the " <span class="part-inner">"inner"</span> "."
      </p>
    </div>
  </div>
}

// How the outer surface compares with the inner, as in "7.0 times".
pub fn times_the_area(assembly: Assembly, bore_mm: F64) -> Text {
  "{numbers.area_ratio(outer_mm(assembly, bore_mm) / bore_mm)} times"
}

fn outer_mm(assembly: Assembly, bore_mm: F64) -> F64 {
  bore_mm + 2.0 * heat.thickness_mm(assembly.layers)
}
