// What the flat picture of a pipe's drops leaves out: its outer surface is larger than its inner.
// That gives away part of the answer, so it's only for cards that have been marked.
import ./assembly { Assembly }
import ./heat
import ./numbers
import ./section { Rings, ring_radii }

const size = 88.0

// Each surface is outlined on its fluid's side, so that a thin ring isn't covered.
const outline = 1.6

// A wall or a window shows nothing.
pub view PipeEnd(assembly: Assembly) {
  :pipe(bore_mm) = assembly.shape else return
  radii = ring_radii(assembly, bore_mm)
  middle = size / 2.0

  <div class="pipe-end">
    <svg viewBox="0 0 {size} {size}" role="img" aria-label="The pipe's rings, seen end on">
      <Rings assembly={assembly} bore_mm={bore_mm} x={middle} y={middle}/>
      <g stroke-width={outline}>
        <circle class="part-inner" cx={middle} cy={middle} r={radii[0] - outline / 2.0}/>
        <circle
          class="part-outer"
          cx={middle}
          cy={middle}
          r={radii[radii.size - 1] + outline / 2.0}
        />
      </g>
    </svg>
    <div>
      <p>
        "Outer diameter " <b>"{numbers.tidy(heat.diameter_mm(bore_mm, assembly.layers))} mm"</b>
      </p>
      <p>
        "The " <span class="part-outer">"outer surface"</span> " has "
        <b>{numbers.times_the_area(heat.area_ratio(bore_mm, assembly.layers))}</b>
        " the area of the " <span class="part-inner">"inner"</span> "."
      </p>
    </div>
  </div>
}
