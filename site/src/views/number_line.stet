// The printed number's rounding range and her runs, on one axis.
import ../rules/experiment { Evidence }
import ../rules/plot { Band, Plot, plot_of }
import ../rules/spread { reading_of }

// Heights are in pixels and widths in percent, so the text keeps its size on any screen.
const paper_y = 44
const runs_y = 104
const axis_y = 156
const row_height = 12

pub view NumberLine(evidence: Evidence) {
  live layout = plot_of(evidence)

  <figure>
    <svg
      width="100%"
      height="182"
      role="img"
      aria-label="Number line. {reading_of(evidence).sentence}"
    >
      <Bar class="rounding" band={@layout.rounding} top={24} height={axis_y - 24}/>
      <Axis layout={@layout}/>
      <PaperMarks layout={@layout} label="{evidence.printed}"/>
      <RunMarks layout={@layout}/>
    </svg>
    <figcaption>
      <span><i class="key-rounding"></i>"Rounding range"</span>
      if @layout.error_bar is not none { <span><i class="key-error"></i>"The paper's ±"</span> }
      if @layout.mean is not none {
        <span><i class="key-run"></i>"A run"</span>
        <span><i class="key-mean"></i>"Your mean"</span>
      }
    </figcaption>
  </figure>
}

view Axis(layout: Plot) {
  <line class="axis" x1="0" x2="100%" y1={axis_y} y2={axis_y}/>
  for i, mark in layout.axis key i {
    <line class="grid" x1="{mark.x}%" x2="{mark.x}%" y1="24" y2={axis_y + 5}/>
    <text class="axis-label" x="{mark.x}%" y={axis_y + 20}>{mark.label}</text>
  }
}

view PaperMarks(layout: Plot, label: Str) {
  if layout.error_bar is some(band) {
    <Bar class="error-bar" band={band} top={paper_y - 1} height={2}/>
    for i, x in [band.from, band.to] key i {
      <line class="error-cap" x1="{x}%" x2="{x}%" y1={paper_y - 5} y2={paper_y + 5}/>
    }
  }
  <line
    class="printed"
    x1="{layout.printed}%"
    x2="{layout.printed}%"
    y1={paper_y - 11}
    y2={paper_y + 11}
  />
  <text class="printed-label" x="{layout.printed}%" y="16">{label}</text>
}

view RunMarks(layout: Plot) {
  if layout.spread is some(band) {
    <Bar class="spread" band={band} top={runs_y - 3} height={6}/>
  }
  if layout.mean is some(x) {
    <line class="mean" x1="{x}%" x2="{x}%" y1={runs_y - 32} y2={axis_y}/>
  }
  for i, run in layout.runs key i {
    <circle cx="{run.x}%" cy={runs_y + run.row * row_height} r="7">
      <title>{run.label}</title>
    </circle>
  }
}

view Bar(band: Band, top: Int, height: Int, ...rect) {
  <rect x="{band.from}%" width="{band.to - band.from}%" y={top} height={height} .../>
}
