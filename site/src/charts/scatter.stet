// Every question as a dot, by how hard it was and how well it separates strong students from weak.
import ../rules/analysis { Analysis }
import ../rules/verdict { sound_separation }
import ../views/words { decimal, tone }
import ./frame { Scale }
import ./scatter_layout { Dot, height, lay_out }
import ./viewport

pub view Scatter(analyses: [Analysis], selected: Size, on.select: Size) {
  live width = viewport.fit(560.0)
  live layout = lay_out(analyses, @width)
  live opened = @layout.open_dot(selected)

  <svg
    class="chart scatter"
    viewBox="0 0 {@width} {height}"
    role="group"
    aria-label="Questions by difficulty and separation"
  >
    <Zones x={@layout.x} y={@layout.y}/>
    <Axes x={@layout.x} y={@layout.y} tenths={@layout.tenths}/>
    for dot in @layout.dots {
      <QuestionDot
        dot={dot}
        is_selected={dot.question == selected}
        on.select={on.select(dot.question)}
      />
    }
    for caption in @layout.zone_captions(@opened) {
      <text class="caption {caption.tone}" x={caption.center.x} y={caption.center.y}>
        {caption.text}
      </text>
    }
    if @opened is some(dot) {
      <OpenDot dot={dot} on.select={on.select(dot.question)} key={dot.question}/>
    }
  </svg>

  missing = analyses.size - @layout.dots.size

  if missing > 0 {
    <p class="note">
      "Not plotted: {missing.with_noun("question", "questions")} with no spread of marks to compare."
    </p>
  }
}

view Zones(x: Scale, y: Scale) {
  (sound, zero, width) = (y.at(sound_separation), y.at(0.0), x.end - x.start)

  <rect class="zone success" x={x.start} y={y.end} width={width} height={sound - y.end}/>
  <rect class="zone danger" x={x.start} y={zero} width={width} height={y.start - zero}/>
}

view Axes(x: Scale, y: Scale, tenths: [Int]) {
  for tenth in tenths {
    level = y.at(F64(tenth) / 10.0)
    <line class="rule" class.zero={tenth == 0} x1={x.start} x2={x.end} y1={level} y2={level}/>
    <text class="tick y" x={x.start - 7.0} y={level}>{decimal(F64(tenth) / 10.0, places: 1)}</text>
  }
  for quarter in 0..=4 {
    <text class="tick x" x={x.at(F64(quarter) / 4.0)} y={y.start + 17.0}>"{25 * quarter}%"</text>
  }
  <text class="tick" x={x.start} y={height - 6.0}>"← Hard"</text>
  <text class="axis" x={x.middle()} y={height - 6.0}>"Marked right"</text>
  <text class="tick" text-anchor="end" x={x.end} y={height - 6.0}>"Easy →"</text>
  <text class="axis" transform="translate(12 {y.middle()}) rotate(-90)">"Separation"</text>
}

view QuestionDot(dot: Dot, is_selected: Bool, on.select) {
  <g
    class="dot {tone(dot.verdict)}"
    class.misfire={dot.verdict.is_misfire()}
    class.dropped={dot.verdict == :dropped}
    style.translate="{dot.point.x}px {dot.point.y}px"
    role="presentation"
    on.click={on.select()}
  >
    <circle
      class="spot"
      r="5"
      role="button"
      tabindex="0"
      aria-label="Question {dot.number}"
      aria-pressed={is_selected}
      data-tip={dot.tip}
      on.keydown.enter={on.select()}
      on.keydown.space.prevent={on.select()}
    />
    <Label dot={dot}/>
  </g>
}

// The open question's dot is drawn again over the rest. Moving it there would upset the order in
// which the keyboard reaches the dots.
view OpenDot(dot: Dot, on.select) {
  <g
    class="open-dot {tone(dot.verdict)}"
    class.dropped={dot.verdict == :dropped}
    style.translate="{dot.point.x}px {dot.point.y}px"
    role="presentation"
    aria-hidden="true"
    on.click={on.select()}
  >
    <Label dot={dot}/>
    <circle class="halo" r="9"/>
    <circle class="spot" r="5" data-tip={dot.tip}/>
  </g>
}

view Label(dot: Dot) {
  <text
    aria-hidden="true"
    x={dot.label.center.x - dot.point.x}
    y={dot.label.center.y - dot.point.y}
  >
    {dot.caption}
  </text>
}
