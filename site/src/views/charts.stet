// The four charts of stranded money, whose bars are also the page's filters.
import icons { Icon }
import ../rules/filters { Bar, Chart }
import ../rules/gaps { Cause }
import ../state/analysis
import ../state/focus
import ./words

pub view Charts() {
  <section class="charts" aria-label="Where the money is stranded">
    <BarChart chart={:season}/>
    <BarChart chart={:weekday}/>
    <BarChart chart={:room_type}/>
    <BarChart chart={:source}/>
  </section>
}

// Lists the picks, each with a button that takes it back.
pub view Picks() {
  <div class="picks" tabindex="-1">
    for pick in focus.filter.picks key pick.label() {
      <button class="small" aria-label="Remove {pick.label()}" on.click={focus.toggle(pick)}>
        {pick.label()}
        <Icon name={icons.x}/>
      </button>
    }
    if focus.filter.picks.is_empty() {
      <p>"Pick any bar or cause to filter the money and the calendar."</p>
    } else {
      <button class="small link" on.click={focus.clear_filter()}>"Clear filters"</button>
    }
  </div>
}

view BarChart(chart: Chart) {
  // Gaps between two closures are rare, so their bar is only drawn if the year has any.
  live has_unsourced = analysis.losses.any(loss => loss.source is none)
  live bars = focus.filter.bars(chart, analysis.losses)
    .filter(bar => @has_unsourced or bar.pick is not :source(none))
  live tallest = @bars.map(bar => bar.euros()).max() else 0

  <figure class="panel chart" data-chart={chart.name}>
    <figcaption>
      {chart.title}
      if chart is :source { <small>" of the stay that left the gap"</small> }
    </figcaption>
    <div class="bars">
      for bar in @bars key bar.pick.label() { <Column bar={bar} tallest={@tallest}/> }
    </div>
  </figure>
}

view Column(bar: Bar, tallest: Int) {
  <button
    class="plain bar"
    class.left-out={not focus.filter.allows(bar.pick)}
    aria-label="{bar.pick.label()}: {words.euros(bar.euros())}"
    aria-pressed={focus.filter.picks.has(bar.pick)}
    data-tip="{bar.pick.label()}: {words.nights(bar.losses.size)} stranded"
    on.click={focus.toggle(bar.pick)}
  >
    <span class="value">{words.euros(bar.euros())}</span>
    for cause in Cause.all {
      <span
        class="part"
        data-cause={cause.name}
        style.--share="{words.percent(bar.euros_from(cause), tallest).round_to(1)}"
      ></span>
    }
    <span class="label">
      if bar.pick is :weekday(day) { {day.short} } else { {bar.pick.label()} }
    </span>
  </button>
}
