// The money that's stranded, and its three causes.
import icons { Icon }
import ../rules/filters { Bar }
import ../rules/gaps { Cause }
import ../state/analysis
import ../state/focus
import ./words

pub view Headline() {
  live bars = focus.filter.bars(:cause, analysis.losses)
  live whole = @bars.sum(bar => bar.euros())

  <section class="headline" aria-label="Money stranded">
    <div class="total" role="status">
      <p class="amount">{words.euros(focus.losses.sum(loss => loss.euros()))}</p>
      <p class="extent">
        "stranded at list prices, on "
        <span>{words.nights(focus.losses.size)}</span>
        " in "
        "{focus.gaps.size.with_noun("gap", "gaps")} too short to sell"
      </p>
    </div>
    for i, bar in @bars key i {
      if bar.pick is :cause(cause) { <CauseCard cause={cause} bar={bar} whole={@whole}/> }
    }
  </section>
}

view CauseCard(cause: Cause, bar: Bar, whole: Int) {
  <button
    class="plain cause"
    class.left-out={not focus.filter.allows(bar.pick)}
    data-cause={cause.name}
    aria-pressed={focus.filter.picks.has(bar.pick)}
    on.click={focus.toggle(bar.pick)}
  >
    <span class="name"><CauseIcon cause={cause}/>{cause.label}</span>
    <span class="figures">
      <strong>{words.euros(bar.euros())}</strong>
      <small>{words.nights(bar.losses.size)}</small>
    </span>
    <span class="share"><span style.width="{words.percent(bar.euros(), whole)}%"></span></span>
    <span class="meaning">{cause.meaning}</span>
  </button>
}

// Each cause has a shape as well as a color, for those who can't tell the colors apart.
pub view CauseIcon(cause: Cause) {
  match cause {
    :minimum => <Icon name={icons.hourglass}/>
    :source => <Icon name={icons.globe}/>
    :assignment => <Icon name={icons.shuffle}/>
  }
}
