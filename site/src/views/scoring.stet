// Explains how familiarity is scored, and lets the maintainer change that.
import icons { Icon }
import widgets/floating { Placement }
import widgets/menus { Popover }
import ../choices
import ../rules/familiarity { HalfLife, fresh_points, points }

pub view ScoringButton() {
  <Popover popup_label="How familiarity is scored" placement={Placement { align: :end }}>
    view label() { <Icon name={icons.sliders_horizontal}/> "Scoring" }
    <div class="stack">
      <p>
        "A review is worth 1 when it's fresh, and then fades. Someone's "
        <b>"familiarity"</b>
        " with a folder is what their reviews there are worth on the eve of the season."
      </p>
      <FadeCurve half_life={choices.scoring.half_life}/>
      <label class="slider">
        <span>"Its worth halves every " <b>"{choices.scoring.half_life} days"</b></span>
        <input
          type="range"
          aria-label="Half-life"
          min="30"
          max="360"
          step="30"
          value={choices.scoring.half_life}
          on.input={choices.set_half_life(value)}
        />
      </label>
      <label class="slider">
        <span>"A reviewer needs a familiarity of " <b>{choices.scoring.bar}</b></span>
        <input
          type="range"
          aria-label="Familiarity needed"
          min="1"
          max="8"
          value={choices.scoring.bar}
          on.input={choices.set_bar(value)}
        />
      </label>
    </div>
  </Popover>
}

// The drawing's units are days across and percent up.
view FadeCurve(half_life: HalfLife) {
  <svg class="fade" viewBox="0 0 360 120" role="img" aria-label="A review's worth as it ages">
    for age in 0..360 by 15 {
      percent = 100 * points(age, half_life) / fresh_points
      <rect x={age} y={100 - percent} width="13" height={percent} rx="2"/>
    }
    <text x="0" y="116">"fresh"</text>
    <text x="186" y="116" text-anchor="middle">"6 months"</text>
    <text x="360" y="116" text-anchor="end">"a year old"</text>
  </svg>
}
