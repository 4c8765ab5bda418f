// The figures above the frame, and the key to the tint.
import math { tau }
import shading { direction }
import ./census { Census, Class }
import ./draw/colors
import ./looks { Tint, fewest_sides, most_sides }

pub view Figures(census: Census) {
  <dl class="figures">
    <div><dt>"Bubbles"</dt><dd>"{census.bubbles()}"</dd></div>
    <div><dt>"Air in the foam"</dt><dd>{census.held.with_commas()}</dd></div>
    <div><dt>"+ escaped"</dt><dd>{census.escaped.with_commas()}</dd></div>
    <div><dt>"= blown"</dt><dd>{census.blown.with_commas()}</dd></div>
  </dl>
}

pub view Legend(census: Census, tint: Tint) {
  <div class="legend">
    match tint {
      :dye => <p>"Dye travels with the air, so a bubble takes on the color of what it swallows."</p>
      :sides => <SidesChart classes={census.classes}/>
      :pressure => <PressureScale/>
    }
  </div>
}

view PressureScale() {
  <p
    class="scale"
    style.--roomy="{hue_in_degrees(-1)}"
    style.--middling="{hue_in_degrees(0)}"
    style.--tight="{hue_in_degrees(1)}"
  >
    <span>"Roomy"</span>
    <span>"Tight"</span>
  </p>
}

fn hue_in_degrees(tightness: F32) -> Int {
  (looks.hue_of_tightness(tightness) * 360 / tau).round().to_int_clamped() % 360
}

expect [hue_in_degrees(-1), hue_in_degrees(0), hue_in_degrees(1)] == [206, 315, 64]

view SidesChart(classes: [Class]) {
  tallest = max(classes.map(class => class.bubbles).max() else 0, 1)

  <ol aria-label="Bubbles by their number of sides">
    for class in classes {
      hue = looks.hue_of_sides(F32(class.sides))
      <li aria-label="{class.bubbles} with {label(class.sides)} sides">
        <div
          style.height="{2 + class.bubbles * 20 / tallest}px"
          style.background-color="oklch({colors.lightness(direction(hue))} 0.17 {hue}rad)"
        ></div>
        {label(class.sides)}
      </li>
    }
  </ol>
}

fn label(sides: Int) -> Text {
  if sides == fewest_sides {
    "≤{sides}"
  } else if sides == most_sides {
    "{sides}+"
  } else {
    "{sides}"
  }
}
