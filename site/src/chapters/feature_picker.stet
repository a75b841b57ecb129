import ../face { Feature }
import ../picks { Picks }

// `on.point` tells which feature has the pointer or the focus, so that it can be shown on a face.
pub view FeaturePicker(label: Str, picks: Picks, on.pick: Feature, on.point: Feature?) {
  <div class="features" role="group" aria-label={label}>
    for feature in Feature.all {
      <button
        aria-pressed={picks.features.has(feature)}
        on.click={on.pick(feature)}
        on.pointerenter={on.point(feature)}
        on.pointerleave={on.point(none)}
        on.focus={on.point(feature)}
        on.blur={on.point(none)}
      >
        {feature.label}
      </button>
    }
  </div>
}
