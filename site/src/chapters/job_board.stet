import ../desk
import ../draft { Notches, most_notches }
import ../drawing/portrait { Portrait }
import ../face { Feature }
import ../job { Job }
import ../picks { most_picks }
import ../place
import ../words
import ./company { Company }
import ./countdown { Countdown }
import ./feature_picker { FeaturePicker }

// An open job. Nothing here may hint at what's unusual about the sitter.
pub view JobBoard(job: Job, on.file, on.run_out) {
  <div class="board">
    <div class="sheets">
      <p class="clock">
        if job.is_timed { <Countdown on.finish={on.run_out()}/> } else { "Take your time" }
      </p>
      <div class="trio">
        <figure class="average">
          <Portrait face={desk.average}/>
          <figcaption class="blue">"The average"</figcaption>
        </figure>
        <figure class="sitter">
          <Portrait face={job.sitter().face}/>
          <figcaption>{job.sitter().name}</figcaption>
        </figure>
        <figure class="hers">
          <Portrait face={job.drawing()} label="Your drawing of {job.sitter().name}"/>
          <figcaption class="red">"Your drawing"</figcaption>
        </figure>
      </div>
    </div>
    <div class="tools stack">
      <FeaturePicker
        label="Features to push"
        picks={job.draft.picks}
        on.pick={desk.toggle_job_feature(value)}
      />
      <div class="pushes">
        for feature in job.draft.picks.features {
          <Slider
            feature={feature}
            notches={job.draft.notches(feature)}
            is_stopped={job.draft.is_stopped(job.sitter().face, feature)}
            on.push={desk.push_job_feature(feature, value)}
          />
        }
        for _ in job.draft.picks.features.size..most_picks {
          <small class="vacant" aria-hidden="true">"Pick a feature to get its slider."</small>
        }
      </div>
      <button class="primary" on.click={on.file()}>"File it"</button>
    </div>
    <Company ringed={job.seat}/>
  </div>
}

view Slider(feature: Feature, notches: Notches, is_stopped: Bool, on.push: Notches) {
  (below, above) = words.extremes(feature)

  <div id="push-{feature.name}" class="push">
    <b>"{feature.label} " <span class="red">{words.signed(notches)}</span></b>
    <small class="limit" role="status">
      if is_stopped { "Can't be drawn any further." }
    </small>
    <input
      type="range"
      aria-label="Push {feature.label.lower_ascii()}"
      aria-valuetext={
        if notches == 0 {
          "0"
        } else {
          "{words.signed(notches)}, toward {if notches < 0 { below } else { above }}"
        }
      }
      min={-most_notches}
      max={most_notches}
      step="1"
      value={notches}
      on.input={
        place.focus_slider(feature)
        on.push(value)
      }
      on.pointerup={place.focus_slider(feature)}
    />
    <small class="extreme">{below}</small>
    <small class="extreme">{above}</small>
  </div>
}
