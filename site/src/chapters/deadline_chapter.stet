import ../desk
import ../job { Critique, passing_score }
import ../newsroom { Stage, Upset }
import ../place
import ./chapter { Chapter }
import ./clippings { Clippings }
import ./critique_sheet { CritiqueSheet, verdict }
import ./job_board { JobBoard }

pub view DeadlineChapter() {
  var is_untimed = false
  live stage = desk.newsroom.stage

  fn take_job() {
    desk.take_job(not @is_untimed)
    place.glide_to_message()
  }

  fn file_job() {
    desk.file_job()
    place.glide_to_message()
  }

  fn file_at_zero() {
    place.keep_through_zero()
    desk.file_job()
  }

  <Chapter id="deadline" number={9} title="On deadline">
    <p>
      "So far I've held your wrist: whatever you picked, I pushed it the right way. Now it's one "
      "minute to six, there's a stranger in the chair, and I'm not answering the phone. "
      <b>"Pick up to three features, push each the way you think it goes, and file."</b>
      " It runs if I give it 50 out of 100 or better, and the witness knows who it is."
    </p>
    // The sheet gets the focus if the clock takes away a control that she has scrolled away from.
    <div id="job" class="plate stack" role="group" aria-label="The job" tabindex="-1">
      <p id="job-message" class="verdict" role="status" tabindex="-1"><Message stage={@stage}/></p>
      if @stage is :filed(critique) { <CritiqueSheet critique={critique}/> }
      if @stage is :open(job) {
        <JobBoard job={job} on.file={file_job()} on.run_out={file_at_zero()}/>
      } else {
        <div class="actions">
          <button class="primary" on.click={take_job()}>"Take a job"</button>
          <label><input type="checkbox" checked={edit @is_untimed}/>"No clock"</label>
        </div>
      }
    </div>
    <Clippings/>
    <p>
      "You'll push something backward sooner or later. I still do. Have a good look at the stranger "
      "it makes, and take the next job."
    </p>
  </Chapter>
}

view Message(stage: Stage) {
  match stage {
    :waiting => "The chair is empty. Your sitter will come from {desk.scene.label}."
    :open(job) => "{job.sitter().name} is sitting for you."
    :filed(critique) => {
      <b class.red={not critique.runs()}>{verdict(critique)}</b> " {reasons(critique)}"
    }
    :dropped(upset) => "You {deed(upset)}, so that job was dropped, unmarked."
    :closed(upset) => "You {deed(upset)}, so I've closed that critique. Its clipping is below."
  }
}

table deed(upset: Upset) -> Str {
  :changed_crowd   => "changed the crowd"
  :changed_subject => "changed the essay's subject"
  :invented_crowd  => "invented a new crowd"
}

fn reasons(critique: Critique) -> Text {
  name = critique.sitter.name
  if critique.runs() { return "The witness knew {name} at once." }
  var faults = List<Text>()
  if not critique.scores_enough() { faults.push("The score is under {passing_score}.") }
  if not critique.is_recognized() {
    faults.push("The witness took {name} for {critique.named.name}.")
  }

  faults.join(" ")
}
