import ../desk
import ../newsroom { Stage }
import ./chapter { Chapter }
import ./job_board { JobBoard }

pub view DeadlineChapter() {
  live stage = desk.newsroom.stage

  fn take_job() {
    desk.take_job(false)
    go_to_message()
  }

  <Chapter id="deadline" number={9} title="On deadline">
    <p>
      "So far I've held your wrist: whatever you picked, I pushed it the right way. Now it's one "
      "minute to six, there's a stranger in the chair, and I'm not answering the phone. "
      <b>"Pick up to three features, push each the way you think it goes, and file."</b>
      " It runs if I give it 50 out of 100 or better, and the witness knows who it is."
    </p>
    <div id="job" class="plate stack">
      <p id="job-message" class="verdict" role="status" tabindex="-1">{message(@stage)}</p>
      if @stage is :open(job) {
        <JobBoard job={job}/>
      } else {
        <div class="actions">
          <button class="primary" on.click={take_job()}>"Take a job"</button>
        </div>
      }
    </div>
    <p>
      "You'll push something backward sooner or later. I still do. Have a good look at the stranger "
      "it makes, and take the next job."
    </p>
  </Chapter>
}

// The button that she pressed is about to go, and what replaces it starts at the message.
fn go_to_message() {
  Window.focus("job-message")
  Window.scroll_to("job")
}

fn message(stage: Stage) -> Text {
  match stage {
    :open(job) => "{job.sitter().name} is sitting for you."
    else => "The chair is empty. Your sitter will come from {desk.scene.label}."
  }
}
