// The stand-in's jobs: the one that's open, the clippings of those that were filed, and the tally.
import ./cast { Cast, Scene, Seat }
import ./crowd { crowd_size }
import ./draft { Draft }
import ./job { Critique, Job }

pub const most_clippings = 6

// What the reader can do elsewhere in the essay that takes a sitter away.
pub type Upset = changed_crowd | changed_subject | invented_crowd

// It's a job that's dropped, and a critique that's closed.
pub type Stage = waiting | open(Job) | filed(Critique) | dropped(Upset) | closed(Upset)

// The clippings are newest first.
pub type Newsroom {
  pub readonly stage: Stage = :waiting,
  pub readonly clippings: List<Critique> = [],
  pub readonly filed_count: Int = 0,
  pub readonly ran_count: Int = 0,
  next_seat: Seat = 0,
}
  claim 0 <= @ran_count <= @filed_count
  claim @clippings.size == min(@filed_count, 6)

pub fn Newsroom.new() -> Newsroom { Newsroom {} }

fn after(seat: Seat) -> Seat { (seat + 1) % crowd_size }

pub fn Newsroom.take_job(edit self, people: Cast, scene: Scene, subject: Seat, is_timed: Bool) {
  claim if old @stage is :open(_) { identical(self, old self) }
  claim identical(self, Newsroom { ..old self, stage: @stage, next_seat: @next_seat })
  claim @stage is :open(_)
  claim if old @stage is not :open(_) and @stage is :open(job) {
    job.people == people
      and job.scene == scene
      and job.draft.picks.features.is_empty()
      and job.seat != subject
      and job.seat == (old @next_seat + Int(old @next_seat == subject)) % 24
      and @next_seat == (job.seat + 1) % 24
  }

  if @stage is :open(_) { return }
  seat = if @next_seat == subject { after(subject) } else { @next_seat }
  @stage = :open(Job { people, scene, seat, is_timed, draft: Draft() })
  @next_seat = after(seat)
}

pub fn Newsroom.revise(edit self, draft: Draft) {
  claim if old @stage is :open(job) {
    identical(self, Newsroom { ..old self, stage: :open(Job { ..job, draft }) })
  } else {
    identical(self, old self)
  }

  if edit @stage is :open(job) { job.draft = draft }
}

// Filing closes the job, so a second call, from the button or the clock, finds nothing to file.
pub fn Newsroom.file(edit self) {
  claim if old @stage is :open(job) {
    @stage == :filed(job.critique())
      and @clippings == [job.critique()] + (old @clippings)[..min(old @clippings.size, 5)]
      and @filed_count == old @filed_count + 1
      and @ran_count == old @ran_count + Int(job.critique().runs())
      and @next_seat == old @next_seat
  } else {
    identical(self, old self)
  }

  :open(job) = @stage else return
  critique = job.critique()
  @filed_count += 1
  if critique.runs() { @ran_count += 1 }
  @clippings.insert(0, critique)
  @clippings.truncate(most_clippings)
  @stage = :filed(critique)
}

pub fn Newsroom.interrupt(edit self, upset: Upset) {
  claim identical(self, Newsroom { ..old self, stage: @stage })
  claim @stage is :waiting | :dropped(_) | :closed(_)

  if @stage is :open(_) { @stage = :dropped(upset) }
  if @stage is :filed(_) { @stage = :closed(upset) }
}
