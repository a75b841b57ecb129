import ./cast
import ./draft { Notches }
import ./helpers { draft_of }
import ./model
import ./reading { people_in }

type Step = take_job(Seat) | draw_well | file | interrupt(Upset)

// The top three, each two notches the way that it leans.
fn good_draft(job: Job) -> Draft {
  (sitter, faces) = (job.sitter().face, cast.faces_of(job.people))
  draft_of(model.ranking(sitter, faces)[..3].map(feature => {
    (feature, Notches(if model.score(sitter, faces, feature) < 0.0 { -2 } else { 2 }))
  }))
}

test "in any order of steps, the clippings and the tally agree with a plain list" (
  steps: List<Step>,
) {
  people = people_in(:assembly)
  var room = Newsroom(), filed = List<Critique>(), open: Job? = none, last_seat = -1
  for step in steps {
    match step {
      :take_job(subject) => {
        room.take_job(people, :assembly, subject, true)
        if open is none {
          last_seat = (last_seat + 1) % 24
          if last_seat == subject { last_seat = (last_seat + 1) % 24 }
          open = Job {
            people,
            scene: :assembly,
            seat: Seat(last_seat),
            is_timed: true,
            draft: Draft(),
          }
        }
      }
      :draw_well => {
        if edit open is some(job) { job.draft = good_draft(job) }
        room.revise(open?.draft else draft_of([(:smile, 4)]))
      }
      :file => {
        room.file()
        if open.take() is some(job) { filed.push(job.critique()) }
      }
      :interrupt(upset) => {
        room.interrupt(upset)
        open = none
      }
    }

    expect (if room.stage is :open(job) { some(job) } else { none }) == open
    expect room.clippings == filed.last_items(6).reversed()
    expect (room.ran_count, room.filed_count) == (filed.count(it => it.runs()), filed.size)
  }
}

test "everyone but the subject sits in turn, and then it starts again" {
  subject = Seat(each(0, 5, 23))
  people = people_in(:assembly)
  others = people.filter(person => person != people[subject])
  var room = Newsroom()
  for sitter in others + others {
    room.take_job(people, :assembly, subject, false)
    room.file()
    room.file()
    expect room.clippings[0].sitter == sitter
  }

  expect room.clippings.map(it => it.sitter) == others.last_items(6).reversed()
  expect room.filed_count == 46
}
