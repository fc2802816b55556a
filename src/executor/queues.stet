// The saved jobs that carry out tasks: adding them, and running each at its time.
part of executor

data Work { run_id: Int, task: Task }
Work is Json { is_saved = true }

type Tasks {}

Tasks is Queue<Text> {
  name = "tasks"
  Value = Work
}

// Work that waits for a time. It has a queue of its own, so that an older build that's still
// serving leaves it alone.
data TimedWork { work: Work, at: Moment }
TimedWork is Json { is_saved = true }

type TimedTasks {}

TimedTasks is Queue<Text> {
  name = "timed_tasks"
  Value = TimedWork
}

// A queue only looks for jobs whose time has come twice a second, but it's punctual with one that
// has asked to come again. So timed work first comes this much early, and then asks for its exact
// time.
const head_start = 1s

// ## Adding jobs

fn schedule(edit tx: Tx, stored: RunRow, task: Task) {
  claim if succeeds { has_added_job(stored.id, task) }

  at = match task {
    :begin(attempt) => time_after(engine.wait_before(attempt.number))
    :end(attempt) => time_after(hosts.delay(edit tx, stored.host_of(attempt.step)))
    :expire(deadline) => some(deadline.at)
  }

  add_job(edit tx, Work { run_id: stored.id, task }, at)
}

fn time_after(wait: Duration) -> Moment? {
  if wait > 0s { Clock.now() + wait } else { none }
}

// A claim can't read the value that a queue is given, so claims name this function instead.
fn add_job(edit tx: Tx, work: Work, at: Moment?) {
  claim if succeeds { Queue.add returned _ }

  owner = "{work.run_id}"
  match at {
    some(time) => TimedTasks {}.add(edit tx, owner, TimedWork { work, at: time }, time - head_start)
    none => Tasks {}.add(edit tx, owner, work)
  }
}

// ## Running jobs

// A host's failure is an outcome, and the job that meets it is done. A job itself only fails if
// the database does, which mustn't cost a step an attempt, so it's retried for good. A run's jobs
// are short and all take its lock, so there's no gain in doing two at once.
const job_options = jobs.Options {
  waits: jobs.doubling(1s, 30s),
  give_up: :not_ever,
  max_concurrent_per_owner: 1,
}

pub fn run_jobs() {
  Tasks {}.run_calls(:exact, (_: Text, job: jobs.Job<Work>) => commit_now(job.value), job_options)
}

pub fn run_timed_jobs() {
  TimedTasks {}.run_calls(
    :exact,
    (_: Text, job: jobs.Job<TimedWork>) => wait_then_commit(job.value),
    job_options,
  )
}

// Has the job come again if it's early.
fn wait_then_commit(timed: TimedWork) {
  // The work is never done early, and its job is kept until it's been done.
  claim if succeeds { commit_now returned _ }
  claim before commit_now(work) {
    work == timed.work and last Clock.now returned now and timed.at <= now
  }

  now = Clock.now()
  if now < timed.at { fail jobs.again_in(timed.at - now) }
  commit_now(timed.work)
}

// Does the work in a transaction of its own.
fn commit_now(work: Work) {
  // A job whose change isn't committed fails, and so is kept.
  claim if succeeds { db.transaction returned _ and advance returned _ }
  claim before advance(_, given) { given == work }

  db.transaction(tx => advance(edit tx, work))
}

// ## What the claims mean

spec fn has_added_job(run_id: Int, task: Task) -> Bool {
  any add_job(_, work, _) returned _ { work == Work { run_id, task } }
}
