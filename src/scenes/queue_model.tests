// Compares the queue with a plain model of its rules, which shares no code with the guard.
import server/scenarios { start_command, wait }
import ../main { with_machine }
import ../processes { ProcessTable }
import ./helpers {
  displacing, launch_with, queued, resume, run_order, saved_entries, status, story, suspend,
}
import ./jobs { FakeTable, JobLog, Jobs }

with Jobs = JobLog {}, ProcessTable = FakeTable {}

type Three = Int where 1 <= it <= 3

// `place` counts from the front of the queue.
type QueueEvent =
  | launch(max_queue: Three?)
  | launch_displacing(max_queue: Three)
  | launch_retrying(retries: Three)
  | end_run
  | end_try
  | kill(place: Three)
  | suspend_or_resume(place: Three)

data Waiting { number: Int, gives_way: Bool, is_suspended: Bool = false }

// The queue's rules, written as plainly as possible. `endings` has how each launch's story ends, if
// it never ran.
type QueueModel {
  running: Int? = none,
  waiting: List<Waiting> = [],
  started: List<Int> = [],
  endings: Map<Int, Text> = Map(),
  retries_left: Map<Int, Int> = Map(),
  retries_made: Int = 0,
}

fn QueueModel.launch(edit self, number: Int, max_queue: Int?, displaces: Bool) {
  if @running is not none and max_queue is some(most) {
    if @waiting.count(it => not (displaces and it.gives_way)) >= most {
      @endings[number] = "gave up, as the queue is full"
      return
    }

    while @waiting.size >= most {
      gone = @waiting.remove(@waiting.find_where(it => it.gives_way) else panic("there are enough"))
      @endings[gone.number] = "gave its place to #{number}"
    }
  }

  @waiting.push(Waiting { number, gives_way: displaces })
}

fn QueueModel.end_try(edit self, number: Int) {
  if edit @retries_left.get(number) is some(left) and left > 0 {
    left -= 1
    @retries_made += 1
  } else {
    @running = none
  }
}

fn QueueModel.start_next(edit self) {
  if @running is none and @waiting.find_where(it => not it.is_suspended) is some(at) {
    number = @waiting.remove(at).number
    @running = number
    @started.push(number)
  }
}

test "the queue follows a plain model, whatever is launched, retried, killed or suspended" (
  first_retries: Three?,
  events: [QueueEvent; 12],
) with scenarios {
  set_time_limit(300s)
  with_machine(() => {
    var model = QueueModel {}, guards = List<scenarios.HostProcess>()
    first: QueueEvent = if first_retries is some(count) {
      :launch_retrying(count)
    } else {
      :launch(none)
    }

    opening: List<QueueEvent> = [first, :launch_displacing(3), :launch(none)]
    for event in opening + events[..] {
      match event {
        :launch(max_queue) => {
          limit = if max_queue is some(most) { "--max-queue {most}" } else { "" }
          guards.push(launch_with("--if-busy wait {limit}", seconds: 9000))
          model.launch(guards.size, max_queue, displaces: false)
        }
        :launch_displacing(most) => {
          guards.push(launch_with(displacing(most), seconds: 9000))
          model.launch(guards.size, most, displaces: true)
        }
        :launch_retrying(retries) => {
          guards.push(
            start_command("run nightly --if-busy wait --retries {retries} -- tidy 9000 1")
          )
          wait(1s)
          model.launch(guards.size, none, displaces: false)
          model.retries_left[guards.size] = retries
        }
        :end_try => if model.running is some(number) {
          scenarios.process_with_pid(Jobs.pids().last() else panic("it's running")).signal(:term)
          model.end_try(number)
        }
        :end_run => guards[(model.running.take() else continue) - 1].signal(:term)
        :kill(place) => if place <= model.waiting.size {
          number = model.waiting.remove(place - 1).number
          guards[number - 1].signal(:kill)
          model.endings[number] = "its guard died before starting the job"
        }
        :suspend_or_resume(place) => if edit model.waiting.get(place - 1) is some(waiter) {
          guard = guards[waiter.number - 1]
          if waiter.is_suspended { resume(guard) } else { suspend(guard) }
          waiter.is_suspended = not waiter.is_suspended
        }
      }

      model.start_next()
      wait(1s)
      expect status()
        .starts_with(if model.running is some(number) { "#{number} is going" } else { "idle" })
      expect queued() == model.waiting.map(it => it.number)
      expect Jobs.pids().size == model.started.size + model.retries_made
    }

    for guard in guards { guard.signal(:kill) }
    expect run_order() == model.started
    expect saved_entries().map(entry => entry.number) == List.filled_by(guards.size, at => at + 1)
    for number, ending in model.endings { expect story(number).last()?.starts_with(ending) == true }
  })
}
