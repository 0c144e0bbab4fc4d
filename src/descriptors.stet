// Gives the job its caller's descriptors, and the lock at a number that's free.
//
// Stet can give a child a descriptor at any number, but then closes those below it, and it can't
// pass on a folder or a device by hand. So if the caller has any open below the lock's number, a
// shell moves the lock there, in two steps:
// 1. The guard starts over through a shell, which parks a copy of standard input at that number.
// 2. The job's process begins as a shell, with the lock as its standard input, and swaps the two.
import error
import exec
import io
import net
import system
import tasks
import unix
import ./variables

// A descriptor that this process inherited, besides its three streams. If it holds a lock, it has
// its offset too.
data Given { number: Int, lock_offset: Int? }

// O_CLOEXEC. All of this program's own descriptors have it, and one that has it isn't inherited.
const close_on_exec = 0o2000000

fn list_given() -> List<Given> {
  io.list_names("/proc/self/fdinfo").filter_map(name => {
    number = try name.to_int()
    if number < 3 { return none }

    // The listing had a descriptor too.
    info = io.read_text("/proc/self/fdinfo/{name}") catch io.Error { reason: :missing, .. } {
      return none
    }

    if field(info, "flags", 8) & close_on_exec != 0 { return none }
    Given {
      number,
      lock_offset: if info.contains("\nlock:") { field(info, "pos", 10) } else { none },
    }
  })
}

fn given_numbers() -> Set<Int> { Set.of(list_given().map(given => given.number)) }

fn field(info: Str, label: Str, radix: Int) -> Int {
  info.lines().filter_map(line => line.strip_prefix("{label}:\t")?.parse_digits(radix)).first()
    else fail error.other("/proc doesn't give a descriptor's {label}")
}

// The offsets of the locked files that this process was given.
pub fn lock_offsets() -> List<Int> { list_given().filter_map(given => given.lock_offset) }

// Shell scripts tend to reuse 3 and 9, and a POSIX shell can't close a descriptor above 9.
fn lock_number(taken: Set<Int>) -> Int {
  claim result >= 3 and not taken.has(result)
  claim every free in 3..=8 { taken.has(free) or free <= result <= 8 }

  for number in reverse 3..9 {
    if not taken.has(number) { return number }
  }

  lowest_free(taken)
}

fn lowest_free(taken: Set<Int>) -> Int {
  claim result >= 3 and not taken.has(result)

  var number = 3
  while taken.has(number) { number += 1 }
  number
}

fn needs_shell(taken: Set<Int>, lock: Int) -> Bool { taken.any(number => number < lock) }

// Where standard input is parked, after step 1.
fn parked_input() -> Int? { Env.get("JOBGUARD_PARKED_INPUT")?.to_int() }

// A shell that makes these redirections, of numbers up to `highest`, and then becomes `command`.
fn redirected(redirections: Str, highest: Int, command: [Text]) -> Command {
  script: List<Text> = ["-c", "exec {redirections} && exec \"$@\"", "jobguard"]
  exec.any_program(if highest <= 9 { "/bin/sh" } else { "/bin/bash" }, script + command)
}

// Takes step 1, and so returns only if that isn't needed.
pub fn make_room() {
  if parked_input() is not none { return }
  taken = given_numbers()
  number = lock_number(taken)
  if not needs_shell(taken, number) { return }

  :ok(program) = Process.program_path() else fail error.other("this program can't find its file")
  again = [program] + Env.args().map(word => "{word}")
  settings = variables.packed() + [exec.any_env("JOBGUARD_PARKED_INPUT", "{number}")]
  cause = exec.replace(redirected("{number}<&0", number, again), exec.Start {
    passes_inherited_fds: true,
    settings,
  })

  fail error.other("the shell that passes on the job's descriptors can't be run: {cause}")
}

// Starts a copy of this program in a new session, with the caller's descriptors and the lock.
pub fn start(arguments: [Text], lock: net.Conn, settings: [exec.EnvVar]) -> exec.ChildId {
  taken = given_numbers()
  number = parked_input() else lock_number(taken)
  options = exec.Start {
    input: :inherit,
    output: :inherit,
    error: :inherit,
    passes_inherited_fds: true,
    group: :new_session,
    settings: settings + [exec.any_env("JOBGUARD_LOCK_FD", "{number}")],
  }

  if parked_input() is none {
    return spawn(exec.any_program("/proc/self/exe", arguments), exec.Start {
      ..options,
      extra_fds: [lock.id()],
      first_extra_fd: number,
    })
  }

  spare = lowest_free(taken)
  swap = "{spare}<&0 0<&{number} {number}<&{spare} {spare}<&-"
  program: Text = "/proc/{Process.pid()}/exe"
  child = spawn(redirected(swap, max(number, spare), [program] + arguments), exec.Start {
    ..options,
    input: :conn(lock.id()),
  })

  // The shell can find this program only while the guard lives.
  while is_still_shell(child) and tasks.sleep(1ms) is :woke {}
  child
}

// A process is named after the path that it was last started by.
fn is_still_shell(child: exec.ChildId) -> Bool {
  not Exec.has_ended(child) and io.read_text("/proc/{Exec.pid(child)}/comm") != "exe\n"
}

fn spawn(command: Command, options: exec.Start) -> exec.ChildId {
  match exec.start_detached(command, options) {
    :started(started) => started
    :not_runnable => fail error.other("this program can't start a copy of itself")
    :failed(cause) => fail error.other("the job's process didn't start: {cause}")
  }
}

// The settings with which the job's process becomes the job.
pub fn job_settings() -> List<exec.EnvVar> {
  if parked_input() is none { [] } else { variables.unpacked() }
}

// Closes the guard's own copies, so that a pipe ends when the job closes it. It keeps the locks,
// which tie it to the runs that it's inside. A folder or a device is refused, and may stay open.
pub fn let_go() {
  for given in list_given() {
    if given.lock_offset is none { _ = Exec.inherited(system.any_setting("{given.number}")) }
  }
}
