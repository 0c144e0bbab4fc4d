// Carries the environment through a shell, which would drop some variables, change others and obey
// a few. Each travels as the value of a variable with a plain name.
import exec { EnvVar }
import system
import unix
import ./processes

const prefix = "JOBGUARD_PACKED_"

fn variable(name: Str, value: Str) -> EnvVar { exec.any_env(system.any_setting(name), value) }

// The settings that leave a child only these of this program's variables.
fn only(names: [Text]) -> List<EnvVar> {
  [exec.unset("*"), exec.unset("PATH")]
    + names.filter_map(name => variable(name, try Env.get_any(name)))
}

// A guard reads these, so they also travel as they are.
const for_guard: List<Text> = ["HOME", "PATH", "JOBGUARD_HIDDEN"]

// A guard sets these after the rest were packed, and an outer guard's mustn't take their place.
const from_guard: List<Text> = ["JOBGUARD_LOCK_FD", "JOBGUARD_PROGRESS", "JOBGUARD_HIDDEN"]

pub fn packed() -> List<EnvVar> {
  var settings = only(for_guard)
  for at, entry in processes.environment(Process.pid()) {
    // Stet keeps its own variables from any child.
    if not entry.starts_with("STET_") { settings.push(variable("{prefix}{at}", entry)) }
  }

  settings
}

// The settings that undo `packed`.
pub fn unpacked() -> List<EnvVar> {
  packs = Env.names().filter(name => name.starts_with(prefix)).filter_map(name => Env.get_any(name))
  var settings = only(from_guard)
  for pack in packs {
    if pack.cut('=') is (name, some(value)) and not from_guard.has(name) {
      settings.push(variable(name, value))
    }
  }

  settings
}
