// The pause that holds every check back once the registry says that it's busy.

pub type Pause {
  // No attempt starts before this.
  pub readonly ends: MonotonicTime = MonotonicTime.distant_past(),

  // The part that the registry asked for. Callers are told about it, and a check that can't wait it
  // out doesn't join a line.
  pub readonly asked_part_ends: MonotonicTime = MonotonicTime.distant_past(),
}

pub fn Pause.new() -> Pause { Pause {} }

// For a registry that sends a Retry-After.
pub fn Pause.extend_as_asked(edit self, now: MonotonicTime, length: Duration) {
  @asked_part_ends = max(@asked_part_ends, now + length)
  @ends = max(@ends, @asked_part_ends)
}

// For one that doesn't say how long to wait.
pub fn Pause.back_off(edit self, now: MonotonicTime) { @ends = max(@ends, now + 1s) }
