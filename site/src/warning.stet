// Says that a save has failed. A slot's own notice would stay dismissed while saves go on failing.

pub type Subject = progress | sound

// What has failed to save since the warning was last dismissed, and hasn't been saved since.
var failures = Set<Subject>()

pub fn note_save(subject: Subject, has_failed: Bool) {
  if has_failed { @failures.add(subject) } else { @failures.swap_remove(subject) }
}

pub view Warning() {
  if not @failures.is_empty() {
    <div class="unsaved" role="alert">
      <span>"Your changes couldn't be saved on this device."</span>
      <button class="link" on.click={@failures.clear()}>"Dismiss"</button>
    </div>
  }
}
