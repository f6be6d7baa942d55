// What can befall the server in a scene: a restart, a restore from a backup, or two calls at once.
import tasks
import server/scenarios { kill, main_host, start, wait }

// It's killed without warning, and starts again on what it had saved.
pub fn restart() {
  kill()
  start([])
}

// Each file on the server's disk, by its path.
pub type Backup = Map<Text, List<u8>>

pub fn back_up() -> Backup {
  kill()
  files = main_host().edit_disk(disk => copy disk.files)
  start([])
  files
}

pub fn restore(backup: Backup) {
  kill()
  main_host().edit_disk(disk => { disk.files = copy backup })
  start([])
}

// Runs `act(0)` and `act(1)` at once, and returns their answers. A simulation tries few orders of
// tasks, so the test is also run with a head start for each.
pub fn race<T: Owned>(act: concurrent fn(Int) -> T) -> List<T> {
  held_back: Int? = each(none, 0, 1)
  simulate(only: [], () => tasks.map_index(2, at => {
    if held_back == at { wait(1ms) }
    act(at)
  }))
}
