// Does harm to files, ashore or aboard.
import file_details
import io
import server/scenarios { main_host }

// This writes in place, so it damages the file under all of its names.
pub fn scribble_on(path: Path) {
  main_host().edit_disk(disk => disk.ignores_modes = true)
  main_host().run_function(() => io.open_to_write(path).write_at(0, "#"))
}

// Changes a file but not its date, as a bad disk or `cp -p` can.
pub fn change_unseen(path: Path, text: Str) {
  main_host().run_function(() => {
    modified = io.open(path).stat().modified
    io.save(path, text)
    file_details.set_times(path, modified, modified)
  })
}

pub fn remove_tree(path: Path) { main_host().run_function(() => io.remove_tree(path)) }

pub fn chmod(path: Path, mode: Int) {
  main_host().run_function(() => file_details.chmod(path, mode))
}

// Ways in which a file or a folder aboard can be there, and yet be of no use.
pub type Obstacle = no_access | read_only | folder | link

pub fn obstruct(path: Path, obstacle: Obstacle) {
  main_host().run_function(() => {
    if obstacle is :no_access { return file_details.chmod(path, 0) }
    if obstacle is :read_only { return file_details.chmod(path, 0o555) }
    io.remove_tree(path)
    if obstacle is :folder { io.make_folders("{path}/inner") }
    if obstacle is :link { file_details.make_symlink("nowhere", path) }
  })
}
