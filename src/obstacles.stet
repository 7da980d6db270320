// Tells what's in the way at a path aboard from a fault of the disk.
import io

// Whether trying again won't help, because of what's at the path and not a fault of the disk.
pub fn is_obstacle(e: io.Error) -> Bool {
  e.reason is :denied | :link | :is_folder | :not_folder | :not_file
}

// A file has nowhere to go aboard, though others may have.
pub data Obstructed { reason: Text }
