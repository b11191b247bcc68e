// What's wrong with a need or a startup step, and where. src/report.stet has the words for each.
import ./kiosk { Start }
import ./routes { Obstacle, Route }
import ./tree { Place }

// `via` is set if the route starts at something inside a need's folder, and not at its path.
pub data Finding { start: Start, route: Route, fault: Fault, via: Place? = none }

pub type Fault =
  // A need or a step can have these.
  | blocked(Obstacle)
  | read_only

  // Only a need can have these.
  | missing             // There's nothing to read.
  | new_file            // What's read has only the name of the file that was staged.
  | is_folder           // The need is for a file.
  | special             // A device, a pipe or a socket may send what's written anywhere.
  | among_devices       // So may any name in /dev, whatever is staged there.
  | wiped               // What has to survive is in scratch space.
  | discarded           // What's written to the null device can't be found again.
  | kept                // What has to be erased is in persistent storage.
  | folder_kept         // The path ends in scratch space, but mkdir leaves a folder on the way.
  | moved(from: Place)  // The path no longer leads to what was written before the restart.

  // Only a step can have these.
  | occupied    // Something else is where it would make an entry.
  | uncopyable  // Its source isn't a folder that's wholly in one read-only area.
