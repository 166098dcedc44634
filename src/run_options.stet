// What a run is asked to do.
import ./wiring { Name }

// No field has a default, since a forgotten one would mean a real run, or one on every network.
pub data RunOptions {
  register_file: Path,
  is_look: Bool,  // Give no address, and leave the register as it is.
  only: Name?,    // The one network to work on, if one was named.
}
