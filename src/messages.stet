// How the command words a complaint or a warning on standard error.
must only panic explicitly

import system

pub fn line(message: Str) -> LogLine { "name-devices: {system.unquoted_line(message)}" }
