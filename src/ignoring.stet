// Leaves the fields that the user named with --ignore out of an export.
import ./given_key { Name, Step }

pub type Target = attribute(Name) | child(Step)

// One field of every element that's named `owner`.
pub data Ignore { written: Text, owner: Name, target: Target }
