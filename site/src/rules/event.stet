// What can happen to a berg just because time has passed.

pub type Event =
  // A search has ended, and its berg is in the water.
  | launched
  // A lowering has ended, and its berg is in the water.
  | lowered
  // A turn has ended, and the berg has been let go.
  | stood_up
  // The berg has lain still for a while. This comes again for as long as it does.
  | rested
