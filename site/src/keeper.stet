// What's kept of the work in hand, for the next visit.
