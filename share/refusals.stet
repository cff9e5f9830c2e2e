// The codes of the refusals that the page has to tell from the rest.

// The page asks the leader, and sends the save again if they go on.
pub const would_begin_gathering = "would_begin_gathering"
