// The record of how sessions were changed after they were logged, which everyone in the room can
// see.
