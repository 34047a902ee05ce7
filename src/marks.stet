// How a drummer says "I used my own" for a spot that their session's form didn't have.
