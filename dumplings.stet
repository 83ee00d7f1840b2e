// Chooses which hoppers of frozen dumplings to open, so that a bag reaches its weight with the
// least giveaway.
