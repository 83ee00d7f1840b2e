# Dumpling bag weight picker

A library for a packing line's C controller. It chooses which hoppers of frozen dumplings to open, so
that each bag reaches its weight with the least giveaway.
