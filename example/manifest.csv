batch,received
north,6
south,6
online,3
