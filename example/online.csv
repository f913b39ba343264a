batch,ballot,layout,grid
online,W-7f3a,web,.x./..x/x..
online,W-91bc,web,.x./x../...
online,W-c204,web,x../.../...
