batch,ballot,layout,grid
north,N-001,A,x.../.x../..x./....
north,N-002,B,..x./..../.x../x...
north,N-003,A,.x../..../..x./x...
north,N-004,A,x.../.x../.x../....
north,N-005,B,..../..../..../....
north,N-006,B,x.../..../.?../....
south,S-001,A,x.../x.../..../....
south,S-002,B,xx../..../...x/....
south,S-003,A,..../x.../...x/....
south,S-004,A,x.../.x../..../.x..
south,S-005,B,..../..../x.../.x..
