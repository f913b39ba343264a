ballot,action,row,rank,layout,reviewer,note
N-006,mark,3,2,,JK,faint pencil cross
S-001,erase,2,1,,LM,crossed out by the voter
