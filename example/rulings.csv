ballot,action,row,rank,by,note
S-004,erase,4,2,Returning officer,ink from the fold
