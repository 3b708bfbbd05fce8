block,corner,place
1001,main-1st,Library
1002,elm-1st,Library
1003,main-3rd,School
1004,elm-2nd,Library
1004,creek-end,Library
1005,main-2nd,Hill Church
1006,farm-south,School
1007,quarry-road,School
