segment,from,to,width_mm,steps
main-100,main-1st,main-2nd,1800,0
main-200,main-2nd,main-3rd,1500,0
elm-100,elm-1st,elm-2nd,1200,0
first-100,main-1st,elm-1st,760,0
second-100,main-2nd,elm-2nd,915,0
library-stairs,main-1st,library-front,2400,6
library-ramp,main-2nd,library-side,1100,0
school-path,main-3rd,school-gym,815,0
creek-bridge,elm-2nd,creek-end,,0
hill-stairs,main-3rd,hill-top,1400,22
farm-100,farm-north,farm-south,1500,0
