place,corner
Library,library-front
Library,library-side
School,school-gym
Hill Church,hill-top
