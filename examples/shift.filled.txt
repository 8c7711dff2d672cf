Name: Ann Lee_____
Shift: [ ] Day  [X] Night
