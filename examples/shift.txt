Name: ____________
Shift: [ ] Day  [ ] Night
