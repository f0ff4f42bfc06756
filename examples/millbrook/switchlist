Start on West at 900 ft. Train, west to east: BOX7 FLAT5 engine

 1. Pull east through Main onto East, to spot BOX7 on Main at 250 ft.
 2. Uncouple FLAT5 from BOX7, leaving BOX7 on Main at 250 ft.
 3. Pull east along East, until clear of switch B.
 4. Shove west onto Mill, up to HOP9.
 5. Couple FLAT5 to HOP9, picking up HOP4 HOP9.
 6. Pull east along East, until clear of switch B.
 7. Shove west through Siding onto West, to spot HOP4 on West at 980 ft.
 8. Uncouple HOP9 from HOP4, leaving HOP4 on West at 980 ft.
 9. Pull east onto Main, up to BOX7.
10. Couple engine to BOX7.
11. Shove east onto East, until clear of switch B.
12. Shove west onto Mill, to spot HOP9 on Mill at 65 ft.
13. Uncouple FLAT5 from HOP9, leaving HOP9 on Mill at 65 ft.
14. Shove east along East, until clear of switch B.
15. Shove west through Main onto West, up to HOP4.
16. Couple FLAT5 to HOP4.
17. Shove west along West, until clear of switch A.
18. Shove east onto Dock, to spot BOX7 on Dock at 0 ft.
19. Uncouple engine from BOX7, leaving BOX7 on Dock at 0 ft.
20. Shove west along West, until clear of switch A.
21. Pull east through Main onto East, until clear of switch B.

Finish on East at 0 ft. Train, west to east: HOP4 FLAT5 engine

Not delivered:
  FLAT5 to Dock stays in the train: Dock has no room (80 ft, needs 120 ft with the other cars that end there).
