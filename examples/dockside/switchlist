Start on Yard at 0 ft. Train, west to east: FLAT5 BOX7 engine

 1. Pull east through Line1 and Main1 onto Line2, to spot FLAT5 on Main1 at 245 ft.
 2. Uncouple BOX7 from FLAT5, leaving FLAT5 on Main1 at 245 ft.
 3. Pull east through Pass2 onto East, to spot BOX7 on Pass2 at 250 ft.
 4. Uncouple engine from BOX7, leaving BOX7 on Pass2 at 250 ft.
 5. Run light east along East, until clear of switch E.
 6. Run light west through Main2 onto Line2, until clear of switch D.
 7. Run light east onto Pass2, up to BOX7.
 8. Couple engine to BOX7.
 9. Pull west through Line2 onto Main1, up to FLAT5.
10. Couple engine to FLAT5.
11. Shove west onto Line1, until clear of switch B.
12. Shove east onto Dock, to spot BOX7 on Dock at 0 ft.
13. Uncouple engine from BOX7, leaving BOX7 on Dock at 0 ft.
14. Shove west along Line1, until clear of switch B.
15. Pull east through Main1, Line2 and Main2 onto East, until clear of switch E.

Finish on East at 0 ft. Train, west to east: FLAT5 engine
