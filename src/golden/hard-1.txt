At midnight:
  - Bram, in size 9 boots, was at the Inn.
  - Dov, in size 4 boots, was at the Mill.
  - Edith, in size 5 boots, was at the Forge.
  - Finn, in size 5 boots, was at the Hall.
Evidence:
  - You have searched the Hall, and Finn isn't there.
  - Edith's silver thimble lies halfway along Mill→Pond: Edith passed that
    way, on foot or carried.

            [Dairy]      ╭───────────◄─────────5[Forge]◄═════◄═══════╗
             ▲           │                                           ║
             │           │                                           ▲
             │           │                                           ║
             ▲   ╔═══◄═══════════◄═══════════◄═══════════◄═══════════════╗
             │   ║       │                                           ║   ║
 ╭────────── │ ─ ║ ──────────────────►───────────╮                   ║   ║
 │           │   ║       │                       ▼                   4   9
 │           │   ║       │           ╭─────────5(Stile)◄─╮   ╭─────4[Mill ]
 │           9   ▼       │           ▼               9   │   │       ▲   ▲
 │   ╭─────5(Pond )      │      (  X  )              ╰── │ ──────────╯   │
 │   │                   │                               │   │           │
 ▲   ▼                   ▼                               │   │           │
 │   │                   │                               5   ▼           │
 │   │   ╭───────◄───────╯       ╔═══════════◄═════════4(Gate )          │
 │   │   │                       ▼                       ▲               │
 │   │   ▼               ╭─4( Yew )                      │               ▲
 9   ▼   │               │       5                       │               │
[ Inn ]◄─╯               │       ╰───────►───────────►───────────►───────╯
                         │                               │
                         │                               ▲
                         ▼                               │
                    [Hall ]5─────────►───────────►───────╯

  1. Finn walks from the Hall to the Gate.
  2. Edith walks from the Forge to the Inn.
  3. Edith steps back from the Inn to the Forge.
  4. Bram walks from the Inn to the Stile.
  5. Dov walks from the Mill to the Forge.
  6. Dov carries Edith back from the Forge to the Mill.
  7. Finn walks from the Gate to the Stile.
  8. Finn walks from the Stile to X.
  9. Finn steps back from X to the Stile.
 10. Dov walks from the Mill to the Gate.
 11. Bram walks from the Stile to the Mill.
 12. Finn steps back from the Stile to the Gate.
 13. Bram carries Edith from the Mill to the Pond.
 14. Dov carries Finn from the Gate to the Yew.
 15. Dov walks from the Yew to the Hall.
 16. Edith walks from the Pond to the Inn.
 17. Finn walks from the Yew to the Mill.
 18. Bram walks from the Pond to the Dairy.
