At midnight:
  - Bram, in size 7 boots, was at the Inn.
  - Cora, in size 4 boots, was at the Lodge.
  - Edith, in size 6 boots, was at the Hall.
  - Finn, in size 8 boots, was at the Barn.
Evidence:
  - You have searched the Lodge, and Cora isn't there.
  - The prints on Oak→Inn have crisp edges: nobody stepped back in them.

                                [Lodge]4─────────►───────────►───╮
                                                                 │
                                                                 │
                                                                 │
             ╭───────────►───────────►───────────►───────╮       ▼
             │                                           │       │
     ╔═══════════════════◄═══╗                           ▼       │
     ▼       │               ║                           │       │
[Hall ]      │       ╭────── ║ ──◄───────────◄────────── │ ──╮   │
             │       │       ║                           │   │   │
         ╭───╯       │       ▲                           │   │   │
         │           ▼       ║                           │   4   ▼
         │      (Cairn)4──── ║ ────►(  X  )              ╰─►(Stile)
         │       ▲           ║                               7
         ▲       │           ╚═══◄═══╗                       ║
         │       │                   ║                       ║
     ╭───────◄───────────◄───────╮   ║                       ║
     ▼   │       │               6   7                       ║
[ Inn ]7─╯       │   ╔═════════7( Oak )◄═════════◄═══════════╝
                 │   ║
                 │   ║
                 8   ▼
                [Barn ]

  1. Cora walks from the Lodge to the Stile.
  2. Cora walks from the Stile to the Cairn.
  3. Cora walks from the Cairn to X.
  4. Cora steps back from X to the Cairn.
  5. Cora steps back from the Cairn to the Stile.
  6. Bram walks from the Inn to the Stile.
  7. Bram carries Cora from the Stile to the Oak.
  8. Finn walks from the Barn to the Cairn.
  9. Bram walks from the Oak to the Hall.
 10. Bram carries Edith back from the Hall to the Oak.
 11. Finn steps back from the Cairn to the Barn.
 12. Bram carries Cora from the Oak to the Barn.
 13. Edith walks from the Oak to the Inn.
