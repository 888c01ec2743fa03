At midnight:
  - Bram, in size 4 boots, was at the Barn.
  - Edith, in size 5 boots, was at the Forge.
  - Finn, in size 8 boots, was at the Hall.
Evidence:
  - You have searched the Hall, and Finn isn't there.
  - Edith was seen at a window of the Forge at dawn.

                                        [Barn ]◄─────────╮
                                             5           │
                                             ║           ▲
                                             ║           │
                                             ║           │
                                             ║           │
                                             ╚═══════════════════════╗
                                                         │           ▼
                                                         ▲   ╭─────5[Forge]
                                                         │   │       5
                (Gate )◄═════════════◄═══════════◄═══════════════════╝
                 ▲   8                                   │   │
                 │   │                                   │   │
                 │   │                                   5   ▼
                 │   ╰───►─────────►(  X  )             (Well )
                 │
                 ▲
                 │
                 │
                 │
                 │
                 8
                [Hall ]

  1. Edith walks from the Forge to the Well.
  2. Finn walks from the Hall to the Gate.
  3. Edith walks from the Well to the Barn.
  4. Edith carries Bram from the Barn to the Forge.
  5. Finn walks from the Gate to X.
  6. Edith walks from the Forge to the Gate.
  7. Finn steps back from X to the Gate.
  8. Edith carries Finn back from the Gate to the Forge.
