# Notes

## Rules that must always hold
1. Nobody who is unrelated to me holds a name that folds to the same spelling as one of mine.
2. Reserving a prefix takes nothing from those who already have names under it. From then on, no
   stranger receives a name under it.
3. I only lose a name that I've left dormant, and only after a full notice period.
4. If I reply during the notice period, I keep the name.
5. Only keys that the present owner made can publish under a name.
6. A version that was published is never published again, changed or removed, whoever owns the name.
