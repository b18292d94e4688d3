# Notes

## Open questions
- **Who may withdraw an observation?** The spec names no accounts, so anyone on the trench radio may record or withdraw anything.
- **Can a date be a latest year too?** The spec only has the coin, which gives an earliest year. So dates move only toward younger layers, never order two layers, and can't conflict.

## Rules that must always hold
1. No layer is ever older than itself. An observation that would make it so is refused with the chain that it contradicts, and no other is called a contradiction.
2. Every answer comes with an unbroken chain of observations that really says so.
3. The answer is "unknown" exactly when no chain connects the two layers.
4. A layer is never dated earlier than a find in it or sealed beneath it, and never dated by any other find.
5. Once I withdraw an observation nothing rests on it, and whatever has other support still stands.
6. However often or late the radio repeats my message, it counts once.
7. What the server has confirmed is still there after a power cut.
