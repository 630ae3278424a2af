# Notes

## Open questions
- **What is an "equal"?** SPEC.md marks acts as "headliners, equals or support". Here those are three
  billings, with equals in the middle: acts that share the bill with each other, below any headliner
  and above any support. Two acts that share the top are both marked as headliners. The other
  reading, "equal to the act above it", isn't offered.

## Rules that must always hold
1. Acts with the same billing have the same letter height.
2. No act is taller than one that's billed above it, so support is never taller than a headliner.
3. Letters never overwrite one another's strokes.
4. Every letter of every name is on the poster, in order, whether or not the names fit.
5. A poster either stays inside its sheet or says that it doesn't fit, and it only says so when the
   smallest letters don't fit either.
6. The saved poster is the one on the screen, and it never replaces another file without asking.
