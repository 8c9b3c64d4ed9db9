# Notes

## Open questions
- How many is "a few characters"? Taken as one to four.
- May the evening report give away an address that's meant to be seen once? It names the right
  answer for a part that you got wrong, and the patterns that it found in your marks, since you
  couldn't learn from it otherwise. It never lists the addresses.
- Does the game end, or keep anything? The brief says neither, so the days go on until you quit, and
  nothing is saved.

## Rules that must always hold
1. Two tins with different destinations never carry the same mark.
2. A tin travels exactly where I send it, even when I'm wrong, and never moves unless I send it.
3. Every tin is always on one vehicle, at one stop or delivered. None is lost or doubled.
4. The tin in my hand is never swapped for another before I've sent it.
5. I see an address once. In the rush, the marks are all that I have to go on.
6. The evening report blames me for just the mistakes that I made, and credits my marks only with
   patterns that they really have.
