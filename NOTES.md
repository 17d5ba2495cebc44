# Notes

## Open questions about the spec
- **What is a loose key?** Here it's a key that's mailed by itself. The cousin sees it, but can't use
  it without spending the night's move on a copy. A key that's found inside a box that the cousin
  can open is obtained at once, for free and for good.
- **Does a new key open a box that has already gone by?** No. The cousin opens only what's in the
  post now, which is what makes a delay worth having.
- **How long is a game, and who wins?** The spec gives no numbers. Those in README.md are ours, and
  haven't been tried on real players.

## Rules that must always hold
1. A box opens only when every padlock on it can be unlocked.
2. The cousin sees everything that's reachable with the keys obtained so far, including keys found
   inside, and nothing more.
3. Every present is in exactly one place. Nothing is lost or doubled, and no box ends up inside
   itself.
4. Each present is scored once, and is a surprise only if it came in time and the cousin never saw it.
5. Nobody moves my things or plays out of turn, and a move that's refused costs me nothing.
6. Nobody can hold up a parcel, or the game, for ever.
