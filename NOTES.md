# Notes

## Open questions
- **Does "except" close what it names?** The spec says that a notice overrides only what it covers,
  so here it doesn't: what's excepted stays as the other sentences and earlier notices have it. A
  reader may well take "open, except the sanctuary" to mean that the sanctuary is closed, so the
  editor warns whenever something that an opening excepts is open anyway.
- **Is an opening with a narrower closure in the same notice a contradiction?** Here it is. Neither
  the later nor the narrower sentence wins, and the manager settles it, usually with "except".
- **Does exporting put a notice in force?** Here it does, for good. A mistake is mended by a later
  notice.

## Rules that must always hold
1. A later notice overrides an earlier one only for the places, gear and hours it covers.
2. Every open period in the summary traces to a sentence that opens it, and nothing that's open is
   left out. What no sentence opens is closed.
3. A notice that contradicts itself, or has a sentence that wasn't understood, is never exported.
4. What's highlighted for the caret's sentence is exactly what would be different without it.
5. Once I've exported a notice, its meaning never changes, whatever I later do to my list.
6. A crash or a full disk never loses an exported notice, or leaves one half issued.
