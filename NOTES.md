# Notes

## Open questions about the spec
- **When are two addresses the same?** Only when a browser would open the same thing: the case of
  the scheme and host, a default port and the slash after a bare host don't count. `http` and
  `https`, `www.`, a final slash, queries and fragments all do, since a wrong merge loses a link.
- **Where does a link go if it has `python` but not `programming`, which `python` belongs in?** It
  can't go in `programming/python`, so it goes in a `python` folder at the top, if enough links are
  like it. One tag can therefore name several folders.
- **Are `Python` and `python` one tag?** Yes. "A tag it really had" ignores case.
- **Do the folders in an export count as tags?** No, and they aren't kept.

## Rules that must always hold
1. Each distinct address appears exactly once. None is lost, and none is made up.
2. A link keeps the earliest date on which I saved it.
3. A link only sits under folders named for tags that it really had, or in the unsorted folder.
4. Every tag that's missing from a link's folder path is reported, and no other is.
5. No folder is deeper than I allowed, and none but the unsorted folder is tiny.
6. My export is never overwritten.
