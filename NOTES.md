# Notes

## Open questions about the spec
- **Which report format?** SPEC.md names no bundler, so the program reads a small JSON format of its own, which README.md gives. A real bundler needs a plugin or a script to write it.
- **Who is responsible when several imports bring in the same new code?** SPEC.md asks for "the single import", but then removing any one of them saves nothing. The lump is counted once, and all of them are named.
- **Where does a page's allowance come from?** From the page's `budget` in the report, or else from `--budget`, which is 250 kB unless it's given.
- **Growth since when?** Since the build before. One key switches to the first build that the program saw, so that the next save doesn't hide a lump for good.

## Rules that must always hold
1. A module counts once per page, however many paths reach it, and not at all if none does.
2. The saving shown for removing an import is exactly the bytes that would become unreachable.
3. A half-written report never replaces the last complete one, and a complete one always gets shown.
4. Every byte by which a page changed is explained once, and new code is pinned on the import that brought it in, never on an innocent one.
5. The chain shown is a real chain of imports, from the page down.
6. The allowance shown is the page's budget less its size, and a page that's over by one byte says so.
