# Notes

## Open questions about the spec
- Should the rule for the old version apply when no file of the package has a new whole name? Say that `a` moves to a version which the page already has, while a new widget takes up the one that it left. For now both versions go by their names, so the widget is blamed for just its own bytes, and its row has the full saving.
- One module may import two versions of a package, and go from 1 and 2 to 2 and 3. That's taken to mean that it still uses 2, though it might be two upgrades. Then a second version of what those depend on could be called new, which rule 14 wouldn't allow of two upgrades. A report can't tell the two apart.

## Rules that must always hold
1. A module counts once per page, however many paths reach it, and not at all if none does.
2. The saving shown for removing an import is exactly the bytes that would become unreachable.
3. A half-written report never replaces the last complete one, and a complete one that holds still always gets shown.
4. Every byte by which a page changed is explained once, and new code is pinned on the import that brought it in, never on an innocent one.
5. The chain shown is a real chain of imports, from the page down. It goes round in a circle only for an import that just closes a cycle.
6. The allowance shown is the page's budget less its size, and a page that's over by one byte says so.
7. No growth is pinned on an import that lies wholly inside the new code.
8. Every new byte is in exactly one lump, and each import named for a lump brings in all of it.
9. From 80 columns by 12 rows up, each new build shows its selected page, its row and that row's boxes, whatever was pressed before.
10. Neither `z` nor the size of the screen changes a figure, or which page and row are selected.
11. From a metafile, a page's size is exactly the `bytes` of its files, each counted once, and its rows add up to its change. Every figure uses the sizes on its own page.
12. If any page has just gone over its budget, a new build or `s` selects one that has.
13. Otherwise no page has gained more than the one that it selects.
14. An upgrade that changes only a package's folder in `node_modules/.pnpm/`, and its modules' sizes, blames no import.
15. Reports that have no such folder are matched by whole names alone, and lose no speed to it.

## Other rules that a user would notice
- The report is read every 210 ms, and counts once it has been seen to stay the same for 200 ms. That goes for every report, even one that's saved by renaming, so one that's overwritten within about half a second may be missed. A writer that stalls for longer than 200 ms on a report that's valid and whole in itself can't be told from one that has finished.
- A report that's missing, unreadable, has no pages, lists a page or a module twice, imports a module that it doesn't list, or whose sizes add up to over 2^56 is treated like a half-written one. The screen says why in at most three lines, and the program keeps watching. A needed field that's null is named, with `is null` and no advice.
- A report with `inputs` and `outputs`, and no `pages`, is a metafile. It's also refused if it has two pages of one name, names an input or an output that it doesn't list, or has an output whose modules add up to more than its `bytes`. That goes for lazy code too. Imports that are marked `external` are ignored.
- An output may list an input several times, and its `bytesInOutput` are added up. A name that's twice in the metafile's own `inputs` or `outputs` is refused.
- In a metafile, imports of every kind count, except a `dynamic-import` of a lazy output's `entryPoint`. A module that's reached is on the page even at 0 bytes, and if it later gains some, that's its own code.
- Each module that has bytes in a page's files, and that its `entryPoint` doesn't reach, is one more entry of that page, unless another such module leads to it, even through modules of 0 bytes. In a circle of them that no other leads to, the first by name is the entry.
- Such an entry's rows have `(indirect)` in place of the page's name. Its chain, the order of a lump's imports and `It would still come in through` all go by the page's name.
- The rest of those files is the bundler's own code, which is in no saving or lump, and isn't new code. Its change, if any, is the page's last row. A new page had none of it, and nor does a report that isn't a metafile.
- A rebuild with the same pages and modules, in whatever order, isn't a new build, and the last explanation stays. If either of the two is a metafile, only what's on the pages counts: their modules, imports, sizes and budgets, and the bundler's own code. So a metafile that only takes away a report's budgets is a new build.
- The last `--budget NAME=SIZE` for a name wins, and so does the last `--budget SIZE`. The name ends at the last `=`. An empty name or a bad size is refused at the start, even if a later budget would win.
- While the latest build lacks a page that a budget names, and there's no other warning, one line says so for the first such name given.
- A page's allowance comes from `--budget NAME=SIZE`, or else from its `budget` in the report, or else from `--budget SIZE`. Growth is since the build before, or with `s` since the first that the program saw.
- Pages and modules are matched between builds by name, even if the format changes, so a renamed module is one that left and one that's new. A page that leaves the report leaves the screen.
- The exception is modules whose names differ only in the folder right after `node_modules/.pnpm/`, which are copies of one module. That `node_modules` is a whole folder's name, and a name may have several such folders. A page's own name is never matched that way, even in a metafile.
- A version is the files that share the last such folder, and the package's own folder after it. If a page has several versions of a package, and any file of it has come under a new whole name, the old version is the one that its earlier importers use now:
  - If any of them still uses it, it's old, and a version that the others moved to is new.
  - Otherwise the version that they moved to is old, and the earlier one is new if it's still on the page. If they moved to several for the same file, only as many count as the page had copies of that file, by the importer's name. If one importer left several versions, all that it moved to are old.
  - If none of them uses the package any more, the rule says nothing. So a version that no earlier importer went to is new, except for its copies of files that left with such a version.
  - A version that's old for one reason isn't new for another. No file of a new version is matched with anything.
- There, an importer is a module outside those folders, or a whole version, which goes by what it has become. In a circle of packages that each have several versions, one is settled without waiting for the rest. But old code is never blamed for importing a module by the same whole name as before: that version is then old after all.
- The other copies are matched one to one, and on each page by itself. First go those with the same whole name, unless that version's importers have all moved on. Then, if just one copy came and one left, those two. Then those that the same old code imports, nearest to what's matched already and then by the importer's name. The rest, and any ties, go in order of name.
- A module that's matched with a copy is old code, under its latest name. A build in which only such a folder changes is still a new build, though in a metafile only if that's on a page.
- Only an import from the page's old code, or a page's entry, into a module that's new to the page can be blamed. It brings in each new module that it reaches through new modules alone.
- New modules that are brought in by exactly the same imports are one lump, which is counted once and names all of them. So an import may be in several lumps, and has its own saving and chain in each.
- A lump's imports are in order of the importer's full name, and then of the imported module's. Lumps are largest first. Ties go by the module that their first import names, and then by their own first module's name.
- A row of a lump that has several imports has a third box, with that lump's size and its modules, largest first. The box beside it still has just what removing the one import would save.
- An import only closes a cycle if the page can't reach the importer except through the module that it imports. It's neither blamed nor followed, even between two new modules. Several lines that import the same module from one file are one import.
- An import's saving can be more than the growth that's pinned on it, if old code is now reached only through it.
- After a rebuild or `s`, a page is chosen as README.md says. Even if it's the one that was selected, its first row is selected, and the boxes below start afresh.
- The pages take up to a third of the room. On a screen of at least 80 columns and 12 to 15 rows, they give up all but the selected one's row if they have to, so that the selected row under it shows, with two lines of each box below. A warning may take lines from those boxes, but never the two rows.
- `z` gives the box that has the focus all the room between the top line, with any warning, and the key help. The room goes with the focus, and Tab reaches every box, even one whose text fits. A second `z` brings back the others, with the same page, row and focus.
- A new build or `s` also brings back all the boxes. A report that's refused, or that's the same build again, doesn't. Before the first build, `z` does nothing.
- Pages are in order of name. All bars share one scale, and a kB is 1,000 bytes.
- Pages' names get 24 columns, or half of what they share with the bars if that's more, but no more than the longest needs. One that's too long keeps a quarter of its columns, rounded down, for its start, then `…`, and whatever is left for its end. No character is split, nor an accent parted from its letter. Elsewhere a name that's cut keeps its end, even a page's in the row of its entry.
- In the title over the rows, only the page's name is cut, until it's down to 12 columns. After that, which takes a screen of under 80 columns, the words lose their end.
- On a narrow screen a page's row gives up its bar, its change, its size and its name, in that order, so that the allowance always shows. Below 16 columns that may be just `over` or `left`, which needs 7. The help for the keys takes at most four lines, and is shorter below 80 columns.
- Nothing is saved, so the first build after a start has nothing to be compared with.
- Keys wait while a new build is analyzed. That takes time in proportion to pages times the size of the report: a second or so if 200 pages each reach 50,000 modules, 2 s with 10,000 small pages and 12 s with 30,000. The owner accepts that. A metafile takes two or three times as long, and a build in which pnpm has moved modules on every page up to four times. If the pages have several versions of such a package, that takes about a third longer, or three times as long with 100,000 versions. Opening a page also takes time and memory in proportion to its rows, which only shows if there are billions: up to 9 s and 5.5 GB if old code imports every module of a new chain of 100,000.
