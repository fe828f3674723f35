# Notes

## Rules that must always hold
1. A module counts once per page, however many paths reach it, and not at all if none does. Every figure uses the sizes on its own page. From a metafile, a page's size is exactly the `bytes` of its files, each counted once.
2. The saving shown for removing an import is exactly the bytes that would become unreachable.
3. A half-written report never replaces the last complete one, and a complete one that holds still always gets shown.
4. Every byte by which a page changed is explained once, so its rows add up to its change and each new byte is in exactly one lump. A lump is pinned on the imports that brought it in, each of which brings in all of it. It's never pinned on an innocent import, nor on one that lies wholly inside the new code.
5. The chain shown is a real chain of imports, from the page down. It goes round in a circle only for an import that just closes a cycle.
6. The allowance shown is the page's budget less its size, and a page that's over by one byte says so.
7. A new build or `s` selects a page that has just gone over its budget, if any has. Otherwise no page has gained more than the one that it selects.
8. From 80 columns by 12 rows up, each new build shows its selected page, its row and that row's boxes, whatever was pressed before.
9. Neither `z` nor the size of the screen changes a figure, or which page and row are selected.
10. An upgrade that changes only a package's folder in `node_modules/.pnpm/`, and its modules' sizes, blames no import. One limit of this is a module that imports two versions of a package, and goes from 1 and 2 to 2 and 3. That's taken to mean that it still uses 2, and has moved from 1 to 3, since a report can't tell it from two upgrades. If it was two, a second version of what those depend on can be called new.

## Other rules that a user would notice

### Reading the report
- The report is read every 210 ms, and counts once it has been seen to stay the same for 200 ms. That goes for every report, even one that's saved by renaming.
- A report that's missing, unreadable, has no pages, lists a page or a module twice, imports a module that it doesn't list, or whose sizes add up to over 2^56 is treated like a half-written one. The screen says why in at most three lines, and the program keeps watching.
- A needed field that's null is named, with `is null` and no advice, but a `budget` that's null is no budget. One that isn't written as a whole number, such as `2.2e5`, is refused.
- A rebuild with the same pages and modules, in whatever order, isn't a new build, and the last explanation stays. If either of the two is a metafile, only what's on the pages counts: their modules, imports, sizes and budgets, and the bundler's own code. So a metafile that only takes away a report's budgets is a new build. So is a build in which only one of pnpm's folders changes, though in a metafile only if that's on a page.
- Analyzing a build takes time in proportion to pages times the size of the report, such as 2 s with 10,000 small pages and 12 s with 30,000. The owner accepts that. A metafile takes two or three times as long, and a build in which pnpm has moved modules on every page up to four times. If the pages have several versions of such a package, that takes about a third longer, or three times as long with 100,000 versions. Opening a page also takes time and memory in proportion to its rows, which only shows if there are billions: up to 9 s and 5.5 GB if old code imports every module of a new chain of 100,000.

### Metafiles
- A report with `inputs` and `outputs`, and no `pages`, is a metafile. It's also refused if it has two pages of one name, has a name twice in its own `inputs` or `outputs`, names an input or an output that it doesn't list, or has an output whose modules add up to more than its `bytes`. That goes for lazy code too.
- An output may list an input several times, and its `bytesInOutput` are added up.
- Imports of every kind count, except those that are marked `external`, and a `dynamic-import` of a lazy output's `entryPoint`. A module that's reached is on the page even at 0 bytes, and if it later gains some, that's its own code.
- Each module that has bytes in a page's files, and that its `entryPoint` doesn't reach, is one more entry of that page, unless another such module leads to it, even through modules of 0 bytes. In a circle of them that no other leads to, the first by name is the entry.
- Such an entry's rows have `(indirect)` in place of the page's name. Its chain, the order of a lump's imports and `It would still come in through` all go by the page's name.
- The rest of those files is the bundler's own code, which is in no saving or lump, and isn't new code. Its change, if any, is the page's last row. A new page had none of it, and nor does a report that isn't a metafile.

### Budgets
- The last `--budget NAME=SIZE` for a name wins, and so does the last `--budget SIZE`. The name ends at the last `=`. An empty name or a bad size is refused at the start, even if a later budget would win.
- While the latest build lacks a page that a budget names, and there's no other warning, one line says so for the first such name given.

### Matching two builds
- Pages and modules are matched by name, even if the format changes. A page that leaves the report leaves the screen.
- The exception is modules whose names differ only in the folder right after `node_modules/.pnpm/`, which are copies of one module. That `node_modules` is a whole folder's name, and a name may have several such folders. A module that's matched with a copy is old code, under its latest name. A page's own name is never matched that way, even in a metafile.
- A version is the files that share the last such folder, and the package's own folder after it. If a page has several versions of a package, and any file of it has come under a new whole name, the old version is the one that its earlier importers use now:
  - If any of them still uses it, it's old, and a version that the others moved to is new.
  - Otherwise the version that they moved to is old, and the earlier one is new if it's still on the page. If they moved to several for the same file, only as many count as the page had copies of that file, by the importer's name. If one importer left several versions, all that it moved to are old.
  - If none of them uses the package any more, the rule says nothing. So a version that no earlier importer went to is new, except for its copies of files that left with such a version.
  - A version that's old for one reason isn't new for another. No file of a new version is matched with anything.
- There, an importer is a module outside those folders, or a whole version, which goes by what it has become. In a circle of packages that each have several versions, one is settled without waiting for the rest. But old code is never blamed for importing a module by the same whole name as before: that version is then old after all.
- If no file of the package has come under a new whole name, its versions go by their names, whoever imports them now. So if `a` moves to a version that the page already has, while a new widget takes up the one that it left, the widget is blamed for just its own bytes, and its row has the full saving.
- The other copies are matched one to one, and on each page by itself. First go those with the same whole name, unless that version's importers have all moved on. Then, if just one copy came and one left, those two. Then those that the same old code imports, nearest to what's matched already and then by the importer's name. The rest, and any ties, go in order of name.

### Blame
- Only an import from the page's old code, or a page's entry, into a module that's new to the page can be blamed. It brings in each new module that it reaches through new modules alone.
- New modules that are brought in by exactly the same imports are one lump, which names all of them. So an import may be in several lumps, and has its own saving and chain in each. That saving can be more than the growth that's pinned on it, if old code is now reached only through it.
- A lump's imports are in order of the importer's full name, and then of the imported module's. Lumps are largest first. Ties go by the module that their first import names, and then by their own first module's name.
- An import only closes a cycle if the page can't reach the importer except through the module that it imports. It's neither blamed nor followed, even between two new modules. Several lines that import the same module from one file are one import.

### The screen
- Pages are in order of name. All bars share one scale, and a kB is 1,000 bytes. A change of 0 bytes is left blank.
- A row of a lump that has several imports has a third box, with that lump's size and its modules, largest first.
- After a new build or `s`, the first row is selected and the boxes below start afresh, even if the page is the one that was selected before.
- Before the first build, `s` already chooses what later builds are compared with, and `z` does nothing.
- `z` gives the box that has the focus all the room between the top line, with any warning, and the key help. The room goes with the focus, and Tab reaches every box, even one whose text fits. A second `z` brings back the others, with the same focus. A report that's refused, or that's the same build again, doesn't bring them back.
- The pages take up to a third of the room. On a screen of at least 80 columns and 12 to 15 rows, they give up all but the selected one's row if they have to, so that the selected row under it shows, with two lines of each box below. A warning may take lines from those boxes, but never the two rows.
- Pages' names get 24 columns, or half of what they share with the bars if that's more, but no more than the longest needs. One that's too long keeps a quarter of its columns, rounded down, for its start, then `…`, and whatever is left for its end. No character is split, nor an accent parted from its letter. Elsewhere a name that's cut keeps its end, even a page's in the row of its entry.
- In the title over the rows, only the page's name is cut, until it's down to 12 columns. After that, which takes a screen of under 80 columns, the words lose their end.
- On a narrow screen a page's row gives up its bar, its change, its size and its name, in that order, so that the allowance always shows. Below 16 columns that may be just `over` or `left`, which needs 7. The help for the keys takes at most four lines, and is shorter below 80 columns.
