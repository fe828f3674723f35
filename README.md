# Why the Page Grew

`grew` watches a website's build report, which can be esbuild's metafile. After each build it redraws a size bar for every page, and names the import that brought in each new lump of code.

```text
Why the Page Grew  report.json                                 build 2 against 1
╭ Pages ───────────────────────────────────────────────────────────────────────╮
│  /         ████████████████████··········· 156.7 kB             93.3 kB left │
│  /account  ████████████████████··········· 156.4 kB             93.6 kB left │
│▸ /checkout █████████████████████▓▓▓▓▓▓▓▒▒  239.5 kB  +73.7 kB   19.5 kB over │
│  /search   ███████████████████████········ 178.5 kB             71.5 kB left │
╰──────────────────────────────────────────────────────────────────────────────╯
╭ Why /checkout grew by 73.7 kB ───────────────────────────────────────────────╮
│▸  +73.6 kB src/delivery.js → moment/moment.js                  saves 73.6 kB │
│      +60 B src/delivery.js                                      its own code │
╰──────────────────────────────────────────────────────────────────────────────╯
╭ Chain ───────────────────────────────╮╭ Without this import ─────────────────╮
│/checkout                             ││Saves 73,600 bytes in 4 modules.      │
│→ src/pages/checkout.js               ││19.5 kB over → 54.1 kB left           │
│→ src/cart.js                         ││ 58.9 kB moment/moment.js             │
│→ src/delivery.js                     ││  8.2 kB moment/locale/ru.js          │
│→ node_modules/moment/moment.js   new ││  3.4 kB moment/locale/fr.js          │
│                                      ││  3.1 kB moment/locale/de.js          │
╰──────────────────────────────────────╯╰──────────────────────────────────────╯
```

In a bar, `█` was there before, `▓` is growth, `▒` is over the budget, and `·` is the allowance that's left.

After a new build or `s`, one page is selected for you:

- If any pages have just gone over their budgets, it's one of those. A page has just gone over if it's over now, and its size in the build that it's compared with was within the budget that it has now. A new page had a size of 0.
- Of those, or else of all the pages, it's the one with the largest gain. That's the sum of the amounts in its rows that have a `+`: lumps, modules' own code and the bundler's. What shrank or left isn't taken off.
- In a tie, the page that was selected stays if it's one of those tied. Otherwise the first by name wins.

A page's name that's too long for its row loses its middle, as in `/de/do…rted/installation`. Names that differ only in the part that's cut still look alike. A wider screen shows more of them, and the chain starts with the selected page's whole name.

Only an import from the page's old code, or one of its entries, is blamed. New code that several of them bring in is one lump, which is counted once and names them all. Its modules are in a box of their own, apart from what removing the selected import would save:

```text
╭ Why / grew by 10.6 kB ───────────────────────────────────────────────────────╮
│▸   +9.6 kB app → debounce                                        saves 500 B │
│    also by app → merge                                           saves 500 B │
│     +500 B app → debounce                                        saves 500 B │
│     +500 B app → merge                                           saves 500 B │
╰──────────────────────────────────────────────────────────────────────────────╯
╭ Chain ───────────────╮╭ Without this import ─────────╮╭ Shared lump ─────────╮
│/                     ││Saves 500 bytes in 1 module.  ││9.6 kB in 12 modules  │
│→ app                 ││238.4 kB left → 238.9 kB left ││   800 B h0          ┃│
│→ debounce        new ││   500 B debounce             ││   800 B h1           │
╰──────────────────────╯╰──────────────────────────────╯╰──────────────────────╯
```

## Running it

    stet build -o tmp/grew
    cp demo/1.json tmp/report.json
    tmp/grew tmp/report.json

Then play the bundler from another terminal, a line at a time:

    cp demo/2.json tmp/report.json               # one line brings in moment
    head -c 900 demo/3.json > tmp/report.json    # a half-written report changes nothing
    cp demo/3.json tmp/report.json               # two imports share the blame for lodash

`--budget 170kB` sets the budget for pages that have none in the report. It's 250 kB by default. `--budget /checkout=200kB` sets one page's, whatever the report says, and may be given many times. If no page has that name, the screen says so.

| Key | What it does |
|-|-|
| ↑ ↓, Page Up, Page Down, Home, End | Select a page or a row, or scroll |
| Tab, Shift-Tab | Go to the next box, or the one before |
| i | Switch between the page's changes and all of its imports, by what each would save |
| z | Give the box that has the focus all the room, or bring back the others. A new build or `s` brings them back too |
| s | Compare with the first build since starting, or again with the build before |
| q | Quit |

A pane of 80 columns by 12 rows is enough for the selected page, the selected row under it, and two lines of each box below. For the whole chain, Tab to it and press `z`.

## With esbuild

Have each build write a metafile, and watch that:

    esbuild ENTRIES --bundle --minify --outdir=out --metafile=meta.json
    tmp/grew meta.json --budget src/pay.js=120kB

To try it without esbuild, run the second line, and then these from another terminal:

    cp demo/meta1.json meta.json    # the chart is loaded lazily
    cp demo/meta2.json meta.json    # and now it isn't

```text
╭ Pages ───────────────────────────────────────────────────────────────────────╮
│  src/home.js ███████······················  55.3 kB            194.7 kB left │
│▸ src/pay.js  ███████▓▓▓▓▓▓▓▒▒              135.4 kB  +81.1 kB   15.4 kB over │
╰──────────────────────────────────────────────────────────────────────────────╯
╭ Why src/pay.js grew by 81.1 kB ──────────────────────────────────────────────╮
│▸  +81.0 kB src/pay.js → src/chart.js                           saves 81.0 kB │
│     +100 B the bundler's own code                                            │
╰──────────────────────────────────────────────────────────────────────────────╯
```

Each output with an `entryPoint` is a page of that name, unless some output imports it with a `dynamic-import`. Its files are that output, its `cssBundle`, and all that those reach by an `import-statement`, so lazy code, images and source maps don't count. A module's size is what it has in those files, so it can differ from page to page. The rest is the bundler's own code. A metafile has no budgets, so give them with `--budget`.

Code that's in those files though the entry point doesn't reach it, such as a lazy module's styles, is pinned on `(indirect)`, as in `(indirect) → src/map.css`.

There are four limits:

- Sizes are before compression.
- An entry that's also loaded lazily isn't a page.
- Lazy imports aren't followed. So lazy code isn't named, and a saving can be too high if lazy code imports the same style sheet.
- A metafile doesn't say which names an import uses, so savings and blame go by whole modules.

## With pnpm

pnpm keeps each package in a folder that's named for its version, so modules whose names differ only in the folder right after `node_modules/.pnpm/` are taken for the same one, and an upgrade shows as their `own code`. If a page has several versions of a package they're matched one to one, so an extra copy is still new code.

A report can't always say which version is the extra one, so that's a guess: the old version is the one that its earlier importers use now. If any of them still uses the version that it had, the imports that moved are blamed for the second. Otherwise the version that they moved to is old, and whatever keeps the earlier one on the page is blamed.

## With another bundler

Have each build write this JSON. `budget` is optional, other fields are ignored, and sizes are in bytes. List only the imports that load with the page, so leave out lazy ones. Every module that's imported has to be listed, once. It's safest to write the report under another name and then rename it.

```json
{
  "pages": [{"name": "/checkout", "entries": ["src/checkout.js"], "budget": 220000}],
  "modules": [
    {"name": "src/checkout.js", "bytes": 9800, "imports": ["node_modules/moment/moment.js"]},
    {"name": "node_modules/moment/moment.js", "bytes": 58900, "imports": []}
  ]
}
```

## What's proved

The proofs cover the working out, from the report's decoded and sorted JSON to the answers. Making the rows and boxes that show those answers is only tested, except where this list says otherwise. The proofs don't rule out a panic, which would leave the build before on the screen with a warning.

- **The build** has just the pages, budgets, modules, sizes and imports that the report lists, and no page or module twice.
- **From a metafile,** the pages, their files and the imports that count are just those that "With esbuild" describes, with the details in NOTES.md. A page's size is exactly the bytes of its files, each counted once, and a module's is the sum of what it has in them. A page's entries are its entry point, and each module with bytes in its files that neither the entry point nor another such module leads to. Of a circle of them that no other leads to, just the first is an entry.
- **A page's size** counts the bundler's own code and each module that it reaches once, and no others. Its change is that size less the one before. Here and below, each module counts at its size on that page.
- **The saving** for the selected import is exactly the bytes that would become unreachable, and the modules that would go are exactly those. If none would go, the other importer that's named is a real one, and stays on the page. The saving in each row is exact too, given the first check below.
- **What changed.** Once the two builds' modules are matched, a page's new modules are exactly those with no earlier match, and those that left are exactly those with no later one. Its edits are exactly the matches whose size changed. Their bytes, with the change in the bundler's own code, add up to the page's change.
- **Matching.** A module can only be matched with the one of its whole name, or with a copy: the same file in another of pnpm's folders. No two share a match. Unless the page has several versions of its package, a module is matched with the one of its whole name if the page had that, and one in such a folder is new only if the page has more copies of it than it had. Finding the folder and the version in a name is only tested, and so is the guess at which of several versions is old.
- **Who is blamed,** given that matching and the checks below:
  - The imports that can be blamed are exactly the real ones from old code into new, apart from those that only close a cycle. In the earlier build, the importer didn't import a module of that whole name.
  - Each new module is in exactly one lump, and no other is in any. A lump's bytes are its modules', and the lumps add up to the new code.
  - Each import that a lump names brings in all of it, and no other brings in any of it. Every chain from the page to one of its modules passes through an import that it names.
  - The import in a lump's row brings in all of that lump.
- **The chain** is a real chain of imports from the page down. It ends in the selected row's import or module, and marks just the new modules. It doesn't pass through the imported module on the way, unless the import only closes a cycle.
- **The allowance** is the budget less the size. The budget is the last that was given with the page's name, or else the report's, or else the default. Its text ends in `over` just if the page is over, and the row's other parts leave room for it.
- **A report** replaces the last one only if it was the same on every look for at least 200 ms and the reader accepts it. That doesn't rule out a half-written one that's a valid report in itself, if its writer stalls. A report that passes both tests always becomes the latest build, unless it changes no page's budget, modules, imports or sizes.
- **Nothing is stale.** The latest build is compared with the earlier one that you chose. The sizes, the savings and the chain are never left over from another build, page or row.
- **The page that's selected** by a new build or `s` has the largest gain of those that have just gone over their budgets, or of all the pages if none has. A gain here is the sum of what grew: new modules, old ones and the bundler's own code.
- **The zoom** changes no figure, nor which page and row are selected. A new build or `s` ends it, and no other report does.
- **The room for the pages.** On a screen of at least 80 columns and 12 to 15 rows, the list of pages shrinks, to one line if it must, to leave seven rows for the boxes below. In a row of at least 70 columns, a page's name is cut only once it has 24 columns and half of the room that it shares with the bar. Measuring the names is only tested.

## What's checked on every call

Three steps test their own answer. The first two panic if it's wrong. It's proved that an answer which passes is right. That they always come to one is only tested.

1. The dominator tree, from which the rows' savings come, and which says what only closes a cycle. It's proved to have every real dominator, and checked to have no others.
2. The groups of new modules that import each other, which come from the graph library.
3. The guess at which version is old. If it would blame old code for importing a module by the same whole name as before, that version is taken for old, and the guess is made again.

## What's only tested

- Decoding and sorting the JSON, telling the two formats apart, and that the reader accepts a whole report in any order and refuses one that's cut off at any byte. So are the other reasons for refusing a metafile.
- That a rebuild which changes nothing is never taken for a new build, and nor is a metafile which leaves every page the same.
- Which names are copies of each other, and which of several copies are matched. The rows are compared with a plain model, in both formats, as up to 12 modules, which are copies of three files, move among pnpm's folders. They're also compared with what really happened, when some of 12 versions of four packages are upgraded and one new import brings in others. That renaming whole folders blames no import, on a page with several versions, is tested too.
- Reading `--budget` and passing it on to each build, and the line about a name that no page has.
- That modules with the same imports share one lump, and that each lump, import, edit and removal, and the bundler's change, gets one row with the right amount, in the right order. These are compared with plain models, on generated sites of up to four pages and 16 modules, in which pages, modules and imports come and go, and on generated metafiles of six outputs and up to 12 modules.
- The allowance that a page would have without the selected import, what the box of a shared lump lists, the sizes beside the modules in a box, that a chain takes the shortest way that it may, and the bars.
- Which page wins a tie, that its first row is selected, and that a page's gain is the sum of its rows with a `+`. The choice is compared with the same models, after each build and each `s`, from any page and row.
- Looking at the file on time, the keys, scrolling, rounding sizes, cutting long names, titles and warnings, which rows say `(indirect)`, and putting all of these answers on the screen. The drawn figures are compared with the model, and `over` or `left` is looked for at every width from 7 to 120 columns.
- That a short pane really shows the selected page, its row and two lines of each box, whatever was pressed before a build. That Tab reaches every box, that `z` gives the room to the one with the focus, and that resizing leaves the selection alone. These are tried on generated sites of up to 34 pages.
- Speed. Scripts run the built program on up to 100,000 modules, upgrade all of those at once, with and without their earlier versions, and check that a lump of 20,000 modules and 200 imports shows within two seconds, and a new import in a metafile of 100 pages and 10,000 modules within three.
