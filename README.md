# Why the Page Grew

One innocent line can add a whole library to a web page. `grew` shows you which line it was. It runs in a terminal and watches your site's build report, which can be esbuild's metafile. After each build it redraws a size bar for every page, and names the import that brought in each new lump of code.

```text
Why the Page Grew  report.json                                 build 2 against 1
╭ Pages ───────────────────────────────────────────────────────────────────────╮
│  /         ████████████████████··········· 156.7 kB             93.3 kB left │
│  /account  ████████████████████··········· 156.4 kB             93.6 kB left │
│▸ /checkout █████████████████████▓▓▓▓▓▓▓▒▒  239.5 kB  +73.7 kB   19.5 kB over │
│  /search   ███████████████████████········ 178.5 kB             71.5 kB left │
╰──────────────────────────────────────────────────────────────────────────────╯
╭ Why /checkout grew by 73.7 kB ───────────────────────────────────────────────╮
│▸  +73.6 kB src/delivery.js → moment/moment.js                  saves 73.6 kB │
│      +60 B src/delivery.js                                      its own code │
╰──────────────────────────────────────────────────────────────────────────────╯
╭ Chain ───────────────────────────────╮╭ Without this import ─────────────────╮
│/checkout                             ││Saves 73,600 bytes in 4 modules.      │
│→ src/pages/checkout.js               ││19.5 kB over → 54.1 kB left           │
│→ src/cart.js                         ││ 58.9 kB moment/moment.js             │
│→ src/delivery.js                     ││  8.2 kB moment/locale/ru.js          │
│→ node_modules/moment/moment.js   new ││  3.4 kB moment/locale/fr.js          │
│                                      ││  3.1 kB moment/locale/de.js          │
╰──────────────────────────────────────╯╰──────────────────────────────────────╯
```

## Running it

From the project's folder, build the program and start it on a sample report:

    stet build -o tmp/grew
    cp demo/1.json tmp/report.json
    tmp/grew tmp/report.json

Then play the bundler from another terminal in the same folder, a line at a time. The first line gives the screen above.

    cp demo/2.json tmp/report.json               # one line brings in moment
    head -c 900 demo/3.json > tmp/report.json    # a half-written report changes nothing
    cp demo/3.json tmp/report.json               # two imports share the blame for lodash

| Key | What it does |
|-|-|
| ↑ ↓, Page Up, Page Down, Home, End | Select a page or a row, or scroll |
| Tab, Shift-Tab | Go to the next box, or the one before |
| i | Switch between the page's changes and all of its imports, by what each would save |
| z | Give the box that has the focus all the room, or bring back the others. A new build or `s` brings them back too |
| s | Compare with the first build since starting, or again with the build before |
| q | Quit |

A page that has no budget in the report gets 250 kB, which you can change with `--budget 170kB`. To set one page's budget, whatever the report says, use `--budget /checkout=200kB`. You can give that for as many pages as you like.

### Reading the screen

The top box lists the pages. In a bar, `█` was there before, `▓` is growth, `▒` is over the budget, and `·` is the allowance that's left.

The middle box has a row for each change to the selected page. The boxes below it show the chain of imports that leads to the selected row, and what you would save by removing its import. A pane of 80 columns by 12 rows is enough for two lines of each. To see a long chain whole, Tab to it and press `z`.

New code that several imports bring in is one lump, which is counted once and names them all. Removing just one of those imports won't save that code, so its modules have a box of their own:

```text
╭ Why / grew by 10.6 kB ───────────────────────────────────────────────────────╮
│▸   +9.6 kB app → debounce                                        saves 500 B │
│    also by app → merge                                           saves 500 B │
│     +500 B app → debounce                                        saves 500 B │
│     +500 B app → merge                                           saves 500 B │
╰──────────────────────────────────────────────────────────────────────────────╯
╭ Chain ───────────────╮╭ Without this import ─────────╮╭ Shared lump ─────────╮
│/                     ││Saves 500 bytes in 1 module.  ││9.6 kB in 12 modules  │
│→ app                 ││238.4 kB left → 238.9 kB left ││   800 B h0          ┃│
│→ debounce        new ││   500 B debounce             ││   800 B h1           │
╰──────────────────────╯╰──────────────────────────────╯╰──────────────────────╯
```

After a new build or `s`, one page is selected for you:

- If any pages have just gone over their budgets, it's one of those. A page has just gone over if it's over now, and its size in the build that it's compared with was within the budget that it has now. A new page had a size of 0.
- Of those, or else of all the pages, it's the one with the largest gain. That's the sum of the amounts in its rows that have a `+`. What shrank or left isn't taken off.
- In a tie, the page that was selected stays if it's one of those tied. Otherwise the first by name wins.

### With esbuild

Add `--metafile=tmp/meta.json` to your esbuild command, and watch that file. A metafile has no budgets, so give them with `--budget`:

    tmp/grew tmp/meta.json --budget src/pay.js=120kB

To try that without esbuild, run these from another terminal, a line at a time:

    cp demo/meta1.json tmp/meta.json    # the chart is loaded lazily
    cp demo/meta2.json tmp/meta.json    # and now it isn't

```text
╭ Pages ───────────────────────────────────────────────────────────────────────╮
│  src/home.js ███████······················  55.3 kB            194.7 kB left │
│▸ src/pay.js  ███████▓▓▓▓▓▓▓▒▒              135.4 kB  +81.1 kB   15.4 kB over │
╰──────────────────────────────────────────────────────────────────────────────╯
╭ Why src/pay.js grew by 81.1 kB ──────────────────────────────────────────────╮
│▸  +81.0 kB src/pay.js → src/chart.js                           saves 81.0 kB │
│     +100 B the bundler's own code                                            │
╰──────────────────────────────────────────────────────────────────────────────╯
```

Each output with an `entryPoint` is a page of that name, unless some output imports it with a `dynamic-import`. Its files are that output, its `cssBundle`, and all that those reach by an `import-statement`, so lazy code, images and source maps don't count. A module's size is what it has in those files, so it can differ from page to page. The rest is the bundler's own code.

Code that's in those files though the entry point doesn't reach it, such as a lazy module's styles, is pinned on `(indirect)`, as in `(indirect) → src/map.css`.

### With another bundler

Have each build write this JSON. `budget` is optional, other fields are ignored, and sizes are in bytes. List only the imports that load with the page, so leave out lazy ones. Every module that's imported has to be listed, once.

```json
{
  "pages": [{"name": "/checkout", "entries": ["src/checkout.js"], "budget": 220000}],
  "modules": [
    {"name": "src/checkout.js", "bytes": 9800, "imports": ["node_modules/moment/moment.js"]},
    {"name": "node_modules/moment/moment.js", "bytes": 58900, "imports": []}
  ]
}
```

### With pnpm

pnpm keeps each package in a folder that's named for its version, right after `node_modules/.pnpm/`. Modules whose names differ only in that folder are taken for the same one, so an upgrade shows as their `own code`. If a page has several versions of a package, they're matched one to one, and an extra copy is new code.

## Limits

These apply to any report:

- Nothing is saved, so the first build after a start has nothing to be compared with.
- A page that's over its budget at the start, or because its budget is cut, isn't selected for that, and may be off the screen.
- A renamed module shows as one that left and one that's new, unless only pnpm's folder changed.
- A report that's overwritten within about half a second may be missed.
- If a writer stalls for 200 ms on a half-written file that's a valid report in itself, that file is shown. It's safest to write the report under another name and then rename it.
- Keys wait while a build is analyzed. That takes a second or so if 200 pages each reach 50,000 modules, and a few times as long for a metafile or a pnpm upgrade.
- A page's name that's too long for its row loses its middle, as in `/de/do…rted/installation`, so two names can look alike. A wider screen shows more, and the chain starts with the whole name.

These apply to esbuild's metafile:

- Sizes are before compression.
- An entry point that's also loaded lazily isn't a page, and the screen doesn't say that it's left out.
- Lazy imports aren't followed. So lazy code isn't named, and a saving can be too high if lazy code imports the same style sheet.
- A metafile doesn't say which names an import uses, so savings and blame go by whole modules. Using more of a library through its index names no import, and shows as the library's `own code`.

These apply to pnpm:

- A report can't always say which of several versions is the extra one. The guess is that the old version is the one that its earlier importers use now. If any of them still uses the version that it had, the imports that moved are blamed for the second. Otherwise whatever keeps the earlier version on the page is blamed.
- A module that imports versions 1 and 2, and then 2 and 3, is taken to have kept 2. If that was really two upgrades, an import may be blamed for what they depend on.
- If one module drops a package while another takes up a different version of it, no import is named. It looks like an upgrade.
- An entry point that's in a pnpm package is a new page at each upgrade.
- A name that starts with `(disabled):node_modules/` isn't matched across an upgrade, so it shows as new code.

## What's proved, and what's only tested

The proofs cover working out the answers, once the report's JSON has been read. Putting those answers on the screen is only tested, except where this list says otherwise. The proofs don't rule out a panic, which would leave the build before on the screen with a warning.

### Proved

- **The report is taken as written.** The program has just the pages, budgets, modules, sizes and imports that it lists.
- **A metafile is read as "With esbuild" says.** A page's size is exactly the bytes of its files. Its indirect entries are just those that are needed to reach all of the modules that have bytes there.
- **A module counts once per page.** A page's size is the modules that it reaches, with the bundler's own code. Its change is that size less the one before.
- **A saving is exactly the bytes that would become unreachable.** For the selected import, the modules that would go are exactly those. If none would, the other importer that's named is a real one, and stays on the page.
- **Every byte of a change is explained once.** Given which modules of the two builds are matched, exactly the right ones are called new, gone or resized. With the bundler's own code, they add up to the page's change.
- **Modules are matched one to one,** and only with the same name, or the same file in another of pnpm's folders. Unless the page has several versions of its package, a module is matched by its name if the page had that name, and one of pnpm's is new only if the page has more copies of it than before.
- **Only an import from old code into new is blamed.** Given that matching, none of those is overlooked, apart from any that only close a cycle. The importer didn't import a module of that whole name before.
- **Each new module is in exactly one lump,** and the lumps add up to the new code. Each import that a lump names brings in all of it, and the page can't get to it without one of them.
- **The chain is real.** It runs from the page to the selected import or module, and marks just the new modules. It doesn't pass through the imported module on the way, unless the import only closes a cycle.
- **The allowance is the budget less the size.** The budget is the last that was given with the page's name, or else the report's, or else the default. The text ends in `over` just if the page is over, and the row leaves room for it.
- **A report replaces the last one only if it's accepted,** and was the same on every look for at least 200 ms. Such a report always becomes the latest build, unless it changes no page's budget, modules, imports or sizes.
- **Nothing is stale.** The latest build is compared with the one that you chose. No size, saving or chain is left over from another build, page or row.
- **The worst page is selected** by a new build or `s`. It has the largest gain of those that have just gone over, or of all the pages if none has. A gain here is the sum of what grew: new modules, old ones and the bundler's own code.
- **The zoom changes no figure,** nor which page and row are selected. A new build or `s` ends it, and no other report does.
- **The pages leave room for the rest.** From 80 columns, and with 12 to 15 rows, their list shrinks, as far as one line, to leave seven rows below it. In a row of at least 70 columns, a name that doesn't fit gets at least 24, and half of what it shares with the bar.

### Checked on every call

Three steps test their own answer, and the proofs above rely on that. An answer that passes is proved to be right, but it's only tested that these steps always come to one.

1. Working out which modules can only be reached through which others panics if its answer is wrong. That gives the savings in the rows, and says which imports only close a cycle.
2. Finding the groups of new modules that import each other, for the lumps, panics if they're wrong.
3. The guess at which version is old is made again if it would blame old code for importing the same name as before.

### Only tested

Many of these are compared with slow, plain models, on generated sites and metafiles of up to 16 modules.

- **Reading the input** is only tested. That includes looking at the file on time, decoding and sorting its JSON, telling the formats apart, refusing a report that's cut off or a broken metafile, and ignoring a rebuild that changes nothing. It also includes reading `--budget`, passing it on, and the warning about a name that no page has.
- **Which of pnpm's copies are the same** is only tested. That includes finding the folder and the version in a name, the guess at which version is old, and that an upgrade blames no import on a page with several versions. The rows are also compared with generated upgrades whose true story is known.
- **Making the rows and boxes** is only tested. That includes putting modules with the same imports in one lump, giving each change one row with the right amount, and their order. It also includes which rows say `(indirect)`, the allowance without an import, the box of a shared lump, the sizes beside modules, and that a chain takes the shortest way that it may.
- **The rest of choosing a page** is only tested. That's which page wins a tie, that its first row is selected, and that its gain equals its rows with a `+`.
- **Drawing and the keys** are only tested. That includes the bars, rounding, measuring and cutting names, titles, warnings, scrolling, Tab, which box is zoomed, resizing, and that a short pane really shows the selected page, its row and two lines of each box.
- **Speed** is only tested. Scripts run the built program on up to 100,000 modules, and upgrade them all at once. They check that a lump of 20,000 modules and 200 imports shows within two seconds, and a new import in a metafile of 100 pages and 10,000 modules within three.

To run the proofs and the tests, use `stet prove --thorough` and `stet test --thorough --scripts`. NOTES.md has the finer rules, and AGENTS.md is a guide to the code.
