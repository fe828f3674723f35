# Why the Page Grew

`grew` watches a website's build report. After each build it redraws a size bar for every page, and names the import that brought in each new lump of code.

```text
Why the Page Grew  report.json                                 build 2 against 1
╭ Pages ───────────────────────────────────────────────────────────────────────╮
│  /         ████████████████████··········· 156.7 kB             93.3 kB left │
│  /account  ████████████████████··········· 156.4 kB             93.6 kB left │
│▸ /checkout █████████████████████▓▓▓▓▓▓▓▒▒  239.5 kB  +73.7 kB   19.5 kB over │
│  /search   ███████████████████████········ 178.5 kB             71.5 kB left │
╰──────────────────────────────────────────────────────────────────────────────╯
╭ Why /checkout grew by 73.7 kB ───────────────────────────────────────────────╮
│▸  +73.6 kB src/delivery.js → moment/moment.js                  saves 73.6 kB │
│      +60 B src/delivery.js                                      its own code │
╰──────────────────────────────────────────────────────────────────────────────╯
╭ Chain ───────────────────────────────╮╭ Without this import ─────────────────╮
│/checkout                             ││Saves 73,600 bytes in 4 modules.      │
│→ src/pages/checkout.js               ││19.5 kB over → 54.1 kB left           │
│→ src/cart.js                         ││ 58.9 kB moment/moment.js             │
│→ src/delivery.js                     ││  8.2 kB moment/locale/ru.js          │
│→ node_modules/moment/moment.js   new ││  3.4 kB moment/locale/fr.js          │
│                                      ││  3.1 kB moment/locale/de.js          │
╰──────────────────────────────────────╯╰──────────────────────────────────────╯
```

In a bar, `█` was there before, `▓` is growth, `▒` is over the budget, and `·` is the allowance that's left.

Only an import from the page's old code, or one of its entries, is blamed. New code that several of them bring in is one lump, which is counted once and names them all. Its modules are in a box of their own, apart from what removing the selected import would save:

```text
╭ Why / grew by 10.6 kB ───────────────────────────────────────────────────────╮
│▸   +9.6 kB app → debounce                                        saves 500 B │
│    also by app → merge                                           saves 500 B │
│     +500 B app → debounce                                        saves 500 B │
│     +500 B app → merge                                           saves 500 B │
╰──────────────────────────────────────────────────────────────────────────────╯
╭ Chain ───────────────╮╭ Without this import ─────────╮╭ Shared lump ─────────╮
│/                     ││Saves 500 bytes in 1 module.  ││9.6 kB in 12 modules  │
│→ app                 ││238.4 kB left → 238.9 kB left ││   800 B h0          ┃│
│→ debounce        new ││   500 B debounce             ││   800 B h1           │
╰──────────────────────╯╰──────────────────────────────╯╰──────────────────────╯
```

## Running it

    stet build -o tmp/grew
    cp demo/1.json tmp/report.json
    tmp/grew tmp/report.json

Then play the bundler from another terminal, a line at a time:

    cp demo/2.json tmp/report.json               # one line brings in moment
    head -c 900 demo/3.json > tmp/report.json    # a half-written report changes nothing
    cp demo/3.json tmp/report.json               # two imports share the blame for lodash

`--budget 170kB` sets the budget for pages that have none in the report. It's 250 kB by default.

| Key | What it does |
|-|-|
| ↑ ↓, Page Up, Page Down, Home, End | Select a page or a row, or scroll |
| Tab, Shift-Tab | Go to the next box, or the one before |
| i | Switch between the page's changes and all of its imports, by what each would save |
| s | Compare with the first build since starting, or again with the build before |
| q | Quit |

## The report

Have each build write this JSON. `budget` is optional, other fields are ignored, and sizes are in bytes. List only the imports that load with the page, so leave out lazy ones.

```json
{
  "pages": [{"name": "/checkout", "entries": ["src/checkout.js"], "budget": 220000}],
  "modules": [
    {"name": "src/checkout.js", "bytes": 9800, "imports": ["node_modules/moment/moment.js"]},
    {"name": "node_modules/moment/moment.js", "bytes": 58900, "imports": []}
  ]
}
```

## What's proved

- A page's size counts each module that it reaches once, and no others.
- The saving that's worked out for the selected import is exactly the bytes that would become unreachable, and the modules that would go are exactly those.
- Given which modules are new to a page, each import that can be blamed leads from code that isn't new into a module that is.
- Each of those new modules is in exactly one lump, no other module is in any, and a lump's bytes are those of its modules.
- The search for a chain finds one whenever there is one, and each link is a real import.
- The allowance is the budget less the size.
- A report replaces the last one only if it was the same on two looks in a row and the reader accepts it, and such a report always becomes the latest build.

## What's only tested

- The reader: that it builds the right graph, and refuses a report that's cut off at any byte, names a module that it doesn't list, or lists one twice.
- Which modules are new, which of them share a lump, that a lump names just the imports that bring in all of it, and that the lumps, edits and removals add up to a page's change. These are compared with a plain model on generated builds.
- The savings in the rows, which come from a faster method. They're compared with the proved one and with the model.
- Looking at the file, the keys, and putting all of these answers on the screen. Scripts run the built program too, on up to 100,000 modules, and check that a lump of 20,000 modules and 200 imports shows within two seconds.
