# Reviews

## 2027-01-08, at e8b2178

I ran the built program on a terminal, and rewrote its report under it.

- 400 generated runs of three builds, in both formats, with cycles, shared chunks and pnpm upgrades of single copies, against a model of my own. Sizes, allowances, rows, savings and the selected page agreed, with and without `s`. In one run a rebuild changed no page, and rightly didn't count.
- Several copies of a package, by hand. That found the bug below.
- A report that's cut off, doubled, overwritten in place, a link or a pipe, and a folder that's removed and made again. Escape codes and a name of 2 MB, sizes at the edges of rounding and at 2^56, and bad budgets. The keys and the zoom at 80 by 12, and a rebuild at 1 by 1.
- Graphs of 100,000 modules, a report of 111 MB and a metafile of 1,000 pages. Each showed within about 3 s.

There's no esbuild here, so all the metafiles were made by hand or generated.

### Bug

**1. If new code keeps a package's old version on the page during an upgrade, the imports that weren't touched are blamed.**

Input: case 1 of the ticket on pnpm, with one more import. These are metafiles, with one output.

- Build 1: `src/app.js` (1,000 bytes) imports `src/c0.js` to `src/c59.js` (500 each). Each of those imports `index.js` (200), which imports `cjs/react.js` (70,000). Those two are in `node_modules/.pnpm/react@18.2.0/node_modules/react/`.
- Build 2: the 60 components use `react@18.3.1`, where `cjs/react.js` has 70,300. `src/app.js` also imports a new `src/widget.js` (100), which imports the `index.js` of `react@18.2.0`, as it was.

The right answer is `+70.3 kB src/app.js → src/widget.js`, and `+300 B react/cjs/react.js`, `its own code`. The widget's line brought in the second React, and removing it saves 70.3 kB. Rule 4 in NOTES.md says that new code is pinned on the import that brought it in, and never on an innocent one. The ticket says that an upgraded module is old code. The program itself gives just these rows if the widget uses `react@18.1.0`.

The program shows `+70.5 kB src/c0.js → react/index.js`, `saves 0 B`, and 59 rows of `also by`, with 18.3.1 marked as new. The widget is row 61, with `+100 B`. That's the screen that the ticket complains of. If the upgrade and the widget come in separate builds, the widget is rightly blamed, until `s` shows these same 61 rows.

The line in NOTES.md that copies of the same whole name go first describes this, but conflicts with rule 4 here. The open question there is about another case, in which no line was added.

### For the owner to decide

Each of these follows a written rule, and could still mislead or stop a user. I saw them all.

1. **A file of one copy can be taken for a file of another.** `app` upgrades qs from 6.1 to 6.2, which drops `parse.js` (8,000 bytes). It also adds `lib`, which brings qs 5, with `index.js → parse.js → utils.js` (20,000). The top row is `+20.0 kB qs/parse.js → qs/utils.js`, inside the added copy. `app → lib` gets `+110 B`, though it saves 28.1 kB, and nothing is said to have left.
2. **A new import of another version may not be named.** `a` drops qs 1 (1,000 bytes), and `b` starts to import qs 9 (50,000). The only row is `+49.0 kB qs/index.js`, `its own code`.
3. **Upgrading one of a package's two users** blames that user's untouched import for the whole second copy. This is the open question in NOTES.md.
4. **An upgrade alone blames an import if the name has a prefix.** As I recall, esbuild names a file that the `browser` field turns off `(disabled):node_modules/.pnpm/object-inspect@1/…`. The ticket's rule doesn't match that, so a new version gives `+20 B object-inspect/index.js → object-inspect/util.inspect` and `1 module left the page`.
5. **Using more of a library names no import.** In a metafile, `a.js` imports `lib`, whose `chart` has 0 bytes. Then `b.js` imports `lib` too, and `chart` has 80,000. The row is `chart`, `its own code`, and its chain goes through `a.js`. The added line doesn't show.
6. **A page vanishes without a word once anything loads it lazily,** even one that's 50 kB over its budget.
7. **A metafile is refused if one output lists an input twice,** with `"outputs.*.inputs.*": appears twice`, which doesn't say which. I believe that esbuild writes that for a style sheet that's imported under two conditions, but couldn't check. If so, such a site would never show.
8. **A writer that overwrites in place and stalls** can get a mix of two reports shown. With `1111` half changed to `5555` for a second, the screen had a build with 5,511 bytes, and compared the next with that.

Two small things: a row of 0 bytes has no amount, and a budget of `2.2e5` in a report is refused as not a whole number.

## 2027-01-08, at 37ea141

A second review of the same code, in tmux, of what the first didn't try. I found no wrong figure, and two small bugs in the wording. The first review's bug is still open.

- 6,600 random steps on generated sites: keys, bursts of keys, clicks, the wheel, resizes, new builds and refused reports. From 80 by 12 up, the selected page and row always showed, and the zoom always showed just one box.
- Four signals, a closed terminal, no terminal, Ctrl-Z with a build and a resize before `fg`, a paste, and a build while keys kept coming.
- 25 odd reports, such as ones with a byte order mark, empty names, or 2,000 levels in an ignored field. 15 ways to write a budget. A folder's link that's switched, and a folder that's made after the start.
- 60 rebuilds of 50 pages and 20,000 modules. Each that I timed showed in about half a second, and memory stayed at 72 MB. Keys were quick with 10,000 pages.

The metafiles were again made by hand.

### Bugs

**1. The title over the rows cuts off the end of a long page's name, and the amount.**

Input: at 80 by 16, one page called `src/routes/shop/account/orders/details/shipping/returns/confirmation/page.tsx`. Its entry `a` has 1,000 bytes, and in build 2 imports `c`, of 5,000.

The title should keep the end of the name, as in `Why …/returns/confirmation/page.tsx grew by 5.0 kB`. NOTES.md says that, outside the list of pages, a name that's cut keeps its end.

It reads `Why src/routes/shop/account/orders/details/shipping/returns/confirmation/pa…`, which doesn't say whether the page grew or shrank. `Every import of …` is cut the same way, so two pages in one deep folder get the same title. With the rows zoomed, the title may be all that names the page.

**2. A folder is called a pipe, a socket or a device.**

Input: `grew dist`, where `dist` is an ordinary folder, as when the file's name is forgotten.

NOTES.md says that the screen says why a report can't be read, so it should say that this is a folder, or isn't a file. It says `Can't use the report: it's a pipe, a socket or a device that can't be used here.`

### For the owner to decide

Each of these follows a written rule, and could still mislead a user. I saw them all.

1. **Code that a metafile's entry doesn't reach is blamed on imports that don't exist.** `src/app.js` loads `src/map.js` lazily. That starts to import `src/map.css` (200 bytes), which imports `leaflet.css` (60,000). Both are in the page's `cssBundle`, which is where I recall that esbuild puts them. The top row is `+60.0 kB src/app.js → leaflet/leaflet.css`, `saves 0 B`. It means the page, but reads as a line in the file of the same name. `src/map.js` is never named. Under `i`, `src/map.css → leaflet/leaflet.css` also saves 0 B, since it "would still come in through src/app.js", though removing that line would save 60 kB.
2. **A page can be over its budget with no sign on the screen.** At 80 by 16 with 30 pages, the last is 50 kB over at the start. The screen shows the first four, all within their budgets. It's the same when a build puts the last page over by lowering its `budget`, since that isn't "just gone over".
3. **A pnpm upgrade alone blames an entry that's in a package.** A metafile has the entry point `node_modules/.pnpm/pdfjs-dist@4.0.0/node_modules/pdfjs-dist/worker.js`, of 700,000 bytes. With only the version changed, it's a new page that has just gone over, and is selected with a lump of `+700.0 kB`. The ticket says that pages go by their whole names, but also that such an upgrade blames no import (rule 14).
4. **A change to code that's on no page wipes out the last explanation,** if the report isn't a metafile. Build 2 adds 70 kB to a page. Then a listed module that no page reaches, such as a lazy one, grows by a byte. That's build 3, in which no page has changed. From a metafile it wouldn't be a new build.
