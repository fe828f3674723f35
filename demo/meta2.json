{"inputs": {
  "src/home.js": {"bytes": 7, "format": "esm", "imports": [
    {"path": "src/shell.js", "kind": "import-statement", "original": "./shell"},
    {"path": "src/home.css", "kind": "import-statement"},
    {"path": "react", "kind": "import-statement", "external": true}]},
  "src/pay.js": {"bytes": 7, "imports": [
    {"path": "src/shell.js", "kind": "import-statement"},
    {"path": "src/chart.js", "kind": "import-statement"}]},
  "src/shell.js": {"bytes": 7, "imports": []},
  "src/chart.js": {"bytes": 7, "imports": [{"path": "node_modules/d3/d3.js", "kind": "require-call"}]},
  "node_modules/d3/d3.js": {"bytes": 7, "imports": []},
  "src/home.css": {"bytes": 7, "imports": [{"path": "src/logo.png", "kind": "url-token"}]},
  "src/logo.png": {"bytes": 7, "imports": []}
}, "outputs": {
  "out/home.js": {"bytes": 2100, "entryPoint": "src/home.js", "cssBundle": "out/home.css", "exports": [],
    "imports": [{"path": "out/chunk.js", "kind": "import-statement"}, {"path": "react", "kind": "import-statement", "external": true}],
    "inputs": {"src/home.js": {"bytesInOutput": 2000}, "src/home.css": {"bytesInOutput": 0}}},
  "out/home.css": {"bytes": 3000, "imports": [{"path": "out/logo.png", "kind": "url-token"}],
    "inputs": {"src/home.css": {"bytesInOutput": 3000}}},
  "out/logo.png": {"bytes": 90000, "imports": [], "inputs": {"src/logo.png": {"bytesInOutput": 90000}}},
  "out/pay.js": {"bytes": 85200, "entryPoint": "src/pay.js",
    "imports": [{"path": "out/chunk.js", "kind": "import-statement"}],
    "inputs": {"src/pay.js": {"bytesInOutput": 4000}, "src/chart.js": {"bytesInOutput": 1000},
      "node_modules/d3/d3.js": {"bytesInOutput": 80000}}},
  "out/chunk.js": {"bytes": 50200, "imports": [], "inputs": {"src/shell.js": {"bytesInOutput": 50000}}},
  "out/pay.js.map": {"bytes": 30000, "imports": [], "inputs": {}}
}}
